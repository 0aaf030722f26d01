# heapsynth

Condenses a private allocation trace into a small model, and generates new traces with similar sizes, lifetimes, phases and group deaths. You can share the model, which has none of the trace's addresses or labels.

    stet build -o tmp/heapsynth
    awk -f examples/server.awk > tmp/private.trace                        # 47 MB, made up
    tmp/heapsynth learn tmp/private.trace -o tmp/server.model             # 53 KB
    tmp/heapsynth generate tmp/server.model --seed 7 -o tmp/imitation.trace
    tmp/heapsynth compare tmp/private.trace tmp/imitation.trace --tolerance 10

```
measure                        original  imitation  difference
peak live bytes               3,859,491  3,988,118       3.34%  ok
first-fit peak use            4,265,856  4,388,400       2.88%  ok
first-fit bytes in holes        149,438    156,441       4.69%  ok
first-fit mean hole size            237        235       0.58%  ok
first-fit holes under 32 B       17.44%     16.56%       0.88%  ok
size-class peak use           4,747,264  4,857,856       2.33%  ok
size-class bytes in holes       361,843    384,218       6.19%  ok
size-class mean hole size           253        263       4.05%  ok
size-class holes under 256 B     82.26%     80.92%       1.35%  ok

match: every measure is within 10%
```

`generate --allocations N` makes a workload of any length, and `replay TRACE` measures one trace by itself. Any file can be `-`, for a pipe. The exit code is 1 for a mismatch, and 2 for bad input.

- A longer workload repeats the phases, and a shorter one shrinks them.
- A model and a seed give the same trace within one version of heapsynth only. Older models still work, but learn them again to get their jobs, leaks and large blocks right.
- `--out` replaces its file all at once. If it's interrupted, it may leave a hidden file beside it, whose name has `.saving~` in it. You can delete that.

## Starting partway through
`generate --skip K` passes over a workload's first K allocations. Blocks keep their numbers, so the first is K + 1, and each can be looked up in the whole workload. To begin at a phase, skip its `start` in the model:

    grep -o '"start":[0-9]*' tmp/server.model                             # 0, 49152 and 696320
    tmp/heapsynth generate tmp/server.model --seed 7 --skip 696320 -o tmp/last-phase.trace

- That writes the rest of the original's length, so K has to be less than that length.
- With `--allocations N`, it writes the last N of a workload of K + N, which can be any length up to 2^56. If K + N is less than the original's length, the phases shrink, and no longer begin at their `start`.
- **The output starts on an empty heap.** A skipped block is neither allocated nor freed in it, even if it would still be live. So its peaks and holes can be far from those of the same stretch in the whole workload. `check` and `compare` still judge it against the whole original.
- However large K is, skipping takes at most about as long as generating the original's length once.

## Judging a workload without the trace
    tmp/heapsynth learn tmp/private.trace --measures -o tmp/server.model  # in the company
    tmp/heapsynth trial tmp/server.model --seeds 5                        # anywhere
    tmp/heapsynth generate tmp/server.model --seed 1 | tmp/heapsynth check tmp/server.model -

`learn --measures` also records all that `compare` needs of the original, with nothing rounded. The model gives the same workloads as it would without them. `check MODEL TRACE` then prints just what `compare ORIGINAL TRACE` would, with the same exit code.

`trial MODEL` tells bad luck from a poor model. It checks the workloads of seeds 1 to `--seeds`, which is 5 by default and at most 100, and writes no file. It takes `--allocations` as `generate` does, and `--tolerance` as `check` does.

```
measure                    closest  furthest
peak live bytes              2.46%     3.15%  ok
first-fit peak use           2.25%     2.71%  ok
first-fit bytes in holes     3.24%     6.15%  ok
first-fit mean hole size     0.11%     1.37%  ok
first-fit hole shares        0.72%     1.52%  ok
size-class peak use          0.87%     3.72%  ok
size-class bytes in holes    1.69%     9.73%  ok
size-class mean hole size    0.03%    13.13%  MISMATCH on 1 of 5
size-class hole shares       1.06%     5.03%  ok

best seed: 4
```

Then comes what `check` prints for the best seed, and the exit code is that check's. The best has the fewest mismatches. Ties go to the seed whose greatest difference is least, and then to the lowest. Both commands refuse a model that has no measures, and every command refuses one whose measures are impossible. They can't tell whether possible ones are honest.

**What the measures reveal.** They're the model's last three lines, from `"measures"` on, and take under 7 KB. They have no address or label, and all of them are exact:
- `allocations` and `peak_live_bytes` are the trace's own.
- For each heap, `peak_bytes` is its peak use. Its holes are counted after every allocation, and those counts are added up. `count` is how many that makes (or 1 if there were none), and `counts_below` how many were under 1, 2, 4, 8 and so on bytes, up to 2^63. The two means are fractions, whose `total` is those holes' bytes.

So they show how much memory the program needs, and how badly it fragments these heaps. In a very short trace they can show a single block's size, and anyone who has a copy or an exact guess of the trace can use them to confirm it.

## Traces
    # A comment
    a 0x7f3a0010 48 an optional label
    f 0x7f3a0010

`a` allocates that many bytes, and `f` frees them. An address is a 64-bit number, in decimal or in hex after `0x`. Write a realloc as a free and an allocation. A free that matches nothing is skipped with a warning, and allocating a live address is an error. Lines end in LF or CRLF, and any other carriage return is an error, even in a label or a comment. A trace has no end mark, so one that was cut short may be read as if it were whole. `learn`, `compare` and `check` refuse a trace with no allocations, and `replay` shows zeros for it.

## The model
Time is counted in allocations, and a *group* is the blocks that are freed with no allocation between them. `learn` finds up to 12 phases, and divides each one's blocks into *cohorts*, which have histograms of their births, sizes and lifetimes. A cohort's blocks die alone, in groups of some usual size, all at one moment, or never. Large blocks have *routines* instead (see below). The file is JSON, which src/model.stet, src/routine.stet and src/measures.stet describe, and its bytes have no cap. Sizes and times aren't private: a model can show the exact size and time of a single block, or of every large one.

Run `compare` or `trial` before you rely on a model. For four real programs, peaks were within 11%, but mean hole sizes were up to 82% off. One measure was from under 1% to 31% off, by the seed alone. Some programs fare badly whatever the seed:
- **Exact orders aren't kept.** A program that slowly unwinds a stack, or frees every second block, can get very different holes.
- **Near sizes can blur.** Blocks of 3,600 and 4,096 bytes are imitated by all the sizes between, which leave more small holes.

## Jobs and leaks
A *job* is four or more blocks that are allocated one after another and freed together. In a workload they still are, and their mean lifetime and the mean size of their groups are within a factor of two of the original's. For jobs of one length that are freed at once, both are usually exact. This is where it stops:
- **A job's blocks have to be consecutive, and of one tier of sizes.** The tiers end at 512 bytes, 4 KB, 32 KB and so on. If other blocks come between them, or their tiers alternate, they're born apart in a workload. They then live up to half as long again, and unless such jobs are always going on, they die in far smaller groups, or alone.
- **Those scattered blocks can still live far too long** if the same phase has long-lived blocks that die in groups of about the same size, since they may be grouped with those. Only the mean lifetime of them all is kept. The same can happen to jobs that are under 0.2% of both the allocations and the peak, if other blocks of about their size and lifetime die in such groups.
- **If there are 64 jobs or fewer, each can be a mass death.** Its blocks still die together, but live up to about twice as long. In a shorter workload, those jobs and their lifetimes shrink.

A *slow leak* keeps its number of blocks and its sizes, and stays spread over the run, whatever was loaded before it. That holds if it's all freed at exit, too. `learn` tells a leak from a load by how thinly their blocks were born. This is where it stops:
- **They have to differ by a factor of 16,** to be sure of that: in the length of their runs, if those have 16 blocks or more, and otherwise in their spacing. Runs of 4,096 or more count as alike, and so do spacings of 65,536 or more. A load and a leak that are alike share a cohort, if they're in one phase and one tier. Their sizes are then mixed, and the leak can come in fewer, longer lumps.
- **A leak's exact rhythm isn't kept,** and a shorter workload has only its share of the leak and of the load.

## Large blocks
Within the limits below, large blocks that took turns still do in an imitation, and those that overlapped still overlap. For each of up to 32 parts of the trace, a routine records the mixes of large blocks that were live, and each *step* from one mix to another, with its waits. An imitation takes the same steps as often, in an order of its own. So at the original's length it has as many large blocks, of the same sizes and with the same peak. A longer one has that peak too, and a shorter one's can be lower. At no length are more of them live at once than the original ever had. examples/buffers.awk has five such programs.

A large block that was never freed, such as a permanent table, is in every round at its exact size, and lasts until that round ends. It's never freed to make room for another.

**A block is large if it's over 4 KB.** That rises to 8 KB if the trace's peak live bytes are over 1 MB, to 16 KB over 2 MB, and to 32 KB over 4 MB. This is where it stops:
- **At most 128 can be live at once.** If there are ever more, the threshold doubles, for the whole trace, until there aren't. Blocks at or under it are in cohorts, where they overlap by chance, so a queue of a few hundred buffers still gets too high a peak. Batches of 128 equal buffers get their exact peak, and batches of 129 get about five times theirs. Tables count toward the 128. One that's in a cohort is still never freed, but a shorter workload may leave it out.
- **There are at most 4,096 steps,** which is enough for any 2,048 large blocks, and for any number in a pattern of up to 2,048 steps. A batch takes two steps for each buffer. Patterns of over 128 steps get fewer, longer routines. Past that, near sizes count as alike, up to a whole doubling, and the sizes of blocks that are freed are only similar. The large blocks' peak was still no higher in any trace tried, but can be lower: usually by a few percent, and by 39% in the worst.
- **If that still leaves too many steps, the threshold doubles,** and the peak can be several times too high, as above. Deep batches whose sizes vary at random over more than one doubling can do that. `learn` doesn't warn of either limit, so run `compare` or `trial`.
- **A buffer can stand in for a table that's alike,** just before that table comes, if the number of such buffers varies. For that while, more buffers overlap than did, though no more large blocks do.
- **A shorter workload plays only the start of each routine.** A table that it doesn't reach comes at that routine's end. A block that's freed at all, even at exit, isn't permanent, and may be left out. A round with fewer allocations than there are tables has only as many as fit.
- **A large block isn't tied to the small ones around it.** They die together if all requests have the same length and one buffer, and otherwise drift apart. A small block can then land in a freed buffer's place. With the doubling buffer, peak live bytes are within 5%, but a heap's peak use can be twice the original's.

## The heaps
- **First fit** rounds blocks up to 16 bytes, uses the lowest hole that fits, and joins holes that touch.
- **Size class** has jemalloc's classes from 16 bytes to 14 KB, in slabs of 4 KB pages. A block goes in the slab of its class that opened last, where jemalloc would choose the oldest. Larger blocks get whole pages. Each free slot is a hole, and so is each run of free pages.

Peak use is the furthest that a heap's end reached. Holes are averaged over the moments just after each allocation. The "holes under" row shows the power of two at which the two traces' hole sizes differ most. Its difference is in percentage points, and the others are percentages of the original.

## Speed
On a 740 MB trace of 30 million allocations, `learn` took 7 seconds and 90 MB, and `generate` and `replay` took 11 seconds each. A trace of nothing but large blocks takes two or three times as long to learn. Memory grows with the live blocks and with how varied they are. One with every size up to 1 MB and every lifetime took `learn` 900 MB.

`--measures` makes `learn` take about half as long again. `check` takes as long as `replay`, and `trial` as long as `generate` and `replay` for each seed.

## What's proved, and what's tested
**Nothing proves that a workload resembles its original.** A `match` says that its peaks and holes are close. It doesn't judge sizes, lifetimes, phases or groups.

The proofs share two gaps. They don't rule out a crash or a hang, or that good input is refused. And the work around them is only tested: reading the command line and the files, splitting a trace into lines and reading its numbers, measuring a trace, saving the output, lining up columns and wording messages.

Proved:
- **A model has nothing of the addresses or labels,** with measures or without. Two traces that differ only in their addresses, labels and the text of their comments give the same model byte for byte, or are refused at the same line for the same reason. That holds for any label or comment without a carriage return.
- **A line with a carriage return inside it is refused,** even if that's in a label or a comment.
- **Every generated free matches one earlier allocation that's still live,** for any model, seed, length and skip. Allocations are numbered 1, 2, 3 and so on, or from K + 1 with `--skip K`. That every block which should be freed does get freed is only tested.
- **Once the generator has allocated a large block for good, nothing that a routine does frees it,** whether that's a step, making room or cutting a round short. That the right blocks are marked as permanent, and that each is allocated and lasts until its round ends, are only tested.
- **A `--skip K` that's too large is refused before the output is touched.** With `--allocations N`, that's when K + N is over 2^56. Without it, that's when K is the original's length or more. A workload is only ever generated with the skip, seed and length that were asked for.
- **A measure is a mismatch exactly when it's outside the tolerance,** with nothing rounded first. Each of `compare`'s rows shows its own measure's name, figures, difference and verdict. A "holes under" row shows a power of two at which the traces differ most.
- **`compare` says `match` and exits with 0 exactly when no measure is a mismatch.** Otherwise it says `MISMATCH` and exits with 1. If it stops with an error, it exits with 2.
- **`check` prints what `compare` would, with the same exit code, for an original that has the model's measures.** That `learn` records the original's measures, and that they're read back exactly, are only tested.
- **`trial` judges the seeds and the length that were asked for, and names the best seed.** If any seed matches, the best one does. Each row has the least and the greatest difference, and the number of seeds that mismatched. The second table and the exit code are the best seed's. The first table's headings and row names are only tested.
- **`compare`, `check` and `trial` give a verdict only if both sides have an allocation.** For a model's measures and a trial's workloads, that rests on the checks below.
- **The test of whether a model's measures are possible never crashes,** whatever their figures.
- **A model's phases have a limit that doesn't depend on the trace's length.** There are at most 12, each with at most 20,635 cohorts and 64 histograms of group sizes. A histogram of a cohort's sizes has at most 16 bins, and a phase's other histograms have at most 8. That's a loose limit, and doesn't prove that a model is small. The examples' models are under 600 KB, but a trace with sizes up to 64 GB, made to be as varied as possible, got one of 2.6 MB from an earlier version, which had fewer kinds of cohort.

Checked on every run:
- A workload has exactly as many allocations as were asked for.
- A learned model has at most 64 mass deaths, which are the moments when whole cohorts die at once. The limit on cohorts relies on that.
- A learned model has at most 32 routines, with 4,096 steps in all.
- Measures are tested for being possible, whenever they're learned or read.

Only tested:
- The same model and seed give the same trace. (The compiler checks that the generator can't reach a clock, a file or outside randomness.)
- `--skip` writes exactly the whole workload's lines for the blocks after K, with the same sizes and in the same order.
- The imitations of a few made-up programs resemble their originals, and phases are found where they are. Blocks that die alone or in a mass death do so at the moments that a model gives, even in the middle of a long load.
- Jobs of 4 to 200 blocks keep their lifetimes and groups, and dying in groups never makes a family's mean lifetime more than half as long again, plus one allocation. Slow leaks keep their sizes and stay spread out.
- At any length, large blocks don't pile up and every table lasts, on generated programs with exact sizes and with rounded ones. Batches of up to 128 buffers have their exact peak. test/resemblance.sh runs five such programs of up to 2 million allocations, and slow/resemblance.sh tries 20 seeds.
- Large blocks keep their number, sizes and peak. For each program in examples/buffers.awk, peak live bytes are within 10%, at its length and at ten times that, and the 1 MB buffers' mean lifetime is within 20%. slow/buffers.sh tries 20 seeds.
- `check` says just what `compare` does, on generated pairs of traces and in the largest heap. All that `trial` prints follows from running `generate` and `check` for each seed.
- Measures leave the rest of a model and its workloads as they were, and take under 7 KB at their largest. Impossible ones are refused. Neither an edit to any one number nor the most extreme possible measures crash a command.
- The generator passes a workload on in pieces of about 64 KB, plus the blocks that die at once, so `trial` never holds a whole one.
- `--out` never replaces the input, whether that's named, linked or redirected.
- Both heaps give the same addresses as plain versions, and a replay has all the same measures. Blocks don't overlap, and no bytes are lost.
- A long trace can be piped in. The model of examples/server.awk is under 100 KB. That of examples/varied.awk, which is made to be irregular, is under 600 KB at 200,000 allocations and at 2 million.
- Once a steady trace of small blocks has settled, learning more of its lines allocates nothing.

Measured by hand, and neither proved nor tested: the memory of a whole command. `learn` took 13 MB on a steady trace, at 1 million allocations and at 64 million. On examples/varied.awk it took 150 MB at 1 million, 270 MB at 4 million and 370 MB at 16 million, as it met more kinds of block. `trial` took under 2 MB for 50 million allocations with one block live, and 165 MB for five seeds of examples/server.awk at 30 million.
