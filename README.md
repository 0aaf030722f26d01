# heapsynth

heapsynth lets a company get outside help with heap fragmentation without sharing its allocation trace. It condenses the trace into a small model, which has none of the trace's addresses or labels. Anyone who has the model can generate a *workload*, which is a new trace with similar sizes, lifetimes, phases and group deaths.

## Imitating a trace
Run these commands from the top of the project. They build heapsynth, make up a trace of 47 MB, learn its model of 53 KB, generate a workload, and compare that with the trace in two simulated heaps.

    stet build -o tmp/heapsynth
    awk -f examples/server.awk > tmp/private.trace
    tmp/heapsynth learn tmp/private.trace -o tmp/server.model
    tmp/heapsynth generate tmp/server.model --seed 7 -o tmp/imitation.trace
    tmp/heapsynth compare tmp/private.trace tmp/imitation.trace --tolerance 10

```
measure                        original  imitation  difference
peak live bytes               3,859,491  3,988,118       3.34%  ok
first-fit peak use            4,265,856  4,388,400       2.88%  ok
first-fit bytes in holes        149,438    156,441       4.69%  ok
first-fit mean hole size            237        235       0.58%  ok
first-fit holes under 32 B       17.44%     16.56%       0.88%  ok
size-class peak use           4,747,264  4,857,856       2.33%  ok
size-class bytes in holes       361,843    384,218       6.19%  ok
size-class mean hole size           253        263       4.05%  ok
size-class holes under 256 B     82.26%     80.92%       1.35%  ok

match: every measure is within 10%
```

The exit code is 0 for a match, 1 for a mismatch and 2 for bad input. Any file can be `-`, for a pipe. `replay TRACE` measures one trace by itself. To use a trace of your own, write it as "Traces" below describes.

`generate --allocations N` makes a workload of any length. A *round* is one pass through all of the original's phases, and has as many allocations as the original. A workload plays as many whole rounds as fit, and then a shortened round, in which the phases shrink.

## Limits
Run `compare` or `trial` before you rely on a model, since `learn` doesn't warn you when a trace passes these limits. A `match` says only that the peaks and holes are close. It doesn't judge sizes, lifetimes, phases or groups.

### Holes and phases
- **A real program's holes can be far off.** For four real programs, peaks were within 11%, but mean hole sizes were up to 82% off. Others do worse: git's first-fit bytes in holes were 179% to 231% off, and their mean size 96% to 149%.
- **The seed matters.** By itself, it moved one measure from under 1% off to 31%.
- **Exact orders aren't kept.** A program that slowly unwinds a stack, or frees every second block, can get very different holes.
- **Near sizes can blur.** Blocks of 3,600 and 4,096 bytes are imitated by all the sizes between, which leave more small holes.
- **A change to a near size isn't a phase.** If a program goes from 520 bytes to 760, its workload mixes the two throughout.
- **`--skip` starts on an empty heap,** so its peaks and holes can be far from those of the same stretch in the whole workload.
- **Recurring bursts of small blocks are flattened.** The peak can be a third too low, or worse.

### Jobs and batches
A *job* is a batch of four or more blocks that are allocated one after another and freed together. In a workload they still are, and their mean lifetime and mean group size are within a factor of two of the original's. For jobs of one length that are freed at once, both are usually exact.
- **A job's blocks have to be consecutive, and of one tier of sizes.** The tiers end just under 512 bytes, 4 KB, 32 KB and so on. Other batches can die in far smaller groups, and live up to half as long again.
- **Such batches, and very rare jobs, can live far too long** beside long-lived groups of about the same size.
- **With 64 jobs or fewer, their blocks can live about twice as long,** though they still die together.
- **With 64 batches or fewer, a shorter workload shrinks even short lifetimes,** and the batches shrink with them.

### Leaks
A slow leak keeps its number of blocks and its sizes, and stays spread over the run, whatever was loaded before it. That holds even if it's all freed at exit.
- **A leak has to be 16 times as thinly spread as a load** to be sure of that. Otherwise their sizes can be mixed, and the leak can come in fewer, longer lumps.
- **A leak's exact rhythm isn't kept,** and a shorter workload has only its share of the leak and of the load.

### Large blocks
A block is *large* if it's over 4 KB. That threshold rises to 8 KB if the trace's peak live bytes are over 1 MB, to 16 KB over 2 MB, and to 32 KB over 4 MB.

Large blocks that took turns still do, and those that overlapped still overlap. Each whole round has as many as the original, of the same sizes and with the same peak, and no workload has more of them live at once. A *survivor* is a block that was never freed, such as a permanent table. Each large survivor is in every round at its exact size, and lasts until that round ends.
- **Blocks of 4 KB or less don't take turns,** and nor do any others at or under the threshold. One 4,096-byte buffer for each request got 5 to 7 times its peak.
- **At most 128 large blocks can be live at once,** counting survivors. If there are ever more, the threshold doubles for the whole trace until there aren't. So batches of 128 equal buffers get their exact peak, and batches of 129 get about five times theirs.
- **Sizes are exact for any 2,048 large blocks, or for a repeated pattern of up to 2,048 allocations and frees.** Past that, near sizes count as alike, which usually lowers the peak by a few percent, and once did by 39%.
- **If large blocks are still too varied, the threshold doubles,** and the peak can be several times too high. Deep batches of widely random sizes can do that.
- **A buffer can briefly stand in for a survivor of like size,** and then more buffers overlap than did.
- **A shortened round can have a lower peak.** It may leave out any block but a large survivor, even one that's freed only at exit.
- **A large block isn't tied to the small ones around it.** So a small block can land in a freed buffer's place, which can double a heap's peak use.

### Files and privacy
- **`learn` finds a bad `--out` only after it has read the trace,** so a trace that was piped in is lost.
- **`learn t >> t` and `cat t | heapsynth learn - -o t` damage the trace, and exit with 0.** `--out` refuses the input's file only if that's named, linked or redirected by `<`.
- **A trace has no end mark,** so one that was cut short may be read as if it were whole.
- **An interrupted `--out` may leave a hidden file** with `.saving~` in its name, which you can delete. The output itself is replaced all at once or not at all.
- **A model and a seed give the same workload only within one version of heapsynth.** Older models still open, but learn them again to get their jobs, leaks and large blocks right.
- **Sizes and times aren't private.** A model can show the exact size and time of a single block, or of every large one.
- **`--measures` reveals the program's exact peaks and holes.** Anyone who has a copy or an exact guess of the trace can use them to confirm it.
- **Nothing can tell whether a model's measures are honest,** though every command refuses impossible ones.

## Judging a workload without the trace
`learn --measures` also records all that `compare` needs of the original. `check MODEL TRACE` then prints just what `compare ORIGINAL TRACE` would, with the same exit code. Only the first of these commands needs the private trace.

    tmp/heapsynth learn tmp/private.trace --measures -o tmp/server.model
    tmp/heapsynth generate tmp/server.model --seed 4 | tmp/heapsynth check tmp/server.model -
    tmp/heapsynth trial tmp/server.model --seeds 5

`trial MODEL` tells bad luck from a poor model. It checks the workloads of seeds 1 to `--seeds`, which is 5 by default and at most 100, and takes `--allocations` and `--tolerance` too. It prints a table of each measure's closest and furthest difference, and names the best seed. Then it prints that seed's `check`, and exits with its code. Both commands refuse a model that has no measures.

## Starting partway through
`generate --skip K` passes over a workload's first K allocations. Blocks keep their numbers, so the first is K + 1, and each can be looked up in the whole workload. To begin at a phase, skip its `start` in the model:

    grep -o '"start":[0-9]*' tmp/server.model                             # 0, 49152 and 696320
    tmp/heapsynth generate tmp/server.model --seed 7 --skip 696320 -o tmp/last-phase.trace

That writes the rest of the original's length, so K has to be less than that. With `--allocations N`, it writes the last N of a workload of K + N, which can be any length up to 2^56. In a shortened round, the phases no longer begin at their `start`.

## Traces
A trace is a text file, with a line for each allocation and each free.

    # A comment
    a 0x7f3a0010 48 an optional label
    f 0x7f3a0010

`a` allocates that many bytes, and `f` frees them. An address is a 64-bit number, in decimal or in hex after `0x`. Write a realloc as a free and an allocation. A free that matches nothing is skipped with a warning, and allocating a live address is an error. Lines end in LF or CRLF, and any other carriage return is an error, even in a label or a comment. `learn`, `compare` and `check` refuse a trace with no allocations, and `replay` shows zeros for it.

## The model
A model is a JSON file, which src/model.stet, src/routine.stet and src/measures.stet describe. Its size has no cap. Time is counted in allocations, and a *group* is the blocks that are freed with no allocation between them.

`learn` finds up to 12 phases, and divides each one's blocks into *cohorts*, which have histograms of their births, sizes and lifetimes. A cohort's blocks die alone, in groups of some usual size, never, or all at one moment, which is a *mass death*.

Large blocks have *routines* instead. For each of up to 32 parts of the trace, a routine records the mixes of large blocks that were live, and each *step* from one mix to another. A workload takes the same steps as often, in an order of its own.

## The heaps
- **First fit** rounds blocks up to 16 bytes, uses the lowest hole that fits, and joins holes that touch.
- **Size class** has jemalloc's classes from 16 bytes to 14 KB, in slabs of 4 KB pages. A block goes in the slab of its class that opened last, where jemalloc would choose the oldest. Larger blocks get whole pages. Each free slot is a hole, and so is each run of free pages.

Peak use is the furthest that a heap's end reached. Holes are averaged over the moments just after each allocation. The "holes under" row shows the power of two at which the two traces' hole sizes differ most. Its difference is in percentage points, and the others are percentages of the original.

## Speed and memory
These figures were measured by hand, and are neither proved nor tested.

On a 740 MB trace of 30 million allocations, `learn` took 7 seconds and 90 MB, and `generate` and `replay` took 11 seconds each. A trace of nothing but large blocks takes two or three times as long to learn. With `--measures`, expect `learn` to take from 1.7 to about 3 times as long. `check` takes as long as `replay`, and `trial` as long as `generate` and `replay` for each seed.

Memory grows with the live blocks and with how varied they are. `learn` took 13 MB on a steady trace of 64 million allocations, 370 MB on 16 million from examples/varied.awk, and 900 MB on a trace with every size up to 1 MB and every lifetime. `trial` took 165 MB for five seeds of examples/server.awk at 30 million.

## What's proved, and what's only tested
**Nothing proves that a workload resembles its original.**

The proofs don't rule out a crash or a hang, or that good input is refused. The work around them is only tested: reading the command line and the files, splitting a trace into lines and reading its numbers, measuring a trace, saving the output, lining up columns and wording messages.

These are proved:
- **A model has nothing of the addresses or labels.** Two traces that differ only in those and in the text of their comments give the same model byte for byte, or are refused at the same line for the same reason. That leaves out a line with a carriage return inside it, which is proved to be refused.
- **Every generated free matches one earlier allocation that's still live,** for any model, seed, length and skip. Allocations are numbered in order, from 1 or from K + 1. That every block which should be freed does get freed is only tested.
- **Once a large survivor is allocated, nothing that a routine does frees it.** That the right blocks are survivors, and that each is allocated and lasts until its round ends, are only tested.
- **A `--skip` that's too large is refused before the output is touched.** A workload is only ever generated with the skip, seed and length that were asked for.
- **A measure is a mismatch exactly when it's outside the tolerance,** with nothing rounded first. Each of `compare`'s rows shows its own measure's name, figures, difference and verdict. A "holes under" row shows a power of two at which the traces differ most.
- **`compare` says `match` and exits with 0 exactly when no measure is a mismatch.** Otherwise it says `MISMATCH` and exits with 1. If it stops with an error, it exits with 2.
- **`check` prints what `compare` would for an original that has the model's measures,** with the same exit code. Recording those measures and reading them back are only tested.
- **`trial` judges the seeds and the length that were asked for, and names the best seed.** If any seed matches, the best one does. Each row has the least and the greatest difference and the number of mismatches, and the second table and the exit code are the best seed's. The first table's headings and row names are only tested.
- **There's a verdict only if both sides have an allocation.** For `check` and `trial`, that rests on the checks below.
- **The test of whether a model's measures are possible never crashes.**
- **A model's phases have a limit that doesn't depend on the trace's length.** There are at most 12, each with at most 20,635 cohorts and 64 histograms of group sizes, and none of their histograms has over 16 bins. That's a loose limit, and doesn't prove that a model is small.

These are checked on every run:
- A workload has exactly as many allocations as were asked for.
- A learned model has at most 64 mass deaths, which the limit on cohorts relies on. It has at most 32 routines, with 4,096 steps in all.
- Measures are possible, whenever they're learned or read.

These are only tested:
- The same model and seed give the same trace, with measures or without. The compiler checks that the generator can't reach a clock, a file or outside randomness.
- Workloads keep the phases, mass deaths, jobs, leaks and large blocks of made-up programs, as "Limits" describes. The scripts in test/ run long programs from examples/, and those in slow/ try 20 seeds.
- `--skip` writes exactly the whole workload's lines for the blocks after K.
- `check` says just what `compare` does, and all that `trial` prints follows from running `generate` and `check` for each seed.
- Impossible measures are refused, and neither edited nor extreme ones crash a command.
- `--out` never replaces the input, whether that's named, linked or redirected by `<`.
- Both heaps give the same addresses and measures as plain versions. Blocks don't overlap, and no bytes are lost.
- The model of examples/server.awk is under 100 KB, that of the irregular examples/varied.awk is under 600 KB, and measures add under 7 KB.
- `trial` never holds a whole workload, and `learn` takes no more memory once a steady trace of small blocks has settled.
