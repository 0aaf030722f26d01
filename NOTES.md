# Notes

## Open questions
- **Should the model record that large blocks take turns?** A cohort's births come at random times, which suits blocks that cluster by chance. But a program that has one large buffer at a time gets several at once, and a peak 4 to 9 times too high. `compare` reports that. Mending it needs a new measure in the model, of how evenly blocks are born. To see it, learn and imitate the output of `awk 'BEGIN { for (r = 0; r < 200; r++) { for (i = 0; i <= 500; i++) print "a", i, i ? 32 : 1048576; for (i = 0; i <= 500; i++) print "f", i } }'`.
- **Must a seed give the same trace in later versions too?** Rule 3 holds for one version. A model doesn't name the version that should play it, so a change to the generator has to be announced.
- **What does the company's trace look like?** The spec gives no format, so the program reads a plain text one (see README.md), with no threads and no timestamps. Time is counted in allocations. It has no end mark either, so a trace that was cut short can't be told from a whole one.
- **What should a workload of another length keep?** A longer one repeats the phases, and a shorter one shrinks them all. Stretching them would have raised the peak above the original's.
- **Are sizes and timings private too?** The spec names only addresses and labels. A model can show the exact size and time of a single block.
- **How small is a small model?** The spec gives no size. examples/varied.awk gives about 520 KB. The most varied traces tried gave 1.2 MB with sizes up to 1 MB, and 2.6 MB with sizes up to 64 GB. Nothing caps the bytes, and rule 6 allows far more. A cap would have to merge cohorts, which costs accuracy.
- **Should the size-class heap choose its slab as jemalloc does?** It takes the one that opened last (see below), where jemalloc prefers the oldest and lowest. Changing that would change the size-class measures.

## Rules that must always hold
1. Every generated free matches one earlier allocation that is still live.
2. The model contains none of the original addresses or labels.
3. The same model and seed give the same trace.
4. Any measure outside the chosen tolerance is reported as a mismatch, and no other is.
5. A workload has exactly as many allocations as were asked for.
6. The trace is read once, and is never held in memory. `learn` keeps the live blocks and a count for each kind of block, and nothing for each allocation. However long the trace is, the model has at most 12 phases, of at most 13,810 cohorts each.
7. A simulated heap never gives the same bytes to two live blocks, and never loses any.
8. `compare` gives a verdict only on two traces that both have allocations.

## Other rules
- A workload that's longer than the original plays whole rounds, and then a shortened one. Blocks that the original never freed are freed between rounds, and are left live after the last.
- A shortened round keeps lifetimes of up to a sixteenth of its length. Longer ones shrink with it, so its peak can be lower.
- A generated trace's addresses are 1, 2, 3 and so on, and none is used twice.
- Fewer than four blocks that die together aren't modeled as a group, unless they were born together or are a mass death.
- Up to 64 groups are mass deaths, whose exact moments are in the model. Each frees at least 1% of the peak, and twice the bytes of the 65th largest group.
- In a workload, a mass death comes when each cohort has had the births that its histogram puts before that moment. So the moment is as exact as those histograms are.
- A phase is at least 1/64 of the trace, and starts on a grid of at most 128 equal windows.
- A block of 0 bytes is allowed, and takes 16 in each heap. Blocks have no headers.
- A slab has the fewest pages that its slots fill exactly, and is given back as soon as it's empty.
- Each class lists its slabs that have a free slot, and a block takes the lowest free slot of the last. A slab joins the end of the list when it's made, or when it stops being full. When one is given back, the last takes its place.
- A trace is refused if a block is over 2^48 bytes, or if over 2^56 are live. `learn` also refuses one with no allocations.
- `compare` refuses an original with no allocations before it reads the imitation. A block of 0 bytes counts as an allocation.
- A heap's peak use can be over 2^56 bytes, since it includes padding and holes.
- A message about a bad line gives its number, and never its text.
- Means and shares are judged exactly, and rounded only to be shown: a mean up to a whole byte, a share to the nearest 0.01%, and a difference up to the next 0.01%. So two figures can look equal and still be a mismatch.
- A difference that equals the tolerance is allowed. If only the original has 0 bytes for a measure, that's a mismatch at any tolerance.
- `--out` replaces its file all at once or not at all, and refuses the input's file, whether that's named or redirected by `<`. It can't tell which file is behind a pipe.
