# Notes

## Open questions
None.

## Rules that must always hold
1. Every generated free matches one earlier allocation that is still live, in the same output, with `--skip` or without.
2. The model contains none of the original addresses or labels, with measures or without.
3. The same model and seed give the same trace, within one version. Its measures make no difference to that.
4. Any measure outside the chosen tolerance is reported as a mismatch, and no other is.
5. A workload has exactly as many allocations as were asked for. With `--skip`, `--allocations` counts those that are written.
6. The trace is read once, and is never held in memory. `learn` keeps the live blocks and a count for each kind of block, and nothing for each allocation. However long the trace is, the model has at most 12 phases, of at most 20,635 cohorts each, and at most 32 routines, with 4,096 steps in all. Its measures are a fixed number of figures. With `--measures`, `learn` also keeps the two heaps.
7. A simulated heap never gives the same bytes to two live blocks, and never loses any.
8. `compare`, `check` and `trial` give a verdict only on two traces that both have allocations.
9. Within the limits in README.md's "Large blocks", large blocks that took turns in the original don't pile up in the imitation, at any length, and those that overlapped still do.
10. Checking a workload against a model gives exactly the figures and verdict that comparing it with the original would.
11. What `trial` says of a seed is true of the workload that `generate` gives for that seed and length. It writes no file, and holds no workload in memory.
12. Every command that reads a model refuses one with impossible measures, and no edit to the measures crashes a command.
13. The allocations that `--skip` writes are exactly the last ones of the whole workload, with the same numbers and sizes, in the same order. `--skip 0` changes nothing.
14. A permanent table is never freed to make room for a passing buffer. A large block that the original never freed lasts until its round ends.

## Other rules
- A workload that's longer than the original plays whole rounds, and then a shortened one. Blocks that the original never freed are freed between rounds, and are left live after the last.
- A shortened round keeps lifetimes of up to a sixteenth of its length. Longer ones shrink with it, so its peak can be lower.
- A shortened round has all the permanent large blocks, and shares out the rest of its length. Its other large blocks come from the start of each routine. So it has fewer bursts, and some are only partly there.
- Where a routine is cut short, the newest large blocks of each size are freed, until no more are live than the original had at that routine's end.
- A large block that isn't permanent is freed early, newest first, if a new one would take them past their routine's peak. That's needed only with rounded sizes. If only permanent ones are left, the peak is passed.
- A generated trace's addresses are 1, 2, 3 and so on, and none is used twice. With `--skip K` they start at K + 1.
- `--skip` leaves out both the allocation and the free of each block that it passes over, and no other line. So its output starts on an empty heap, as the owner has decided.
- `--skip` and `--allocations` can add up to at most 2^56. A K of 2^63 or more is refused with a message that names only `--skip`, and an N over 2^56 with one that names only `--allocations`.
- A large block needn't die with its request's small blocks.
- A group's size leaves out its large blocks.
- A group that isn't whole when it's due waits for at most half of its blocks' mean lifetime, and then dies as it is.
- A run of consecutive blocks counts as a job if it's at least two thirds of its group. In a workload, it's as long as such a group was.
- Fewer than four blocks that die together aren't modeled as a group, unless they were born together or are a mass death.
- Up to 64 groups are mass deaths, whose exact moments are in the model. Each frees at least 1% of the peak, and twice the bytes of the 65th largest group.
- In a workload, a mass death comes when each cohort has had the births that its histogram puts before that moment. So the moment is as exact as those histograms are.
- A phase is at least 1/64 of the trace, and starts on a grid of at most 128 equal windows.
- A block of 0 bytes is allowed, and takes 16 in each heap. Blocks have no headers.
- A slab has the fewest pages that its slots fill exactly, and is given back as soon as it's empty.
- Each class lists its slabs that have a free slot, and a block takes the lowest free slot of the last. A slab joins the end of the list when it's made, or when it stops being full. When one is given back, the last takes its place.
- A trace is refused if a block is over 2^48 bytes, or if over 2^56 are live. `learn` also refuses one with no allocations.
- `compare` refuses an original with no allocations before it reads the imitation. A block of 0 bytes counts as an allocation.
- A heap's peak use can be over 2^56 bytes, since it includes padding and holes.
- A message about a bad line gives its number, and never its text.
- Means and shares are judged exactly, and rounded only to be shown: a mean up to a whole byte, a share to the nearest 0.01%, and a difference up to the next 0.01%. So two figures can look equal and still be a mismatch.
- A difference that equals the tolerance is allowed. If only the original has 0 bytes for a measure, that's a mismatch at any tolerance.
- Measures are impossible if a figure is negative or beyond the largest trace, or if they contradict each other: a share over 100% or one that falls as the size rises, a heap that's smaller than its live bytes or its holes, or holes whose sizes can't add up to their bytes. They aren't compared with the rest of the model.
- `check` warns only of TRACE's unmatched frees. `learn` warned of the original's, and the model doesn't record them.
- If a seed's workload has over 2^56 bytes live, `check` would refuse it, so `trial` names that seed, prints no table and exits with 2.
- `--out` replaces its file all at once or not at all, and refuses the input's file, whether that's named or redirected by `<`. It can't tell which file is behind a pipe.
