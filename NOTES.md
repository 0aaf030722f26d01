# Notes

## Open questions
None.

## Rules that must always hold
1. Every generated free matches one earlier allocation that is still live, in the same output.
2. The model contains none of the original addresses or labels.
3. Within one version, the same model and seed give the same trace, whatever measures the model has.
4. A workload has exactly as many allocations as were asked for. With `--skip`, they're the last ones of the whole workload, with the same numbers and sizes, in the same order.
5. Any measure outside the chosen tolerance is reported as a mismatch, and no other is. There's no verdict unless both traces have allocations.
6. `check` and `trial` give exactly the figures and verdict that `compare` would with the original. A trial's workloads are those that `generate` gives for the same seeds and length.
7. Every command that reads a model refuses one with impossible measures, and no edit to the measures crashes a command.
8. No trace is held in memory. `learn` reads it once, and keeps only the live blocks, a count for each kind of block and, with `--measures`, the two heaps. `trial` neither holds a workload nor writes a file.
9. However long the trace is, the model has at most 12 phases, of at most 20,635 cohorts each, and at most 32 routines, with 4,096 steps in all. Its measures are a fixed number of figures.
10. A simulated heap never gives the same bytes to two live blocks, and never loses any.
11. Within README.md's limits, large blocks that took turns in the original don't pile up in a workload of any length, and those that overlapped still do.
12. A large survivor, which is a large block that the original never freed, lasts until its round ends. It's never freed to make room for another.

## Other rules

### Traces and files
- A trace is refused if a block is over 2^48 bytes, or if over 2^56 are live. A heap's peak use can be higher, since it includes padding and holes.
- A block of 0 bytes counts as an allocation, and takes 16 bytes in each heap.
- A message about a bad line gives its number, and never its text.

### Learning
- A phase is at least 1/64 of the trace, and starts on a grid of at most 128 equal windows.
- A group's size leaves out its large blocks. Fewer than four blocks that die together aren't modeled as a group, unless they were born together or are a mass death.
- A run of consecutive blocks counts as a job if it's at least two thirds of its group. In a workload, it's as long as such a group was.
- Jobs that are under 0.2% of both the allocations and the peak may be pooled with other blocks of about their size and lifetime. Like scattered blocks, they can then be grouped with long-lived ones, and only the mean lifetime of them all is kept.
- A leak is told from a load by the length of their runs, if those have 16 blocks or more, and otherwise by their spacing. Runs of 4,096 or more count as alike, and so do spacings of 65,536 or more. Those that are alike share a cohort, if they're in one phase and one tier.
- A mass death frees at least 1% of the peak, and twice the bytes of the 65th largest group.
- A pattern of large blocks that has over 128 steps gets fewer, longer routines. Past 2,048 steps, sizes count as alike within up to a whole doubling, and only survivors keep theirs exactly.
- The measures are the model's last three lines, and are exact. They have the trace's `allocations` and `peak_live_bytes`, and each heap's `peak_bytes`. A heap's holes are counted after every allocation, and those counts are added up. `count` is how many that makes (or 1 if there were none), and `counts_below` is how many were under 1, 2, 4 and so on bytes, up to 2^63. The two means are fractions, whose `total` is those holes' bytes.

### Generating
- Survivors are freed between rounds, and are left live after the last.
- A shortened round keeps lifetimes of up to a sixteenth of its length, and longer ones shrink with it. The blocks of a mass death are an exception. Its moment moves with the round's length, so their lifetimes shrink however short they were.
- A mass death comes when each cohort has had the births that its histogram puts before that moment. So the moment is as exact as those histograms are.
- A group that isn't whole when it's due waits for at most half of its blocks' mean lifetime, and then dies as it is.
- A shortened round sets aside the large survivors, or as many as fit, and shares out the rest of its length. It plays only the start of each routine, so it has fewer bursts of large blocks, and some are only partly there. A survivor that it doesn't reach comes at that routine's end.
- Large blocks that the original freed can be freed early, newest first, in two cases. Where a routine is cut short, each size is brought down to as many as the original had at that routine's end. And with rounded sizes, room is made for a block that would pass its routine's peak. If nothing can be freed, the peak is passed.
- A large block dies with its request's small blocks if all requests have the same length and one buffer. Otherwise they can drift apart.
- `--skip` leaves out both the allocation and the free of each block that it passes over, and no other line. The owner has decided on the empty heap that this starts with. `check` and `compare` judge it against the whole original.
- However large a `--skip` is, it takes at most about as long as generating one round.
- A `--skip` of 2^63 or more is refused with a message that names only that option, and so is an `--allocations` of over 2^56.

### The heaps
- Blocks have no headers.
- A slab has the fewest pages that its slots fill exactly, and is given back as soon as it's empty.
- Each class lists its slabs that have a free slot, and a block takes the lowest free slot of the last. A slab joins the end of the list when it's made, or when it stops being full. When one is given back, the last takes its place.

### Judging
- Means and shares are rounded only to be shown: a mean up to a whole byte, a share to the nearest 0.01%, and a difference up to the next 0.01%. So two figures can look equal and still be a mismatch.
- A difference that equals the tolerance is allowed. If only the original has 0 bytes for a measure, that's a mismatch at any tolerance.
- Measures are impossible if a figure is negative or beyond the largest trace, or if they contradict each other: a share over 100% or one that falls as the size rises, a heap that's smaller than its live bytes or its holes, or holes whose sizes can't add up to their bytes. They aren't compared with the rest of the model.
- `compare` refuses an original with no allocations before it reads the imitation.
- `check` warns only of TRACE's unmatched frees. `learn` warned of the original's, and the model doesn't record them.
- A trial's best seed has the fewest mismatches. Ties go to the seed whose greatest difference is least, and then to the lowest.
- If a seed's workload has over 2^56 bytes live, `check` would refuse it, so `trial` names that seed, prints no table and exits with 2.
