# Notes

## Open questions
- **What does the company's trace look like?** The spec gives no format, so the program reads a plain text one (see README.md), with no threads and no timestamps. Time is counted in allocations.
- **What should a workload of another length keep?** A longer one repeats the phases, and a shorter one shrinks them all. Stretching them would have raised the peak above the original's.
- **Are sizes and timings private too?** The spec names only addresses and labels. A model can show the exact size and time of a single block.

## Rules that must always hold
1. Every generated free matches one earlier allocation that is still live.
2. The model contains none of the original addresses or labels.
3. The same model and seed give the same trace.
4. Any measure outside the chosen tolerance is reported as a mismatch, and no other is.
5. A workload has exactly as many allocations as were asked for.
6. The trace is read once, and neither memory nor the model grows with its length.
7. A simulated heap never gives the same bytes to two live blocks, and never loses any.
