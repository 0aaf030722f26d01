# Reviews

## 2027-01-08, at fc2fce2
Three bugs, worst first. All are in how well a workload imitates its original.

### 1. Short-lived blocks that die in groups live hundreds of times too long, and `compare` says `match`
Every 10,000 allocations, a job takes 20 blocks and frees them together:

    awk 'BEGIN { for (r = 0; r < 200; r++) { for (i = 1; i <= 20; i++) print "a", i, 24; for (i = 1; i <= 20; i++) print "f", i; for (i = 0; i < 10000; i++) print "a 0 32\nf 0" } }' > tmp/t
    tmp/main learn tmp/t | tmp/main generate - -o tmp/g
    awk '$1 == "a" { if ($3 == 24) born[$2] = n; n++ } $1 == "f" && $2 in born { sum += n - born[$2]; k++ } END { print sum / k }' tmp/g
    tmp/main compare tmp/t tmp/g

- **Right:** the job's blocks live for about 10 allocations. SPEC.md asks for similar lifetimes. In the original the mean is 10.5 and the longest is 20, and the model itself gives all 4,000 of them a lifetime of 10.
- **Seen:** the mean is 4,664, and the longest is 58,340. Seeds 2 to 5 give means of 4,318 to 4,865. `compare` says `match` for all five, so nothing warns the user.
- With 200-byte blocks in place of the 24-byte ones, the workload has holes that the company doesn't: 27,540 size-class bytes in holes against 4,109, for the best of five seeds. That is reported as a mismatch.
- With those blocks, 64 jobs give a mean of 18, and 65 give 3,784. Groups of three give 2.3 for the original's 2, and groups of four give 3,468 for 2.5. A job of 200 blocks that's put into the example server's trace every 5,000 allocations gets about 2,500 for 100.

### 2. Batches of 65 large buffers that took turns get six times their peak
    awk 'BEGIN { for (r = 0; r < 200; r++) { for (i = 1; i <= 565; i++) print "a", i, i <= 65 ? 1048576 : 32; for (i = 1; i <= 565; i++) print "f", i } }' > tmp/t
    tmp/main learn tmp/t | tmp/main generate - | tmp/main compare tmp/t -

- **Right:** peak live bytes of about 68,173,440. README.md allows 128 large blocks live at once, and here there are 65, all of one size. The pattern has 130 steps, which is past the limit on steps, but of that case README.md says that "the large blocks' peak is still no higher than it was".
- **Seen:** 416,290,048, and seeds 1 to 5 are 511% to 578% too high. With 64 buffers in a batch the peak is exact. `compare` reports the mismatch, but `learn` says nothing.
- README.md may mean only the blocks that still count as large once the threshold has doubled. If so, nothing in it tells a user that passing the limit on steps can multiply the peak.

### 3. A shorter workload shrinks short lifetimes if the original has 64 batches or fewer
    awk 'BEGIN { for (r = 0; r < 64; r++) { for (i = 1; i <= 1000; i++) print "a", i, 64; for (i = 1; i <= 1000; i++) print "f", i } }' > tmp/t
    tmp/main learn tmp/t | tmp/main generate - -n 20000 | tmp/main compare tmp/t -

- **Right:** batches of 1,000, with a mean lifetime of 500 and a peak of 64,000 bytes. NOTES.md says that "a shortened round keeps lifetimes of up to a sixteenth of its length". That's 1,250 here, and no block lived for more than 1,000. An original with 65 batches gets just that, and a `match`.
- **Seen:** no block lives for more than 313, the mean is 157, and the peak is 20,032, which is a mismatch of 68.70%.

### Known gaps, for the owner to decide
README.md or NOTES.md names each of these, but they could hurt a user.
- **A `match` judges only peaks and holes.** No command compares sizes, lifetimes, phases or groups, which is why bug 1 goes unseen.
- **`--skip` starts on an empty heap, and gives no warning.** For a real Python run, the last phase has a peak of 12,478,012 live bytes in the whole workload, and 463,905 when it's skipped to. An outsider who came for that phase sees 4% of its heap.
- **A shorter workload can lose the block that matters most.** Take a 1 GB block that's allocated first and never freed, and then 100,000 small ones. With `-n 50000` the large block is missing, and the peak is 16,000 bytes.
- **Only large blocks take turns, and only with each other.** A 1 MB buffer that alternates with 1 MB of small blocks gets twice its peak. So do batches of 64-byte blocks that alternate with batches of 4,000-byte ones. One 4,096-byte buffer for each request gets 9 to 11 times its peak, where 4,097 bytes is exact. `compare` reports all of these.
- **`cat trace | heapsynth learn - -o trace` replaces the trace with its model,** and exits with 0.
- **A trace that's cut short within a line is read without warning.** `a 1 1048576`, cut to `a 1 104`, is a block of 104 bytes.

### Tried, with no bug found
- 3,000 random programs made of loads, queues, stacks, caches and batches, each at four lengths. Nothing crashed, every workload had its length, `check` printed what `compare` did, and a random `--skip` gave exactly the whole workload's later lines. Blocks in routines never passed their peak, and at the original's length those with exact sizes kept their number, sizes and peak.
- 18,000 models with one to three numbers edited, through `trial`. None crashed or hung.
- Real traces of Python, SQLite and git. Peak live bytes and the overall mean lifetime were within 2%. Git's holes were further off than README.md's figures for real programs: 179% to 231% for first-fit bytes in holes, and 96% to 149% for their mean size.
- README.md's `compare` and `trial` examples, and traces with 2 to 30 phases.
- Odd addresses and sizes, a byte-order mark, UTF-16, gzip, CRLF at the edges of buffers, a 128 MB line, and models that were cut short, doubled or reformatted.
- Odd options, skips at 2^56, one pipe named twice, and a full or closed standard output.
- 2^56 bytes live, 5 million live blocks at aligned addresses, and 3 million different sizes. No command took more than about 6 seconds on those.
