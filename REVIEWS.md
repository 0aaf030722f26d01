# Reviews
Each is as it was written. Bugs 1, 2, 4, 5 and 6 have since been fixed, within the limits in README.md. Bug 3 is open.

## 2027-01-08, at fc2fce2
Three bugs, worst first. All are in how well a workload imitates its original.

### 1. Short-lived blocks that die in groups live hundreds of times too long, and `compare` says `match`
Every 10,000 allocations, a job takes 20 blocks and frees them together:

    awk 'BEGIN { for (r = 0; r < 200; r++) { for (i = 1; i <= 20; i++) print "a", i, 24; for (i = 1; i <= 20; i++) print "f", i; for (i = 0; i < 10000; i++) print "a 0 32\nf 0" } }' > tmp/t
    tmp/main learn tmp/t | tmp/main generate - -o tmp/g
    awk '$1 == "a" { if ($3 == 24) born[$2] = n; n++ } $1 == "f" && $2 in born { sum += n - born[$2]; k++ } END { print sum / k }' tmp/g
    tmp/main compare tmp/t tmp/g

- **Right:** the job's blocks live for about 10 allocations. SPEC.md asks for similar lifetimes. In the original the mean is 10.5 and the longest is 20, and the model itself gives all 4,000 of them a lifetime of 10.
- **Seen:** the mean is 4,664, and the longest is 58,340. Seeds 2 to 5 give means of 4,318 to 4,865. `compare` says `match` for all five, so nothing warns the user.
- With 200-byte blocks in place of the 24-byte ones, the workload has holes that the company doesn't: 27,540 size-class bytes in holes against 4,109, for the best of five seeds. That is reported as a mismatch.
- With those blocks, 64 jobs give a mean of 18, and 65 give 3,784. Groups of three give 2.3 for the original's 2, and groups of four give 3,468 for 2.5. A job of 200 blocks that's put into the example server's trace every 5,000 allocations gets about 2,500 for 100.

### 2. Batches of 65 large buffers that took turns get six times their peak
    awk 'BEGIN { for (r = 0; r < 200; r++) { for (i = 1; i <= 565; i++) print "a", i, i <= 65 ? 1048576 : 32; for (i = 1; i <= 565; i++) print "f", i } }' > tmp/t
    tmp/main learn tmp/t | tmp/main generate - | tmp/main compare tmp/t -

- **Right:** peak live bytes of about 68,173,440. README.md allows 128 large blocks live at once, and here there are 65, all of one size. The pattern has 130 steps, which is past the limit on steps, but of that case README.md says that "the large blocks' peak is still no higher than it was".
- **Seen:** 416,290,048, and seeds 1 to 5 are 511% to 578% too high. With 64 buffers in a batch the peak is exact. `compare` reports the mismatch, but `learn` says nothing.
- README.md may mean only the blocks that still count as large once the threshold has doubled. If so, nothing in it tells a user that passing the limit on steps can multiply the peak.

### 3. A shorter workload shrinks short lifetimes if the original has 64 batches or fewer
    awk 'BEGIN { for (r = 0; r < 64; r++) { for (i = 1; i <= 1000; i++) print "a", i, 64; for (i = 1; i <= 1000; i++) print "f", i } }' > tmp/t
    tmp/main learn tmp/t | tmp/main generate - -n 20000 | tmp/main compare tmp/t -

- **Right:** batches of 1,000, with a mean lifetime of 500 and a peak of 64,000 bytes. NOTES.md says that "a shortened round keeps lifetimes of up to a sixteenth of its length". That's 1,250 here, and no block lived for more than 1,000. An original with 65 batches gets just that, and a `match`.
- **Seen:** no block lives for more than 313, the mean is 157, and the peak is 20,032, which is a mismatch of 68.70%.

### Known gaps, for the owner to decide
README.md or NOTES.md names each of these, but they could hurt a user.
- **A `match` judges only peaks and holes.** No command compares sizes, lifetimes, phases or groups, which is why bug 1 goes unseen.
- **`--skip` starts on an empty heap, and gives no warning.** For a real Python run, the last phase has a peak of 12,478,012 live bytes in the whole workload, and 463,905 when it's skipped to. An outsider who came for that phase sees 4% of its heap.
- **A shorter workload can lose the block that matters most.** Take a 1 GB block that's allocated first and never freed, and then 100,000 small ones. With `-n 50000` the large block is missing, and the peak is 16,000 bytes.
- **Only large blocks take turns, and only with each other.** A 1 MB buffer that alternates with 1 MB of small blocks gets twice its peak. So do batches of 64-byte blocks that alternate with batches of 4,000-byte ones. One 4,096-byte buffer for each request gets 9 to 11 times its peak, where 4,097 bytes is exact. `compare` reports all of these.
- **`cat trace | heapsynth learn - -o trace` replaces the trace with its model,** and exits with 0.
- **A trace that's cut short within a line is read without warning.** `a 1 1048576`, cut to `a 1 104`, is a block of 104 bytes.

### Tried, with no bug found
- 3,000 random programs made of loads, queues, stacks, caches and batches, each at four lengths. Nothing crashed, every workload had its length, `check` printed what `compare` did, and a random `--skip` gave exactly the whole workload's later lines. Blocks in routines never passed their peak, and at the original's length those with exact sizes kept their number, sizes and peak.
- 18,000 models with one to three numbers edited, through `trial`. None crashed or hung.
- Real traces of Python, SQLite and git. Peak live bytes and the overall mean lifetime were within 2%. Git's holes were further off than README.md's figures for real programs: 179% to 231% for first-fit bytes in holes, and 96% to 149% for their mean size.
- README.md's `compare` and `trial` examples, and traces with 2 to 30 phases.
- Odd addresses and sizes, a byte-order mark, UTF-16, gzip, CRLF at the edges of buffers, a 128 MB line, and models that were cut short, doubled or reformatted.
- Odd options, skips at 2^56, one pipe named twice, and a full or closed standard output.
- 2^56 bytes live, 5 million live blocks at aligned addresses, and 3 million different sizes. No command took more than about 6 seconds on those.

## 2027-01-08, a second review, at 5127b73
Three more bugs, worst first. The code is as it was above, so those three are still open too.

### 4. Large blocks that were never freed all die early, and brief buffers stay in their place
A program keeps 20 tables of 64 KB for good. Each of 2,100 requests has one buffer of 33,000 to 65,000 bytes, and frees it at once:

    awk 'BEGIN { for (i = 2; i <= 21; i++) print "a", i, 65536; for (r = 0; r < 2100; r++) { print "a 1", 33000 + r * 7919 % 32000 "\nf 1"; for (i = 0; i < 200; i++) print "a 0 32\nf 0" } }' > tmp/t
    tmp/main learn tmp/t | tmp/main generate - -o tmp/g
    awk '$1 == "a" { size[$2] = $3; born[$2] = n++ } $1 == "f" && size[$2] == 65536 { tables++ } $1 == "f" && size[$2] > 32 && size[$2] < 65536 { sum += n - born[$2]; k++ } END { print tables + 0, "tables freed, and buffers live for", sum / k }' tmp/g

- **Right:** no table is freed, and a buffer lives for about 1 allocation. SPEC.md asks for similar lifetimes. This is past the limit on steps, but the only costs that README.md gives for that are similar sizes and a lower peak. With 2,000 requests, both figures are exact.
- **Seen:** all 20 tables are freed in the first fifth of the workload, and the buffers' mean lifetime is 3,200. Buffers that never overlapped now do, and 20 are never freed. Seeds 1 to 5 all do this. `compare` reports a mismatch: 139,381 first-fit bytes in holes, where the original has none.

### 5. At other lengths, large buffers that took turns pile up, and a permanent table is freed almost at once
Each request replaces the last one's buffer of about 1 MB, in five sizes. Partway through, the program takes a 1 GB table and keeps it. There are 501,001 allocations:

    awk 'BEGIN { for (r = 1; r <= 1000; r++) { print "a", r, 1048576 + (r - 1) % 5 * 65536; if (r > 1) print "f", r - 1; for (i = 0; i < 500; i++) print "a 0 32\nf 0"; if (r == 301) print "a 9999 1000000000" } }' > tmp/t
    tmp/main learn tmp/t | tmp/main generate - -n 450000 -o tmp/g
    awk '$1 == "a" { size[$2] = $3; born[$2] = n++ } size[$2] > 32 && size[$2] < 1e9 { k += $1 == "a" ? 1 : -1; if (k > most) most = k } $1 == "f" && size[$2] == 1e9 { print "the table lives for", n - born[$2] } END { print most, "buffers at once" }' tmp/g

- **Right:** at most 2 buffers are live at once, and the table lasts to the end. Rule 9 in NOTES.md says that large blocks which took turns don't pile up. The trace is far within README.md's limits, with 3 large blocks live and 322 steps.
- **Seen:** 11 buffers are live at once. The table is freed after 417 allocations, so the last 70% of the workload runs in about 1% of the heap that it should have. NOTES.md allows an early free in a shortened round, but not the pile-up. `compare` passes all three peaks, and reports only the holes.
- It comes and goes with the length. For seeds 1 to 5, it happens at 100,000, 250,000, 300,000 and 400,000, and in the last round of 750,000. It doesn't at 200,000, 500,000 or 1,000,000.

### 6. A slow leak disappears if the program also loads something at startup
A program loads 10,000 blocks and keeps them. Then it leaks one block in every 10,000 allocations:

    awk 'BEGIN { for (i = 1; i <= 10000; i++) print "a", i, 200; for (r = 1; r <= 100; r++) { for (i = 0; i < 10000; i++) print "a 0 32\nf 0"; print "a", 10000 + r, 24 } }' > tmp/t
    tmp/main learn tmp/t | tmp/main generate - -s 3 -o tmp/g
    awk '$1 == "a" && ++n > 20000 && $3 != 32 { k++; if (n > last + 1) places++; last = n } END { print k + 0, "blocks leak, in", places + 0, "places" }' tmp/g

- **Right:** about 100 blocks leak after startup, one at a time, all through the run. Scattered survivors are a usual cause of the fragmentation that the outsider is asked to study. The model has their births spread from 20,000 to 1,010,099, and without the load the workload has 95 to 100 places.
- **Seen:** nothing leaks after startup, for seeds 3, 4, 7 and 10. The other seeds up to 10 leak from 11 to 195 blocks, in one place or two. `compare` reports a mismatch for these. With a load of 5,000 and leaks of 200 bytes, seeds 3 and 4 have two places, and get a `match`.

### More gaps, for the owner to decide
- **Bursts of small blocks that recur too often to be phases are flattened.** Take 200 bursts that each build up 200 blocks of 1,000 bytes among other work, and then free them one at a time. The peak is 42% to 81% too low, depending on how fast they're freed. `compare` reports it, but README.md's list of programs that fare badly doesn't have it.
- **A change to a near size isn't a phase.** 50,000 blocks of 520 bytes and then 50,000 of 760 make one phase. The workload mixes the two sizes throughout, and gets a `match`. So do 100 and 128, where 32 and 48 make two phases. Neither README.md nor NOTES.md gives this limit.
- **`learn` finds that it can't write `--out` only after it has read the whole trace.** If the folder is misspelled and the trace was piped from a production run, that run is lost.
- **`learn trace >> trace` adds the model to the end of the trace,** and exits with 0. Only `--out` is guarded.

### Tried, with no bug found
- Both heaps against a simulator written for this review, on 300 random traces with sizes at the edges of the classes. Peak use, bytes in holes and every count of holes were exactly the same.
- Models from three earlier versions (07f501a, 282ef2b and d0c44f3), which all still work. `--skip 0` is byte for byte what d0c44f3 gives, and as fast.
- `--out` as a link, a dangling link, a named pipe, a descriptor, `/dev/stdout`, a folder and a 250-byte name. A private file stays private. A write that's interrupted or over the size limit leaves the old file, and four writers at once leave one whole workload.
- A trace that's replaced while `learn` reads it, a name that isn't UTF-8, and a model and a trace given the wrong way round.
- Learning from its own workload five times over. The example server's peak drifted up by 9% in all.
- Slow cases for large blocks: a buffer that grows 3 million times, 1,000 sizes in rotation, and a queue of 128 that 2 million pass through. No `learn` or `generate` took 5 seconds.
