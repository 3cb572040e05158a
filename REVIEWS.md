# Reviews

## 2027-01-07, at 4624ba2 (after `store_add`)

**No bug found.**

### What was tried
- 40,000 random pairs of programs, through the built command and a separate cycle-by-cycle model
  written for this review. They mixed both kinds of store on a few words, with depths from 1, tiny
  caches, forwarding on and off, extreme values, and limits at and just before the last cycle. All five
  endings came up. Every figure in the report, blocked stream's line, exit code and saved word agreed.
- Odd assembly and memory text: the ends of each range, doubled signs, Unicode spaces, labels that look
  like registers or instructions, UTF-16, and programs that were cut short, swapped or given as text.
- `--out` as an input (by name, symbolic link, hard link and standard input), a dangling link, a folder,
  a pipe and standard output, and one run's memory piped into the next. A save that failed, or a run
  that was killed, left the old file or the whole new one.
- Size: the three examples on a million atoms, 100 million additions at depths 1 and 65,536 with the
  longest latency, two million labels, and ten million words on one line. Each took under 4 seconds.
  The cycle counts that README.md gives for its examples are right.

### For the owner to decide
NOTES.md names both of these, so they aren't counted as bugs.

1. **`--forward` makes a load behind a `store_add` faster than memory.** With memory `100 0`, run fetch
   `store_add 0; load 0` and compute `put 5; take r1; a: sub r1, r1, 1; bne r1, r0, a`, where `;` is
   a line break. With `--forward 2`, compute has 105 two cycles after the load, though memory needs 200
   cycles to read the 100. The run takes 214 cycles, against 415 without forwarding. The values are
   right, but a study that uses both features could overstate the gain, and the report doesn't warn of
   it. This is open question 1 in NOTES.md.
2. **A stream that's blocked for good isn't reported while the other loops.** Fetch `take_reply r1` with
   compute `jump 0` runs until it's interrupted, and then prints nothing. Any long run loses its report
   to Ctrl-C in the same way. `--max-cycles` does give one, but it has to be set beforehand.

## 2027-01-07, at fbbbd19 (a second look at the same code)

**No bug found.** This review looked where the one above didn't.

### What was tried
- All 256 opcodes in both streams, with the real ones' fields at and past their limits: 12,580
  programs. Each was accepted or refused as README.md says, and each instruction that a report printed
  assembled back to the same bytes.
- 10,000 damaged copies of the example programs, against a separate assembler written for this review.
  The two refused the same ones, and gave the same bytes for the rest.
- 2,000 runs of the examples on 0 to 343 atoms, with uneven depths and random caches and latencies.
  Memory matched a direct calculation, except where the index queue was one too shallow, which
  deadlocked and saved nothing. Releases from before `store_add` and before `--forward` gave the same
  reports and memory for every run that they support. Timed on ten jobs without `store_add`, today's
  release is as fast as the one before it, to within the noise.
- A run of 9 billion cycles with more than 2^32 loads and additions, a 4.4 GB memory file, and 200
  million words (4 seconds, and 5 GB of memory). The counts and words were right.
- About 50 odd command lines, with repeated, misspelled and out-of-range options, odd file names, and a
  closed or full standard output.
- Eight runs saving to one file at once, inputs and the output's folder replaced during a run, and
  pipes that stalled for 35 seconds on the way in and out.

### For the owner to decide
An owner could fairly have wanted each of these, so they aren't counted as bugs. `;` is a line break.

1. **An input that's empty or cut short can still give `Finished`.** An empty program halts at once. So
   if both programs are piped in from an `assemble` that fails, `run` finishes after 0 cycles and saves
   memory unchanged. One pipe that's named for both programs leaves compute's empty. A memory file of
   `12345` that's cut to `123` is read as 123. Neither format marks its end, though an empty program
   could be refused.
2. **A bad `--out` is only found after the run.** With `--out missing/after.txt`, the whole run happens
   and its report is printed. It then says that there's no such folder, and exits with 3. A long run
   has to be repeated to get its memory.
3. **`--out` can replace something without warning, in two odd cases.** `--out result.txt > result.txt`
   exits with 0 and leaves only the words, so the report is lost. And `--out` is only compared with the
   inputs at the start: made a link to the memory file during a run, it overwrote that file.
4. **The lead's `most` isn't always the furthest that fetch got.** As README.md says, it's only measured
   when compute takes an operand. With fetch `send 1; set r1, 30; a: load 0; sub r1, r1, 1; bne r1, r0, a`
   and compute `take r1`, it's 1 operand, though 30 were queued later. The queue's `peak` does show 30.
