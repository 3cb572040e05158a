# Reviews

## 2027-01-07, at 4624ba2 (after `store_add`)

**No bug found.**

### What was tried
- 40,000 random pairs of programs, through the built command and a separate cycle-by-cycle model
  written for this review. They mixed both kinds of store on a few words, with depths from 1, tiny
  caches, forwarding on and off, extreme values, and limits at and just before the last cycle. All five
  endings came up. Every figure in the report, blocked stream's line, exit code and saved word agreed.
- Odd assembly and memory text: the ends of each range, doubled signs, Unicode spaces, labels that look
  like registers or instructions, UTF-16, and programs that were cut short, swapped or given as text.
- `--out` as an input (by name, symbolic link, hard link and standard input), a dangling link, a folder,
  a pipe and standard output, and one run's memory piped into the next. A save that failed, or a run
  that was killed, left the old file or the whole new one.
- Size: the three examples on a million atoms, 100 million additions at depths 1 and 65,536 with the
  longest latency, two million labels, and ten million words on one line. Each took under 4 seconds.
  The cycle counts that README.md gives for its examples are right.

### For the owner to decide
NOTES.md names both of these, so they aren't counted as bugs.

1. **`--forward` makes a load behind a `store_add` faster than memory.** With memory `100 0`, run fetch
   `store_add 0; load 0` and compute `put 5; take r1; a: sub r1, r1, 1; bne r1, r0, a`, where `;` is
   a line break. With `--forward 2`, compute has 105 two cycles after the load, though memory needs 200
   cycles to read the 100. The run takes 214 cycles, against 415 without forwarding. The values are
   right, but a study that uses both features could overstate the gain, and the report doesn't warn of
   it. This is open question 1 in NOTES.md.
2. **A stream that's blocked for good isn't reported while the other loops.** Fetch `take_reply r1` with
   compute `jump 0` runs until it's interrupted, and then prints nothing. Any long run loses its report
   to Ctrl-C in the same way. `--max-cycles` does give one, but it has to be set beforehand.
