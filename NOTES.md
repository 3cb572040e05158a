# Notes

## Open questions
SPEC.md is a brief, so the instruction set, the queues, the timing and the file formats were chosen
here. README.md gives them. These readings are the ones that the owner may want to change:

- **When is a store unfinished?** From when its address is queued until its write has had its full
  memory latency. A load of that address waits for all of that time: results aren't forwarded.
- **What if one stream has halted and the other is blocked?** That's treated like two blocked
  streams, since nothing can wake it.
- **What if both halt, and an address or a result has no partner?** The run fails, since a store was
  lost. Unread loads and replies are only counted, since fetching past the end of a list is normal.
- **Should a deadlock name every queue that's in a load's way?** A load that's behind an unfinished
  store, and whose own queue is full, only names its own queue. A deeper queue then doesn't cure the
  deadlock, and just reveals the store.
- **Should a stream that can never be woken stop the run, if the other is still looping?** It
  doesn't, since only one is blocked. Without `--max-cycles` that runs on, and Ctrl-C prints no
  report.
- **Should the report make way for `--out /dev/stdout`?** Both go to standard output, the report
  first, so that can't be piped into another run. The report could go to standard error instead.
- **Should `jump +2` be refused?** It goes to instruction 2, though it may look like a jump of two
  instructions forward.

## Rules that must always hold
1. A load never overtakes an unfinished store to the same address.
2. The nth store address is paired with the nth result, and stores finish in that order.
3. A queue gives its values back in order, loses none, and never holds more than its depth. Its ring
   is made before the run, and never grows.
4. If both streams are blocked with no memory request outstanding, the run stops and names the queue
   that each is waiting on. A run that could go on is never called deadlocked.
5. Memory timing changes how long a run takes, and never what a finished run computes.
6. The report accounts for every cycle of each stream: it worked, waited for a named reason, or had
   halted.
7. No program or memory image crashes the emulator. A bad one is refused, or stops the run, with a
   message that says where.

## Other rules
- Halting takes no cycle. A fault takes one, in which the other stream still runs.
- A load that's behind an unfinished store, and whose own queue is full, is counted as waiting for
  room in its queue.
- Stores finish in order, so one that hits the cache still waits for an earlier one that missed.
- A run lasts until its last request is answered, even a load that nobody takes.
- `--max-cycles` only stops a run that would take longer. One that finishes or deadlocks after
  exactly that many cycles is reported as it would be with no limit.
- Without `--max-cycles`, a program that loops forever runs until it's interrupted, or until the
  clock's range of 10^18 cycles is used up.
- In a memory file or in assembly, a line ends with LF, CR LF or a lone CR, and a comment ends with
  it. A byte-order mark at the start of the file is skipped.
- Those files have to be UTF-8 with no zero byte, even in their comments.
- `--out` may not name one of the command's inputs.
