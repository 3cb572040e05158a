# Notes

## Open questions
None.

## Rules that must always hold
1. A load never overtakes an unfinished store to the same address. Every load, forwarded or not, gets
   what the latest earlier store to its word leaves there, or the word's first value if there was
   none. A `store` leaves its result. A `store_add` leaves what the word held plus its result, wrapped.
2. The nth store address is paired with the nth result, and stores finish in that order.
3. A queue gives its values back in order, loses none, and never holds more than its depth. Its ring
   is made before the run, and never grows.
4. If both streams are blocked with no memory request outstanding, the run stops and names the queue
   that each is waiting on. Nothing else is called a deadlock, with or without `--forward`.
5. Memory timing changes how long a run takes, and never what a finished run computes.
6. The report accounts for every cycle of each stream: it worked, waited for a named reason, or had
   halted.
7. No program or memory image crashes the emulator. A bad one is refused, or stops the run, with a
   message that says where.
8. A run that finishes without `--forward` also finishes with any N and the same depths, given enough
   cycles, and leaves the same memory.
9. No addition is lost or made twice. After a finished run, a word that only `store_add` wrote holds
   its first value plus every result paired with it, wrapped.
10. No load's value arrives before the `store_add` whose total it gets has finished.

## Other rules
- Every rule here about a store covers `store_add` too, unless it tells them apart.
- A store is unfinished from when its address is queued until its write has had its full memory
  latency. Without `--forward`, a load of that address waits for all of that time.
- With `--forward N`, that load takes its place in its queue at once. It keeps what that word's
  latest store leaves there, whatever is stored afterwards, and never touches the cache. The value
  arrives N cycles after the later of the load and that store's result, even if the store finishes
  sooner. If that store is a `store_add` that finishes later still, the value arrives as it finishes.
  A plain `store` doesn't hold the value back, even if it's behind a `store_add`.
- A value that's being forwarded is an outstanding request. A load whose result isn't queued is not.
- A take of a forwarded value waits on its own queue, first because `a store has no result yet`, and
  then because `a result is being forwarded`. A deadlock or a fault adds the word to the first. Rows
  that tie follow their queue's `memory hasn't answered`, in that order.
- If a `store_add` holds the value back, the take's whole wait after the result is queued is because
  `memory hasn't answered`. On a tie, it's still because `a result is being forwarded`.
- Fetch doesn't see a result that's queued in the same cycle. So a load in that cycle is counted as
  before the result, and a `take_index` as waiting for a store that has none.
- With `--forward`, every report ends with a `Forwarded:` line, even if its counts are 0.
- Long runs stay practical with the deepest queues full of forwarded loads.
- A stream that's blocked when the other has halted is deadlocked, since nothing can wake it.
- A stream that can never be woken doesn't stop the run while the other is still looping.
- If both streams halt, and an address or a result has no partner, the run fails. Unread loads and
  replies are only counted, since fetching past the end of a list is normal.
- Halting takes no cycle. A fault takes one, in which the other stream still runs.
- A load that's behind an unfinished store, and whose own queue is full, is counted as waiting for
  room in its queue, and a deadlock names only that queue.
- Stores finish in order, so one that hits the cache still waits for an earlier one that missed.
- A run lasts until its last request is answered, even a load that nobody takes.
- `--max-cycles` only stops a run that would take longer. One that finishes or deadlocks after
  exactly that many cycles is reported as it would be with no limit.
- Without `--max-cycles`, a program that loops forever runs until it's interrupted, or until the
  clock's range of 10^18 cycles is used up. Ctrl-C prints no report.
- `jump +2` goes to instruction 2, and not two instructions forward.
- In a memory file or in assembly, a line ends with LF, CR LF or a lone CR, and a comment ends with
  it. A byte-order mark at the start of the file is skipped.
- Those files have to be UTF-8 with no zero byte, even in their comments.
- If `run` refuses a program that isn't empty and has no zero byte, its message goes on to say `if this
  is assembly, assemble it first`.
- `--out` may not name one of the command's inputs, even if standard output goes there.
- `run` also refuses an `--out` before the first cycle, with 3, if it ends in a slash, is a link into a
  missing folder, or may not be looked at. A loop of links, or a name that's too long, is a bad option.
- `assemble` prints no report, so its `--out` replaces a file even if standard output goes there.
