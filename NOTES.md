# Notes

## Rules that must always hold
A store is a `store` or a `store_add`.

1. A load never overtakes an unfinished store to the same address. Every load, forwarded or not, gets
   what the latest earlier store to its word leaves there, or the word's first value if there was
   none. A `store` leaves its result. A `store_add` leaves what the word held plus its result, wrapped,
   and that total reaches no load before the `store_add` has finished.
2. The nth store address is paired with the nth result, and stores finish in that order, so one that
   hits the cache still waits for an earlier one that missed.
3. A queue gives its values back in order, loses none, and never holds more than its depth. Its ring
   is made before the run, and never grows.
4. If both streams are blocked, or one is blocked and the other has halted, and no memory request is
   outstanding, the run stops and names the queue that each is waiting on. Nothing else is called a
   deadlock, with or without `--forward`.
5. Memory timing changes how long a run takes, and never what a finished run computes. A run that
   finishes without `--forward` also finishes with any N and the same depths, given enough cycles, and
   leaves the same memory.
6. The report accounts for every cycle of each stream: it worked, waited for a named reason, or had
   halted.
7. No program or memory image crashes the emulator. A bad one is refused, or stops the run, with a
   message that says where.
8. No addition is lost or made twice. After a finished run, a word that only `store_add` wrote holds
   its first value plus every result paired with it, wrapped.

## Other rules
SPEC.md and README.md give the rest.

Waiting:
- A load that's behind an unfinished store, and whose own queue is full, is counted as waiting for
  room in its queue, and a deadlock names only that queue.
- Forwarding takes its whole N cycles even if the store finishes sooner. A plain `store` never makes it
  longer, even behind a `store_add`. If a `store_add` finishes in the very cycle that its total was
  due, the wait is still because `a result is being forwarded`. Fetch doesn't see a result that's
  queued in the same cycle, so a load in that cycle is counted as before the result, and a
  `take_index` as waiting for a store that has none.
- With `--forward`, every report ends with a `Forwarded:` line, even if its counts are 0. A queue's
  rows that tie are in the order `memory hasn't answered`, `a store has no result yet`, `a result is
  being forwarded`. A deadlock or a fault adds the word to the second of those.

How a run ends:
- A run lasts until its last request is answered, even a load that nobody takes.
- Halting takes no cycle. A fault takes one, in which the other stream still runs.
- If both streams halt, and an address or a result has no partner, the run fails. Unread loads and
  replies are only counted, since fetching past the end of a list is normal.
- A stream that can never be woken doesn't stop the run while the other is still looping.
- `--max-cycles` only stops a run that would take longer. One that finishes or deadlocks after
  exactly that many cycles is reported as it would be with no limit. Without it, a program that loops
  forever runs until it's interrupted, or until the clock's range of 10^18 cycles is used up. Ctrl-C
  prints no report.

Files:
- `jump +2` goes to instruction 2, and not two instructions forward.
- A memory file or assembly has to be UTF-8 with no zero byte, even in its comments. A line ends with
  LF, CR LF or a lone CR, and a comment ends with it. A byte-order mark at the start is skipped.
- If `run` refuses a program that isn't empty and has no zero byte, its message goes on to say `if this
  is assembly, assemble it first`.
- `--out` may not name one of the command's inputs, even if standard output goes there. `run` also
  refuses it before the first cycle, with 3, if it ends in a slash, is a link into a missing folder, or
  may not be looked at. A loop of links, or a name that's too long, is a bad option. `assemble` prints
  no report, so its `--out` replaces a file even if standard output goes there.
