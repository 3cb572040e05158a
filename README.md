# sfc: a split fetch and compute machine

A materials simulation visits each atom's neighbors, and those are scattered through memory. So an
ordinary processor spends much of its time waiting for their positions. But the addresses come from
the neighbor lists, and don't depend on the arithmetic, so they could be asked for long beforehand.

`sfc` emulates an invented machine that does that. It runs two programs, which are joined only by
bounded queues. The *fetch* stream works out addresses and runs ahead, and the *compute* stream does
integer arithmetic on what it's sent. The report shows how far ahead fetch got, and what forced each
stream to wait. You can use it to find how deep the queues have to be to hide memory's latency.

## A first run

Fetch's `load` asks memory for a word, which goes into the *operand* queue, and compute's `take` gets
the oldest word from there. Fetch's `store` puts an address in the *address* queue, and compute's
`put` puts a value in the *result* queue. Memory pairs those in order, and writes each value to its
address. A stream waits if the queue that it needs is full or empty, or if its word hasn't arrived.

From this folder, these commands build `sfc`, and run two programs that add words 0 and 1 into word 2:

    stet release -o out/sfc
    printf '%s\n' 'load 0' 'load 1' 'store 2' > /tmp/fetch.s
    printf '%s\n' 'take r1' 'take r2' 'add r1, r1, r2' 'put r1' > /tmp/compute.s
    echo 20 22 0 > /tmp/memory.txt
    out/sfc assemble fetch /tmp/fetch.s --out /tmp/fetch.bin
    out/sfc assemble compute /tmp/compute.s --out /tmp/compute.bin
    out/sfc run /tmp/fetch.bin /tmp/compute.bin --memory /tmp/memory.txt --out /tmp/after.txt

The report begins `Finished after 207 cycles.`, and /tmp/after.txt holds 20, 22 and 42. Fetch is done
after three cycles, long before memory answers its first load.

## Running a simulation

This example adds up distances over the scattered neighbor lists of 8,000 atoms:

    python3 examples/crystal.py 20 > /tmp/crystal.txt
    out/sfc assemble fetch examples/fetch.s --out /tmp/fetch.bin
    out/sfc assemble compute examples/compute.s --out /tmp/compute.bin
    out/sfc run /tmp/fetch.bin /tmp/compute.bin --memory /tmp/crystal.txt --out /tmp/after.txt

It prints:

    Finished after 1,052,700 cycles.

    Fetch's lead    mean  most
      in operands   32.0    32
      in cycles    197.6   238

    Fetch                                                  cycles  share
      waiting on the operand queue: it's full             537,698  51.1%
      working                                             514,456  48.9%
      waiting on the index queue: memory hasn't answered      349   0.0%
      halted                                                  197   0.0%

    Compute                                                  cycles  share
      working                                               718,402  68.2%
      waiting on the operand queue: memory hasn't answered  333,892  31.7%
      waiting on the operand queue: it's empty                  406   0.0%

    Queue      depth  peak   passed  left
      operand     32    32  168,801     0
      index       32    16   53,602    16
      address     32     5    8,000     0
      result      32     2    8,000     0
      reply       32     0        0     0

    Memory: 85,624 words, 170,805 cache hits, 51,613 misses.

Add `--operand-depth 1` to see the cost of not running ahead (9,729,854 cycles), or
`--operand-depth 128` to hide nearly all of it (719,012). `out/sfc run --help` lists the options.

The lead is measured each time compute takes an operand: how many were queued, and how long ago
fetch asked for that one. A queue's `left` is what was still in it at the end.

## The machine

The machine has five queues.

| Queue | From | To | Holds |
|-|-|-|-|
| operand | fetch, through memory | compute | loaded words, and values that fetch sends |
| index | fetch, through memory | fetch | words that fetch needs itself, such as a neighbor list |
| address | fetch | memory | where to store |
| result | compute | memory | what to store |
| reply | compute | fetch | decisions that fetch has to wait for |

Each stream has sixteen 64-bit registers, which start at 0. `r0` can't be written. An instruction is
eight bytes: the opcode, the registers D, A and B, and a signed little-endian 32-bit N. Unused fields
are 0. X is B + N, written `r1`, `5` or `r1+5`. A TARGET is a label or an instruction's number, from
0, and goes in N. Running past the last instruction halts. `assemble` and `run` both refuse an empty
program, so a stream with nothing to do is written `halt`.

| Opcode | Assembly | Stream | Effect |
|-|-|-|-|
| 00 | `halt` | both | |
| 01 | `set D, X` | both | D = X |
| 02 to 06 | `add` `sub` `mul` `div` `rem` `D, A, X` | both | D = A op X. It wraps, and divides toward 0 |
| 07 to 09 | `and` `or` `xor` `D, A, X` | both | D = A op X |
| 0a, 0b | `shl` `shr` `D, A, X` | both | Shifts by X's low six bits. `shr` keeps the sign |
| 10 | `jump TARGET` | both | |
| 11 to 14 | `beq` `bne` `blt` `bge` `A, B, TARGET` | both | Jumps if A is =, ≠, < or ≥ B, as signed numbers |
| 20 | `load X` | fetch | Queues word X as an operand |
| 21 | `send X` | fetch | Queues X itself as an operand |
| 22 | `store X` | fetch | Queues X as a store's address |
| 23 | `load_index X` | fetch | Queues word X as an index |
| 24 | `take_index D` | fetch | D = the oldest index |
| 25 | `take_reply D` | fetch | D = the oldest reply |
| 26 | `store_add X` | fetch | Queues X as the address of a store that adds its result to the word |
| 30 | `take D` | compute | D = the oldest operand |
| 31 | `put X` | compute | Queues X as a store's result |
| 32 | `reply X` | compute | Queues X as a reply |

In each cycle the stores that are due finish, then fetch tries one instruction, and then compute
does. An instruction waits if its queue is full or empty, or if its value hasn't arrived. Dividing by
zero or using a word outside memory is a fault.

A load takes its place in its queue at once, and arrives after memory's latency. That's `--hit` cycles
if the word's line is in a direct-mapped cache, and `--miss` if not. A hit on a line that's on its way
waits for it.

The nth address is paired with the nth result, and the write starts when both are queued. A store is
*unfinished* from when its address is queued until its write has had memory's full latency. For all
that time its address and its result keep their places, and a load of that address waits.

If both streams are blocked with no memory request outstanding, the run stops:

    Deadlock after 0 cycles, with no memory request outstanding.
      fetch is waiting on the reply queue at instruction 0 (take_reply r1): it's empty
      compute is waiting on the operand queue at instruction 0 (take r2): it's empty

## Forwarding

A force loop updates atoms in place, so its loads keep meeting unfinished stores. With `--forward`, a
store passes its value straight to the loads behind it. This example uses the same crystal:

    out/sfc assemble fetch examples/force_fetch.s --out /tmp/fetch.bin
    out/sfc assemble compute examples/force_compute.s --out /tmp/compute.bin
    out/sfc run /tmp/fetch.bin /tmp/compute.bin --memory /tmp/crystal.txt
    out/sfc run /tmp/fetch.bin /tmp/compute.bin --memory /tmp/crystal.txt --forward 2

In the first run, fetch spends 87.5% of its time behind a store, and deeper queues don't help. In the
second, those loads take their places and fetch goes on. Both leave the same memory.

| Options | Cycles | Mean lead, in operands |
|-|-:|-:|
| none | 4,640,498 | 2.9 |
| `--depth 128` | 4,640,498 | 2.9 |
| `--forward 2` | 989,532 | 30.5 |
| `--forward 2 --depth 128` | 674,061 | 46.1 |

With `--forward`, the report has one more line:

    Forwarded: 37,631 loads, 37,627 before the result was queued.

With `--forward N`, from 1 to 1,000,000, a load of a word that has an unfinished store only waits for
room in its queue. It gets what the latest store to that word before it leaves there, which after a
`store_add` is the new total, whatever is stored afterwards. It's neither a hit nor a miss. The value
arrives N cycles after the load ran or that store's result was queued, whichever is later. Until
then, a take of it waits because `a store has no result yet`, or because `a result is being
forwarded`. Only the second counts as an outstanding request.

## Adding in memory

With `store_add`, memory does the adding, and the same force loop never loads a total:

    out/sfc assemble fetch examples/force_add_fetch.s --out /tmp/fetch.bin
    out/sfc assemble compute examples/force_add_compute.s --out /tmp/compute.bin
    out/sfc run /tmp/fetch.bin /tmp/compute.bin --memory /tmp/crystal.txt

It leaves the same memory in 822,546 cycles, or 674,042 with `--depth 128`.

When a `store_add` finishes, its word becomes what it held just then plus the result, wrapping as
`add` does. In every other way it's a store, with one cache request and the same latency, and the two
kinds may be mixed on one word.

A total can't arrive before memory has done the adding. So if that store is a `store_add` that
finishes later than the value would have arrived, the value arrives in the cycle when it finishes. A
take's whole wait after the result is queued is then because `memory hasn't answered`.

## Files and exit codes

A memory file is signed 64-bit decimal words, with spaces or line breaks between them, and `#` for
comments. Memory is exactly those words, addressed from 0, and may be empty.

No input marks its own end, so one that was cut short can't always be told from a whole one. An empty
program is refused, and so is one that ends inside an instruction. But a program that's cut between
two instructions may still run, assembly that's cut may still assemble, and a memory file of `12345`
that's cut to `123` is read as 123. If you pipe an input in, check that what made it succeeded.

`--out` saves the words one to a line, and only if the run finishes. If it's `/dev/stdout`, or any
other name for the file that standard output goes to, the words are printed after the report. So
`--out log.txt >> log.txt` adds both to the log.

If `--out` is a folder, or its folder is missing or isn't a folder, `run` says so before the first
cycle, prints no report and exits with 3. A bad option or input comes first, with 2. Other failures to
save, such as a full disk or a read-only folder, may only be found at the end, after the report.

| Exit code | Meaning |
|-|-|
| 0 | Both streams halted, and every store finished |
| 1 | A deadlock, a fault, an unpaired store or `--max-cycles`. The report says which |
| 2 | A bad option or input file |
| 3 | `--out` can't be used, or output couldn't be written |
| 141 | The report was piped to a program that had already quit. Memory isn't saved |

## What's proved

These hold for all programs, memories, depths and timings, with or without forwarding. They're about
the machine, once it has been given its programs and words. A store here is a `store` or a
`store_add`.

Values:

- Every instruction does what src/untimed.stet and src/traffic.stet say. Those are a short description
  of the instructions with no clock or cache, which the proofs take on trust.
- A `load` or `load_index` gets what the latest earlier store to its address leaves there, or the
  word's first value if there was none. That holds even if it's forwarded, and however late it's taken.
- The nth result is written to the nth address, in order, and no other word changes. For a
  `store_add`, it's added to what the word holds as the store finishes, and wraps. A run that finishes
  leaves no address or result behind, and each word has what its latest store left there.
- No addition is lost or made twice. After a finished run, a word that only `store_add` wrote holds
  its first value plus every result that was paired with it, wrapped.
- A queue gives its values back in order, keeps the depth that it was given, and never holds more
  than that. Running the machine allocates nothing.

Timing:

- Without forwarding, a load never runs while a store to its address is unfinished. With it, a load
  only waits for room in its queue, and its value is on its way once that store's result is queued.
- No load's value arrives before the `store_add` whose total it gets has finished.
- A store takes at least `--hit` cycles, from when both its address and its result are queued.
- Timing never changes what a finished run computes. Two finished runs of the same programs and
  memory have the same words and registers, whatever their latencies, caches, forwarding and depths.
  If one run finishes, no other meets a fault or an unpaired store. With shallower queues, or without
  forwarding, it may deadlock.
- If one run finishes, another with forwarding and the same depths never deadlocks, and never runs
  more instructions. So it finishes too, unless the cycle limit stops it first.
- Each stream's counted cycles add up to the length of the run.

How a run ends:

- If a cycle starts with both streams blocked, or one blocked and the other halted, and no memory
  request is outstanding, the machine stops there. It calls nothing else a deadlock. What the command
  prints names the queue that blocks each stream, or says that the stream has halted. A value that's
  being forwarded counts as outstanding, and a load whose store has no result yet doesn't.
- The machine stops in the first cycle in which a stream divides by zero or uses a word outside
  memory. It calls nothing else a fault, and a stream that it blames is at such an instruction.
- A run ends with an unpaired store only if both streams have halted, no request is outstanding, and
  addresses or results are left with no partners.
- A run never passes its cycle limit. The limit only stops a run that has reached it, has something
  left to do, and isn't deadlocked.
- `run` exits with 0, or saves memory, only if the run finished. With `--out`, it exits with 0 only
  after handing that run's words to the code that saves them.
- A run that's refused or doesn't finish writes no file, apart from what it prints. No cycle runs until
  `--out` has passed its check.

`assemble` never makes an empty program, and the machine is never given one.

The program's own code can't index out of range or overflow, except in a count of more than 2^56
events. That doesn't rule out every crash. Five small assumptions, three in the report and two in
reading text, are checked as it runs, and it would stop if one were false.

## What's only tested

- The exact timing is compared with a plain cycle-by-cycle model, on generated programs. That
  covers how long each load, forwarded value and store of either kind takes, the cache's hits and
  misses, the skipping of cycles in which both streams wait, the reason that each cycle is counted
  under, the lead and the counts of forwarded loads.
- With the same depths, latencies neither cause nor cure a deadlock, on generated programs. Those that
  finish are run again with forwarding, and have to finish within a limit. Generated jobs must also
  leave the same memory as one ordinary processor would.
- The rest of the printed report has tests of its own. That includes the instruction, the reason and
  the word that follow a queue's name in a deadlock, and all that's printed for any other ending.
- The assembler, reading files, and passing the files and options to the machine are only tested. So
  are the message and the exit code that refuse an empty program or any other bad input.
- Tests check which paths `--out` accepts, that the file then holds the run's words, and that a failed
  save is reported. They try real folders and links, and standard output's file under several names.
- The examples are checked against a direct calculation on 125,000 atoms.
- Millions of forwarded loads and additions go through the deepest queues, kept full, within a time limit.

## Changing it

`stet prove --thorough` checks the proofs, and `stet test --thorough --scripts` runs the tests.
NOTES.md has the rules that a change has to keep.

Start reading at src/machine.stet, which has the clock. It calls src/core.stet to run an instruction,
and that calls src/queues.stet for everything between the streams. The tests of the whole command are
in src/command/, and the scripts in test/ try the built program. The spec functions, src/untimed.stet,
src/traffic.stet and src/model.tests check the rest, so they mustn't be merged with it.

The run loop's speed is sensitive to how its code is laid out, and no test measures that. After a
change there, compare the old and new builds with `stet profile`. Try the examples on a million atoms
(`crystal.py 100`), and tight loops of stores, of forwarded loads, and of `load_index` with
`take_index`.
