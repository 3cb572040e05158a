Unpaired store after 2 cycles: both streams halted with no result for 1 address.

Compute took no operands.

Fetch      cycles   share
  working       2  100.0%

Compute   cycles   share
  halted       2  100.0%

Queue      depth  peak  passed  left
  operand     32     1       0     1
  index       32     0       0     0
  address     32     1       0     1
  result      32     0       0     0
  reply       32     0       0     0

Memory: 1 word, 0 cache hits, 0 misses.
Forwarded: 1 load, 1 before the result was queued.
