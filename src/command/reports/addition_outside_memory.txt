Fault after 2 cycles.
  fetch used word 2, which is outside memory, at instruction 1 (store_add r1+1)
  compute has halted

Compute took no operands.

Fetch                          cycles  share
  working                           1  50.0%
  using a word outside memory       1  50.0%

Compute    cycles  share
  working       1  50.0%
  halted        1  50.0%

Queue      depth  peak  passed  left
  operand     32     0       0     0
  index       32     0       0     0
  address     32     0       0     0
  result      32     1       0     1
  reply       32     0       0     0

Memory: 2 words, 0 cache hits, 0 misses.
