Finished after 52 cycles.

Compute took no operands.

Fetch      cycles  share
  halted       49  94.2%
  working       3   5.8%

Compute    cycles  share
  halted       51  98.1%
  working       1   1.9%

Queue      depth  peak  passed  left
  operand     32     2       0     2
  index       32     0       0     0
  address     32     1       1     0
  result      32     1       1     0
  reply       32     0       0     0

Memory: 1 word, 0 cache hits, 1 miss.
Forwarded: 2 loads, 0 before the result was queued.
