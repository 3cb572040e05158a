Unpaired store after 10 cycles: both streams halted with no result for 1 address.

Compute took no operands.

Fetch      cycles  share
  halted        8  80.0%
  working       2  20.0%

Compute    cycles  share
  halted        9  90.0%
  working       1  10.0%

Queue      depth  peak  passed  left
  operand     32     0       0     0
  index       32     0       0     0
  address     32     2       1     1
  result      32     1       1     0
  reply       32     0       0     0

Memory: 1 word, 0 cache hits, 1 miss.
