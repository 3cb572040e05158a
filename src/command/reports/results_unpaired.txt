Unpaired store after 10 cycles: both streams halted with no address for 2 results.

Compute took no operands.

Fetch      cycles  share
  halted        9  90.0%
  working       1  10.0%

Compute    cycles  share
  halted        7  70.0%
  working       3  30.0%

Queue      depth  peak  passed  left
  operand     32     0       0     0
  index       32     0       0     0
  address     32     1       1     0
  result      32     3       1     2
  reply       32     0       0     0

Memory: 1 word, 0 cache hits, 1 miss.
