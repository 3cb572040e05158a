Finished after 11 cycles.

Compute took no operands.

Fetch      cycles  share
  halted        7  63.6%
  working       4  36.4%

Compute    cycles  share
  halted        8  72.7%
  working       3  27.3%

Queue      depth  peak  passed  left
  operand     32     0       0     0
  index       32     0       0     0
  address     32     3       3     0
  result      32     3       3     0
  reply       32     0       0     0

Memory: 2 words, 2 cache hits, 1 miss.
