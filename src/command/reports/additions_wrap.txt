Finished after 25 cycles.

Compute took no operands.

Fetch                                      cycles  share
  halted                                       10  40.0%
  waiting on the address queue: it's full       8  32.0%
  working                                       7  28.0%

Compute                                   cycles  share
  waiting on the result queue: it's full      10  40.0%
  halted                                       9  36.0%
  working                                      6  24.0%

Queue      depth  peak  passed  left
  operand      2     0       0     0
  index        2     0       0     0
  address      2     2       5     0
  result       2     2       5     0
  reply        2     0       0     0

Memory: 3 words, 2 cache hits, 3 misses.
