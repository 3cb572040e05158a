Finished after 0 cycles.

Compute took no operands.

Fetch  cycles  share

Compute  cycles  share

Queue      depth  peak  passed  left
  operand     32     0       0     0
  index       32     0       0     0
  address     32     0       0     0
  result      32     0       0     0
  reply       32     0       0     0

Memory: 5 words, 0 cache hits, 0 misses.
