Stopped by the limit, after 1,500 cycles.
  fetch is at instruction 0 (take_reply r1)
  compute is at instruction 0 (jump 0)

Compute took no operands.

Fetch                                     cycles   share
  waiting on the reply queue: it's empty   1,500  100.0%

Compute    cycles   share
  working   1,500  100.0%

Queue      depth  peak  passed  left
  operand     32     0       0     0
  index       32     0       0     0
  address     32     0       0     0
  result      32     0       0     0
  reply       32     0       0     0

Memory: 1 word, 0 cache hits, 0 misses.
