Deadlock after 1 cycle, with no memory request outstanding.
  fetch is waiting on the address queue at instruction 1 (store_add 1): it's full
  compute is waiting on the operand queue at instruction 0 (take r1): it's empty

Compute took no operands.

Fetch      cycles   share
  working       1  100.0%

Compute                                     cycles   share
  waiting on the operand queue: it's empty       1  100.0%

Queue      depth  peak  passed  left
  operand     32     0       0     0
  index       32     0       0     0
  address      1     1       0     1
  result      32     0       0     0
  reply       32     0       0     0

Memory: 2 words, 0 cache hits, 0 misses.
