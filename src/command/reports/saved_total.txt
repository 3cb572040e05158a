Fault after 12 cycles.
  fetch used word 112, which is outside memory, at instruction 2 (load r1)
  compute has halted

Compute took no operands.

Fetch                                                 cycles  share
  waiting on the index queue: memory hasn't answered       9  75.0%
  working                                                  2  16.7%
  using a word outside memory                              1   8.3%

Compute   cycles   share
  halted      12  100.0%

Queue      depth  peak  passed  left
  operand     32     0       0     0
  index       32     1       1     0
  address     32     0       0     0
  result      32     0       0     0
  reply       32     0       0     0

Memory: 2 words, 0 cache hits, 1 miss.
