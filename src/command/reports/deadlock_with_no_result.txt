Deadlock after 7 cycles, with no memory request outstanding.
  fetch is waiting on the reply queue at instruction 3 (take_reply r1): it's empty
  compute is waiting on the operand queue at instruction 1 (take r1): a store has no result yet (word 1)

Fetch's lead   mean  most
  in operands   2.0     2
  in cycles     6.0     6

Fetch                                     cycles  share
  waiting on the reply queue: it's empty       4  57.1%
  working                                      3  42.9%

Compute                                                 cycles  share
  waiting on the operand queue: memory hasn't answered       6  85.7%
  working                                                    1  14.3%

Queue      depth  peak  passed  left
  operand     32     2       1     1
  index       32     0       0     0
  address     32     1       0     1
  result      32     0       0     0
  reply       32     0       0     0

Memory: 2 words, 0 cache hits, 1 miss.
Forwarded: 1 load, 1 before the result was queued.
