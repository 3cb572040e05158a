Finished after 21 cycles.

Fetch's lead   mean  most
  in operands   1.0     1
  in cycles    10.0    10

Fetch                                     cycles  share
  waiting on the reply queue: it's empty      11  52.4%
  working                                      6  28.6%
  halted                                       4  19.0%

Compute                                                 cycles  share
  working                                                   10  47.6%
  waiting on the operand queue: memory hasn't answered      10  47.6%
  halted                                                     1   4.8%

Queue      depth  peak  passed  left
  operand     32     1       1     0
  index       32     0       0     0
  address     32     3       4     0
  result      32     1       4     0
  reply       32     1       1     0

Memory: 5 words, 4 cache hits, 1 miss.
