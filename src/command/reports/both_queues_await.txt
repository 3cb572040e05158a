Finished after 13 cycles.

Fetch's lead   mean  most
  in operands   1.0     1
  in cycles     3.5     7

Fetch                                                      cycles  share
  working                                                       6  46.2%
  waiting on the index queue: a store has no result yet         3  23.1%
  waiting on the index queue: a result is being forwarded       3  23.1%
  halted                                                        1   7.7%

Compute                                                      cycles  share
  working                                                         7  53.8%
  waiting on the operand queue: a result is being forwarded       3  23.1%
  waiting on the operand queue: it's empty                        2  15.4%
  halted                                                          1   7.7%

Queue      depth  peak  passed  left
  operand     32     1       2     0
  index       32     1       1     0
  address     32     2       2     0
  result      32     2       2     0
  reply       32     0       0     0

Memory: 3 words, 1 cache hit, 1 miss.
Forwarded: 2 loads, 2 before the result was queued.
