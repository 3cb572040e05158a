Finished after 21 cycles.

Fetch's lead   mean  most
  in operands   2.0     3
  in cycles    12.0    14

Fetch      cycles  share
  halted       15  71.4%
  working       6  28.6%

Compute                                                      cycles  share
  waiting on the operand queue: memory hasn't answered           10  47.6%
  working                                                         6  28.6%
  waiting on the operand queue: a result is being forwarded       4  19.0%
  halted                                                          1   4.8%

Queue      depth  peak  passed  left
  operand     32     3       3     0
  index       32     0       0     0
  address     32     3       3     0
  result      32     1       3     0
  reply       32     0       0     0

Memory: 2 words, 3 cache hits, 1 miss.
Forwarded: 2 loads, 2 before the result was queued.
