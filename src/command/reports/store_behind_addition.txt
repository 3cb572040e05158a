Finished after 10 cycles.

Fetch's lead   mean  most
  in operands   1.0     1
  in cycles     2.0     2

Fetch      cycles  share
  halted        6  60.0%
  working       4  40.0%

Compute                                                      cycles  share
  working                                                         4  40.0%
  halted                                                          4  40.0%
  waiting on the operand queue: a result is being forwarded       2  20.0%

Queue      depth  peak  passed  left
  operand     32     1       1     0
  index       32     0       0     0
  address     32     3       3     0
  result      32     3       3     0
  reply       32     0       0     0

Memory: 2 words, 2 cache hits, 1 miss.
Forwarded: 1 load, 0 before the result was queued.
