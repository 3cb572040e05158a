Finished after 11 cycles.

Fetch's lead   mean  most
  in operands   1.0     1
  in cycles     9.0     9

Fetch      cycles  share
  halted        9  81.8%
  working       2  18.2%

Compute                                                      cycles  share
  waiting on the operand queue: a result is being forwarded       9  81.8%
  working                                                         2  18.2%

Queue      depth  peak  passed  left
  operand     32     1       1     0
  index       32     0       0     0
  address     32     1       1     0
  result      32     1       1     0
  reply       32     0       0     0

Memory: 1 word, 0 cache hits, 1 miss.
Forwarded: 1 load, 0 before the result was queued.
