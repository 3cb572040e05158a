Finished after 32 cycles.

Fetch's lead   mean  most
  in operands   1.0     1
  in cycles    10.0    10

Fetch                                                    cycles  share
  waiting on the index queue: a store has no result yet       9  28.1%
  halted                                                      9  28.1%
  waiting on the index queue: memory hasn't answered          8  25.0%
  working                                                     6  18.8%

Compute                                                 cycles  share
  halted                                                    18  56.3%
  waiting on the operand queue: memory hasn't answered      10  31.3%
  working                                                    4  12.5%

Queue      depth  peak  passed  left
  operand     32     1       1     0
  index       32     1       1     0
  address     32     2       3     0
  result      32     3       3     0
  reply       32     0       0     0

Memory: 3 words, 1 cache hit, 3 misses.
Forwarded: 1 load, 1 before the result was queued.
