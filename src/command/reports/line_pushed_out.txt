Finished after 47 cycles.

Fetch's lead   mean  most
  in operands   1.0     1
  in cycles     7.3    10

Fetch                                                                 cycles  share
  halted                                                                  21  44.7%
  waiting on the operand queue: it's full                                 12  25.5%
  waiting on the address queue: a load is behind an unfinished store       9  19.1%
  working                                                                  5  10.6%

Compute                                                 cycles  share
  waiting on the operand queue: memory hasn't answered      22  46.8%
  waiting on the operand queue: it's empty                   9  19.1%
  halted                                                     9  19.1%
  working                                                    7  14.9%

Queue      depth  peak  passed  left
  operand      1     1       3     0
  index       32     0       0     0
  address     32     1       2     0
  result      32     1       2     0
  reply       32     0       0     0

Memory: 3 words, 1 cache hit, 4 misses.
