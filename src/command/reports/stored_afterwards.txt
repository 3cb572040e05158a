Finished after 25 cycles.

Fetch's lead   mean  most
  in operands   1.0     1
  in cycles    18.0    18

Fetch                                      cycles  share
  halted                                       18  72.0%
  working                                       5  20.0%
  waiting on the address queue: it's full       2   8.0%

Compute    cycles  share
  working      24  96.0%
  halted        1   4.0%

Queue      depth  peak  passed  left
  operand     32     1       1     0
  index       32     0       0     0
  address      2     2       4     0
  result      32     3       4     0
  reply       32     0       0     0

Memory: 2 words, 3 cache hits, 1 miss.
Forwarded: 1 load, 0 before the result was queued.
