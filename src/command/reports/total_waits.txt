Finished after 411 cycles.

Fetch's lead    mean  most
  in operands    1.0     1
  in cycles    199.0   199

Fetch      cycles  share
  halted      409  99.5%
  working       2   0.5%

Compute                                                 cycles  share
  working                                                  212  51.6%
  waiting on the operand queue: memory hasn't answered     199  48.4%

Queue      depth  peak  passed  left
  operand     32     1       1     0
  index       32     0       0     0
  address     32     1       1     0
  result      32     1       1     0
  reply       32     0       0     0

Memory: 2 words, 0 cache hits, 1 miss.
Forwarded: 1 load, 0 before the result was queued.
