Fault after 12 cycles.
  fetch is waiting on the reply queue at instruction 1 (take_reply r1): it's empty
  compute divided by zero at instruction 1 (rem r2, r1, r1)

Fetch's lead   mean  most
  in operands   1.0     1
  in cycles    10.0    10

Fetch                                     cycles  share
  waiting on the reply queue: it's empty      11  91.7%
  working                                      1   8.3%

Compute                                                 cycles  share
  waiting on the operand queue: memory hasn't answered      10  83.3%
  working                                                    1   8.3%
  dividing by zero                                           1   8.3%

Queue      depth  peak  passed  left
  operand     32     1       1     0
  index       32     0       0     0
  address     32     0       0     0
  result      32     0       0     0
  reply       32     0       0     0

Memory: 1 word, 0 cache hits, 1 miss.
