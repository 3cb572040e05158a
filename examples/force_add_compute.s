# The same forces as force_compute.s, but it only gives each pull, for memory to add.

          take r1                # atoms left
atom:     beq r1, r0, done
          take r2                # neighbors left
          take r3                # x
          beq r2, r0, next

neighbor: take r4
          sub r4, r4, r3         # the pull
          put r4
          sub r4, r0, r4
          put r4
          sub r2, r2, 1
          bne r2, r0, neighbor

next:     sub r1, r1, 1
          jump atom
done:     halt
