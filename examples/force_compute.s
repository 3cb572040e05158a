# Adds up forces along x. A spring joins an atom to each neighbor in its list, and pulls the two
# toward each other by the distance between them.

          take r1                # atoms left
atom:     beq r1, r0, done
          take r2                # neighbors left
          take r3                # x
          beq r2, r0, next

neighbor: take r4
          sub r4, r4, r3         # the pull
          take r5
          add r5, r5, r4
          put r5
          take r5
          sub r5, r5, r4
          put r5
          sub r2, r2, 1
          bne r2, r0, neighbor

next:     sub r1, r1, 1
          jump atom
done:     halt
