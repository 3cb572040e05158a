# Gives each atom an energy: the sum of the squares of its distances from its neighbors.

          take r1                # atoms left
atom:     beq r1, r0, done
          take r2                # neighbors left
          take r3                # x
          take r4                # y
          take r5                # z
          set r6, 0              # energy
          beq r2, r0, next

neighbor: take r7
          sub r7, r7, r3
          mul r7, r7, r7
          add r6, r6, r7
          take r7
          sub r7, r7, r4
          mul r7, r7, r7
          add r6, r6, r7
          take r7
          sub r7, r7, r5
          mul r7, r7, r7
          add r6, r6, r7
          sub r2, r2, 1
          bne r2, r0, neighbor

next:     put r6
          sub r1, r1, 1
          jump atom
done:     halt
