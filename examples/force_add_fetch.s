# The same walk as force_fetch.s, but memory does the adding, so no force is ever loaded. The index
# queue has to hold 16.

          load_index 0
          load_index 1
          take_index r1          # atoms left
          take_index r2          # the next word of the lists to ask for
          send r1
          set r3, 8              # this atom's address
          set r4, r2+16
prime:    load_index r2
          add r2, r2, 1
          blt r2, r4, prime

atom:     beq r1, r0, done
          take_index r5          # neighbors left
          load_index r2
          add r2, r2, 1
          send r5
          load r3
          beq r5, r0, next

neighbor: take_index r6
          load_index r2
          add r2, r2, 1
          shl r6, r6, 2
          load r6+8
          store_add r3+3         # the force on this atom
          store_add r6+11        # the force on its neighbor
          sub r5, r5, 1
          bne r5, r0, neighbor

next:     add r3, r3, 4
          sub r1, r1, 1
          jump atom
done:     halt
