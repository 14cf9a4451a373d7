; for each pointer from r1 up to r2:
;   *r3 = the next random number
;   if pointer isn't null: r5 += *pointer

next:   ld8  r6, [r1]
        shl  r7, r4, 13
        xor  r4, r4, r7
        shr  r7, r4, 7
        xor  r4, r4, r7
        shl  r7, r4, 17
        xor  r4, r4, r7
        st8  [r3], r4
        beq  r6, r0, skip
        ld8  r8, [r6]
        add  r5, r5, r8         ; This stalls for the whole of the load's delay.
skip:   add  r1, r1, 8
        bltu r1, r2, next
        halt
