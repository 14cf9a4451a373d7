; ordinary.asm, with the load of *pointer moved above the store and the test for null.

next:   ld8  r6, [r1]
        shl  r7, r4, 13
        xor  r4, r4, r7
        shr  r7, r4, 7
        xor  r4, r4, r7
        lde8 r8, [r6]           ; A null pointer leaves a mark, which nothing uses.
        shl  r7, r4, 17
        xor  r4, r4, r7
        st8  [r3], r4           ; This may overwrite what was loaded.
        beq  r6, r0, skip
        chk.clr r8, reload
        add  r5, r5, r8
skip:   add  r1, r1, 8
        bltu r1, r2, next
        halt

reload: ld8  r8, [r6]
        add  r5, r5, r8
        resume skip
