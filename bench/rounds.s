; The program that bench/sessions.py debugs. Each round sieves, sorts, checksums and recurses, and
; prints a line. It runs for about a billion instructions.
main:     mov r14, 0            ; the round
          mov r1, 12345
          store r1, [seed]
round:    putn r14
          mov r2, primes_text
          call puts
          call sieve
          putn r1
          call shuffle
          call insertion
          call shuffle
          mov r1, numbers
          mov r2, numbers+1022
          call quick
          call verify
          call shuffle
          call bubble
          mov r2, sum_text
          call puts
          call fletcher
          putn r1
          putc ' '
          call crc
          putn r1
          putc ' '
          call hash
          putn r1
          mov r2, fib_text
          call puts
          mov r1, 24
recurse:  call fib
          putn r1
          putc ' '
          mov r1, 12
          mov r2, 0
          call hanoi
          putn r2
          putc '\n'
          add r14, 1
          mov r1, 400
          blt r14, r1, round
          halt

; Counts the primes below 30,000 in r1.
sieve:    mov r2, 0
          mov r3, 30000
          mov r4, 1
fill:     storeb r4, [r2+flags]
          add r2, 1
          blt r2, r3, fill
          mov r1, 0
          mov r2, 2
candidate: loadb r5, [r2+flags]
          beq r5, r0, composite
          add r1, 1
          mov r6, r2
          add r6, r2
          bge r6, r3, composite
strike:   storeb r0, [r6+flags]
          add r6, r2
          blt r6, r3, strike
composite: add r2, 1
          blt r2, r3, candidate
          ret

; Returns the next random number in r1.
random:   load r1, [seed]
          mul r1, 25173
          add r1, 13849
          store r1, [seed]
          mov r2, r1
          shr r2, 7
          xor r1, r2
          ret

shuffle:  mov r3, numbers
          mov r4, numbers+1024
draw:     call random
          store r1, [r3]
          add r3, 2
          bne r3, r4, draw
          ret

insertion: mov r1, 2
          mov r7, 1024
pick:     load r3, [r1+numbers]
          mov r2, r1
shift:    beq r2, r0, place
          load r4, [r2+numbers-2]
          bge r3, r4, place
          store r4, [r2+numbers]
          sub r2, 2
          jmp shift
place:    store r3, [r2+numbers]
          add r1, 2
          blt r1, r7, pick
          ret

; Sorts the first 128 numbers, as signed.
bubble:   mov r1, 127
pass:     mov r2, 0
compare:  mov r3, r2
          shl r3, 1
          add r3, numbers
          load r4, [r3]
          load r5, [r3+2]
          bges r5, r4, ordered
          store r5, [r3]
          store r4, [r3+2]
ordered:  add r2, 1
          blt r2, r1, compare
          sub r1, 1
          bne r1, r0, pass
          ret

; Sorts the words from r1 to r2.
quick:    bge r1, r2, sorted
          load r3, [r2]
          mov r4, r1
          mov r5, r1
partition: load r6, [r5]
          bge r6, r3, larger
          load r7, [r4]
          store r6, [r4]
          store r7, [r5]
          add r4, 2
larger:   add r5, 2
          blt r5, r2, partition
          load r7, [r4]
          store r3, [r4]
          store r7, [r2]
          push r2
          push r4
          mov r2, r4-2
          call quick
          pop r1
          pop r2
          add r1, 2
          call quick
sorted:   ret

verify:   mov r1, numbers
          mov r2, numbers+1022
pair:     load r3, [r1]
          load r4, [r1+2]
          blt r4, r3, unsorted
          add r1, 2
          bne r1, r2, pair
          ret
unsorted: trap
          ret

fletcher: mov r1, 0
          mov r2, 0
          mov r3, flags
          mov r4, flags+8192
sum:      loadb r5, [r3]
          add r1, r5
          mod r1, 255
          add r2, r1
          mod r2, 255
          add r3, 1
          bne r3, r4, sum
          shl r2, 8
          or r1, r2
          ret

crc:      mov r1, 0xffff
          mov r3, 0
          mov r7, 1024
crc_byte: loadb r4, [r3+numbers]
          xor r1, r4
          mov r5, 8
crc_bit:  mov r6, r1
          and r6, 1
          shr r1, 1
          beq r6, r0, crc_even
          xor r1, 0xa001
crc_even: sub r5, 1
          bne r5, r0, crc_bit
          add r3, 1
          blt r3, r7, crc_byte
          ret

hash:     mov r1, r14
          mov r2, 0
          mov r3, flags
          mov r4, flags+30000
mix:      loadb r5, [r3]
          mov r6, r1
          shl r6, 5
          shr r1, 11
          or r1, r6
          xor r1, r5
          add r2, r1
          add r3, 1
          blt r3, r4, mix
          xor r1, r2
          ret

; Replaces r1 with its Fibonacci number.
fib:      mov r2, 2
          blt r1, r2, fib_done
          push r1
          sub r1, 1
first:    call fib
          pop r2
          push r1
          mov r1, r2-2
second:   call fib
          pop r2
          add r1, r2
fib_done: ret

; Adds the moves for r1 discs to r2.
hanoi:    bne r1, r0, move
          ret
move:     sub sp, 4
          store r1, [sp]
          store r3, [sp+2]
          sub r1, 1
          call hanoi
          add r2, 1
          load r1, [sp]
          sub r1, 1
          call hanoi
          load r3, [sp+2]
          add sp, 4
          ret

puts:     loadb r3, [r2]
          beq r3, r0, puts_done
          putc r3
          add r2, 1
          jmp puts
puts_done: ret

; Nothing calls this. It's where the breakpoints that are never reached go.
unused:
          load r1, [r2+2]
          add r3, r1
          beq r3, r0, unused
          load r1, [r2+4]
          add r3, r1
          beq r3, r0, unused
          load r1, [r2+6]
          add r3, r1
          beq r3, r0, unused
          load r1, [r2+8]
          add r3, r1
          beq r3, r0, unused
          load r1, [r2+10]
          add r3, r1
          beq r3, r0, unused
          load r1, [r2+12]
          add r3, r1
          beq r3, r0, unused
          load r1, [r2+14]
          add r3, r1
          beq r3, r0, unused
          load r1, [r2+16]
          add r3, r1
          beq r3, r0, unused
          load r1, [r2+18]
          add r3, r1
          beq r3, r0, unused
          load r1, [r2+20]
          add r3, r1
          beq r3, r0, unused
          load r1, [r2+22]
          add r3, r1
          beq r3, r0, unused
          load r1, [r2+24]
          add r3, r1
          beq r3, r0, unused
          ret

.data
primes_text: .text ": primes \0"
sum_text: .text ", sums \0"
fib_text: .text ", calls \0"
seed:     .word 0
numbers:  .zero 1024
flags:    .zero 30000
