; Prints the tenth Fibonacci number, which it finds by recursion.
main:   mov r1, 10
        call fib
        mov r2, banner
        call puts
        putn r1
        putc '\n'
        halt

; Replaces r1 with its Fibonacci number.
fib:    mov r2, 2
        blt r1, r2, done
        push r1
        sub r1, 1
first:  call fib
        pop r2
        push r1
        mov r1, r2-2
second: call fib
        pop r2
        add r1, r2
done:   ret

; Prints the text at r2, up to a zero byte.
puts:   loadb r3, [r2]
        beq r3, r0, end
        putc r3
        add r2, 1
        jmp puts
end:    ret

.data
banner: .text "fib(10) = \0"
