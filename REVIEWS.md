# Reviews

## 2027-01-07, at 24122f8
One bug, which is about speed. I found no wrong stop, wrong hit count or panic.

### Bug: `next` and `finish` can run a recursive call 11 times slower than `continue`
Input, as rec.s. Each call fills memory in a loop that comes straight after the recursive call.

    main:   mov r1, 4000
            call f
            halt
    f:      mov r2, 4096
            beq r1, r0, out
            sub r1, 1
    site:   call f
    fill:   storeb r1, [r2]
            add r2, 1
            bne r2, r0, fill
            mov r2, 4096
    out:    ret

No breakpoint or watchpoint is set, and each row runs about 737 million instructions. The times are
the best of five, with a release build.

| Commands | Time |
|-|-|
| `pipdb run rec.s` | 0.16 s |
| `until site`, `continue` | 0.15 s |
| `until site`, `next` | 1.76 s |
| `until site`, `step`, `finish` | 1.67 s |

The last two should take about 0.15 s too. SPEC.md says that the debugger "adds no checks between
stops". NOTES.md says "Between stops my program runs as fast as it does with no debugger" (rule 6),
and that the calls which `next` steps over "run at full speed". `next` does stop in the right frame.
With a `mov r3, 0` between `site` and `fill`, it takes 0.14 s. Two other recursive programs, with
no such loop over memory, were 1.15 and 1.4 times slower.

### Known gaps, for the owner to decide
README.md or NOTES.md names each of these, and the first two were settled in earlier tickets.
- An image that's cut short in its data runs with no warning. With its last 5 bytes cut off, the
  image of examples/fib.s prints `fib(1055` for `fib(10) = 55`, and exits with 0.
- Ctrl-C at the prompt drops output that the terminal hasn't shown yet. A program printed 1 to 2000
  and halted. With Ctrl-C pressed before the terminal had read any of it, only 1 to 840 arrived.
- Killing the debugger with SIGTERM during `continue` leaves the terminal set to `noflsh`.
- Conditional watchpoints slow Ctrl-C as well as the program. With 1,000 of them on one word that a
  loop keeps changing, it took 2 s to stop. With 10 it took 5 ms.

### What I tried
- 6,000 random programs, each with a script of up to 50 commands, against a model that I wrote
  separately. They mixed all five ways to resume with conditions, hit numbers, overlapping
  watchpoints, the program's own traps, faults and `restart`. Stops, hits, output and memory agreed.
- The limits: 16,383 instructions with a breakpoint on each, 65,535 open calls, a call as the last
  instruction, counts of 2^63 - 1, 100,000 nested brackets, 20,000 overlapping watchpoints, and a
  million `until`s.
- Odd text: `;` and spaces in quotes, a byte order mark, CR LF, bytes that aren't UTF-8, and labels
  named `hit`, `if`, `s`, `byte` and `halt`.
- Files: saving over the source or another image through links, saving to a folder or a pipe, images
  cut short, full or closed output, and piping the debugger into itself.
- On a terminal: repeated Ctrl-C during `until`, typing ahead, Ctrl-D and hanging up.
- Speed: `until` in and after hot loops, beside a watched store that's never reached, and in the
  largest program. It kept up with a run that has no debugger.
