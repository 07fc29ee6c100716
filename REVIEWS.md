# Reviews

## 2027-01-07, at 24122f8
One bug, which is about speed. I found no wrong stop, wrong hit count or panic.

### Bug: `next` and `finish` can run a recursive call 11 times slower than `continue`
Input, as rec.s. Each call fills memory in a loop that comes straight after the recursive call.

    main:   mov r1, 4000
            call f
            halt
    f:      mov r2, 4096
            beq r1, r0, out
            sub r1, 1
    site:   call f
    fill:   storeb r1, [r2]
            add r2, 1
            bne r2, r0, fill
            mov r2, 4096
    out:    ret

No breakpoint or watchpoint is set, and each row runs about 737 million instructions. The times are
the best of five, with a release build.

| Commands | Time |
|-|-|
| `pipdb run rec.s` | 0.16 s |
| `until site`, `continue` | 0.15 s |
| `until site`, `next` | 1.76 s |
| `until site`, `step`, `finish` | 1.67 s |

The last two should take about 0.15 s too. SPEC.md says that the debugger "adds no checks between
stops". NOTES.md says "Between stops my program runs as fast as it does with no debugger" (rule 6),
and that the calls which `next` steps over "run at full speed". `next` does stop in the right frame.
With a `mov r3, 0` between `site` and `fill`, it takes 0.14 s. Two other recursive programs, with
no such loop over memory, were 1.15 and 1.4 times slower.

### Known gaps, for the owner to decide
README.md or NOTES.md names each of these, and the first two were settled in earlier tickets.
- An image that's cut short in its data runs with no warning. With its last 5 bytes cut off, the
  image of examples/fib.s prints `fib(1055` for `fib(10) = 55`, and exits with 0.
- Ctrl-C at the prompt drops output that the terminal hasn't shown yet. A program printed 1 to 2000
  and halted. With Ctrl-C pressed before the terminal had read any of it, only 1 to 840 arrived.
- Killing the debugger with SIGTERM during `continue` leaves the terminal set to `noflsh`.
- Conditional watchpoints slow Ctrl-C as well as the program. With 1,000 of them on one word that a
  loop keeps changing, it took 2 s to stop. With 10 it took 5 ms.

### What I tried
- 6,000 random programs, each with a script of up to 50 commands, against a model that I wrote
  separately. They mixed all five ways to resume with conditions, hit numbers, overlapping
  watchpoints, the program's own traps, faults and `restart`. Stops, hits, output and memory agreed.
- The limits: 16,383 instructions with a breakpoint on each, 65,535 open calls, a call as the last
  instruction, counts of 2^63 - 1, 100,000 nested brackets, 20,000 overlapping watchpoints, and a
  million `until`s.
- Odd text: `;` and spaces in quotes, a byte order mark, CR LF, bytes that aren't UTF-8, and labels
  named `hit`, `if`, `s`, `byte` and `halt`.
- Files: saving over the source or another image through links, saving to a folder or a pipe, images
  cut short, full or closed output, and piping the debugger into itself.
- On a terminal: repeated Ctrl-C during `until`, typing ahead, Ctrl-D and hanging up.
- Speed: `until` in and after hot loops, beside a watched store that's never reached, and in the
  largest program. It kept up with a run that has no debugger.

## 2027-01-07, at f0886af
A second look at the same code, in the places that the review above didn't try. Two bugs: one loses
output, and the other is a small one about speed. The bug above isn't fixed yet.

### Bug 1: after Ctrl-Z and `fg`, Ctrl-C loses the program's output
Input, as count.s. It prints the numbers from 1 on.

    main:   add r1, 1
            putn r1
            putc 10
            jmp main

In bash, on a terminal that's slower than the program, type `pipdb debug count.s` and `continue`.
While it runs, press Ctrl-Z, type `fg`, and then press Ctrl-C. My terminal was a pty that read up
to 4 KB each millisecond.

Every number should arrive. NOTES.md says "Everything that my program prints reaches me once, in
order, however it's stopped and resumed" (rule 7), and that while a command runs, "Ctrl-C throws
away no output, and nothing that's typed ahead".

Between 1,600 and 2,300 lines were lost with no warning, and the two ends were joined into a number
that the program never printed:

    23839
    226067
    26068

A `print 7` that I had typed ahead was lost too. It happened in 10 runs of 10 with bash 5.2, and in
none of 10 without the Ctrl-Z. The next `continue` was right again. Under dash, nothing was lost.

### Bug 2: `step N` is 7 times slower in a large program
Input, as small.s. For large.s, add 16,000 lines of `halt` at the end, which are never reached.

    main:   mov r2, 0xff00
    fill:   storeb r1, [r2]
            add r2, 1
            bne r2, r0, fill
            add r1, 1
            jmp main

Each script runs 500 million instructions, with no breakpoints. The times are the best of five,
with a release build. Loading large.s takes 4 ms.

| Script | small.s | large.s |
|-|-|-|
| `step 500000000` | 0.13 s | 0.11 s |
| `step 10000`, 50,000 times | 0.13 s | 0.93 s |

All four should take about 0.13 s. README.md says "No instruction is slower for being in a large
program", and rule 6 asks for full speed between stops. With only 2,000 lines added, `step 1000` was
4 times slower. A loop of arithmetic was 1.3 times slower in the large program. It costs about 16 µs
a command, so only a script would notice.

### For the owner to decide
- With `pipdb debug count.s | tee log` at a terminal, Ctrl-C ends `tee`. The debugger goes on taking
  commands with no prompt, replies or warning, so it looks hung until `quit`. `tee -i` works.
- With `pipdb debug count.s | head -5` at a terminal, `continue` ends with exit code 141, and leaves
  the terminal set to `noflsh`. NOTES.md only warns of that for a debugger that's killed.
- A lone CR doesn't end a line of source. So `putn 1 ; hi`, a CR and `putn 2` assemble with no
  warning, and the second instruction is part of the comment.

### What I tried
- 3,000 random sources against an assembler that I wrote separately, with every instruction and
  directive, sums of labels, odd spacing, escapes and Unicode. The images were the same. With a
  breakpoint on every instruction, `mem` showed those bytes, and `list` assembled back to them.
- 180,000 random expressions against README.md's table of operators. All agreed.
- 6,000 damaged sources and images, each with a script of garbled commands. Nothing panicked.
- Job control in bash: Ctrl-Z at the prompt and during a run, `bg`, `fg`, Ctrl-\, Ctrl-D partway
  through a line, and typing at a terminal with the output sent to a file or a pipe.
- Non-blocking pipes, a script that comes a byte at a time, closed input, a program read from a pipe,
  odd and long file names, and a label and a watchpoint at the very end of memory.
- Speed: `continue` after hundreds of short steps through a loop over memory, and 10,000 rounds of
  `watch` with `unwatch`, `restart` or `clear`. The slowest was `clear`, at 0.4 ms a round.
