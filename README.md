# pipdb

A terminal debugger for the Pip-16, a small invented computer. It sets a breakpoint by swapping an
instruction's first byte for a trap, so a program runs at full speed between stops. To resume, it
runs the displaced instruction and plants the trap again. A watchpoint stops it when memory changes.

Build it with `stet release -o out/pipdb`, and then:

    out/pipdb debug examples/fib.s                 # debug a program, from its source or its image
    out/pipdb run examples/fib.s                   # run it with no debugger
    out/pipdb assemble examples/fib.s -o fib.pip   # save it as an image, which has no labels

```
(pipdb) break first if r1 == 7
Set the breakpoint at 0x002c <first> if r1 == 7.
(pipdb) continue
Breakpoint, hit 1.
=>* 0x002c <first>  31 00 1c 00  call fib
(pipdb) calls
at 0x002c <first>
called from 0x002c <first>
called from 0x002c <first>
called from 0x0004 <main+4>
(pipdb) next
=>  0x0030 <first+4>  25 20 00 00  pop r2
(pipdb) print r1
13 (0x000d)
(pipdb) clear
Removed 1 breakpoint.
(pipdb) continue
fib(10) = 55
Halted after 1,382 instructions.
=>  0x0018 <main+24>  01 00 00 00  halt
```

## Commands
| Command | Short | What it does |
|-|-|-|
| `break ADDR [hit N] [if COND]` | `b` | Sets a breakpoint. A hit is an arrival at ADDR while COND holds, and the program stops at the Nth hit and each later one |
| `watch ADDR [N] [hit K] [if COND]` | `w` | Watches N bytes of data, or 2. A hit is a write that changes any of them while COND holds, and the program stops just after the Kth hit and each later one |
| `delete ADDR` | `d` | Removes a breakpoint |
| `unwatch ADDR` | | Removes the watchpoint that starts at ADDR |
| `clear` | | Removes all of both kinds |
| `breaks` | | Lists the breakpoints, then the watchpoints, and their hits |
| `continue` | `c` | Runs until something stops the program, or you press Ctrl-C |
| `step [N]`, `next [N]` | `s`, `n` | Runs N instructions. `next` steps over calls |
| `finish` | `f` | Steps out of the current call |
| `until ADDR` | `u` | Runs until the program next comes to the instruction at ADDR, and stops before it |
| `restart` | | Starts again with the same breakpoints and watchpoints, and no hits |
| `regs`, `calls [N]` | `r`, `bt` | Shows the registers, or the innermost N calls |
| `mem ADDR [N]` | `x` | Shows N bytes of memory |
| `list [ADDR [N]]` | `l` | Decodes N instructions. `=>` marks the next one, and `*` a breakpoint |
| `print EXPR` | `p` | Shows a value |
| `help`, `quit` | `h`, `q` | |

ADDR, COND and EXPR are expressions on 16-bit words, which wrap. They're made of numbers (`10`,
`0x0a`, `'\n'`), labels, registers, `pc`, `depth` (how many calls are open), `[ADDR]` for a word of
memory, and `byte[ADDR]`. From the tightest to the loosest, the operators are unary `-` and `!`,
`* / %`, `+ -`, `<< >>`, `&`, `^`, `|`, the comparisons, `&&` and `||`. The comparisons
`== != < <= > >=` are unsigned, and `s< s<= s> s>=` are signed, as in `r1 s< 0`.

Starting is an arrival at address 0, so `break main` and `continue` stop before anything has run.
It happens once in each run, at the first `continue`, `until`, `step` or `next`, and isn't one of its
N steps.

`until` stops at any depth of calls. Where the program is now doesn't count, even at the start, so
`until pc` goes once round a loop. Whatever would stop `continue` on the way, or at ADDR itself, stops
it with the same reply, and the `until` is then forgotten.

Watchpoints may overlap, and each counts its own hits. A condition is worked out after the write, so
it sees the new memory and registers, and `pc` is the next instruction. A stop says what was
written, and by which instruction:

```
(pipdb) watch sp-4
Set the watchpoint at 0xfffc (2 bytes).
(pipdb) continue
Watchpoint at 0xfffc, hit 1.
The word at 0xfffc went from 0 to 9.
Written by 0x0024 <fib+8>: push r1
=>  0x0028 <fib+12>  12 10 01 00  sub r1, 1
```

At a terminal you can suspend a running program with Ctrl-Z and resume it with `fg`, and lose none of
its output. The shell gets your usual terminal settings meanwhile.

Commands can be piped in too, where a line that starts with `;` is a comment. The exit code is 1 if
a piped command was refused or `run` met a fault, 2 if the arguments or the program couldn't be
read, 3 if an image couldn't be saved, and otherwise 101 if standard output couldn't be written.

Once a write shows that nothing reads its output, as after `| head`, pipdb takes no more commands and
ends quietly with exit code 141. Ctrl-C ends a plain `tee`, so to keep a log through it, use
`pipdb debug p.s | tee -i log`.

## Limits
These limits are known and accepted.
- **A slow terminal can lose output.** If you press Ctrl-Z at the prompt, during `pipdb run` or in a
  piped script, the terminal may drop whatever it hasn't shown yet.
- **Ctrl-C at the prompt can lose output in the same way.** Like Ctrl-Z there, it also erases a
  half-typed command.
- **A kill can leave your terminal's settings changed.** While a command runs, pipdb turns on the
  terminal's `noflsh` setting, so that Ctrl-C and Ctrl-Z throw nothing away. It can't turn that off if
  it's killed, or stopped by SIGSTOP. You can do so yourself with `stty -noflsh`.
- **So can Ctrl-Z, if a wrapper script started pipdb.** The shell may take the terminal back before
  pipdb has turned `noflsh` off. Bash then does that itself, but under dash it stays on until the
  command ends. Rarely, `bg` stops such a job again, and you have to use `fg`.
- **Thousands of conditional watchpoints make Ctrl-C and Ctrl-Z slow.** pipdb looks for those keys
  about once in a million instructions, which can take seconds if each write changes that many.
- **An image that's cut short in its data isn't refused.** An image only records the size of its
  code, so the missing bytes read as 0.

## The machine
It has 64 KiB of memory, and sixteen 16-bit registers that start at 0. `r0` is always 0, and `r15`
is `sp`. The code is loaded at address 0, where it starts, and the data follows it. Code can only be
executed, and data only read and written. The stack grows down from the top of memory. Return
addresses have a stack of their own, which holds 65,535.

Each instruction is four bytes: the opcode, then registers a (the high four bits) and b, and then a
number n. Words have their low byte first. Below, V is b + n, which is written as `r2`, `5`,
`label` or `sp+2`.

| Instruction | Opcodes, in hex | What it does |
|-|-|-|
| `halt` | 01 | Ends the program |
| `mov a, V` | 10 | a = V |
| `add sub mul div mod and or xor shl shr a, V` | 11 to 1a | a = a op V, unsigned and wrapping |
| `load loadb a, [V]` | 20, 21 | Reads a word or a byte |
| `store storeb a, [V]` | 22, 23 | Writes a word or a byte |
| `push V`, `pop a` | 24, 25 | Pushes or pops a word |
| `jmp V`, `call V`, `ret` | 30 to 32 | Jumps, calls or returns |
| `beq bne blt bge a, b, n` | 40 to 43 | Jumps to n if a and b compare that way, unsigned |
| `blts bges a, b, n` | 44, 45 | The same, signed |
| `putc V`, `putn V` | 50, 51 | Prints a byte, or an unsigned number |
| `trap` | cc | Stops in the debugger, and otherwise does nothing |

A line of source has any `label:`, an instruction, and a `; comment`. After `.data` come
`.byte 1, 2`, `.word label`, `.text "hi\n"` and `.zero 16`. A line ends at LF, CR LF or a lone CR,
even inside quotes, which are then refused as not closed.

An image is the bytes `7f 50 49 50`, the size of the code as a word, and then the code and the data.

## Speed
On one Xeon core it runs the billion instructions of bench/rounds.s in 1 to 1.5 s, with no debugger,
with breakpoints that aren't reached, or in a long `step` or `until`. Passing a breakpoint takes about
10 ns if its condition compares registers, memory or the depth with constants, and somewhat more for
other short ones. Each step of a `next N` takes 20 to 40 ns, and so does a program's own `trap` with no
debugger. A stop with `regs`, `list`, `mem` and `calls` takes 1 to 2 µs. It needs under 3 MB, most
of which is the executable. `bench/sessions.py OLD NEW` times two builds, and compares what they print.

The machine runs from a decoded copy of the code, which is updated whenever a trap is planted or
lifted. It takes up to five instructions in one pass (src/groups.stet), and runs a small loop over
memory many laps at a time (src/walk.stet), but never over a trap. A trap that won't stop the program
stays planted while its displaced instruction runs. `next` and `finish` plant no trap. They hide the
outer calls from the fast loop, which then stops at the one return that it has no address for.

While there's a watchpoint, each store and push has a trap in the decoded copy, and takes about
15 ns. Other code runs at full speed, and the tables take a few MB. The watchpoints that a write
doesn't change cost nothing (src/range_index.stet). Nor do those with no condition and more than
65,536 hits to go, which share one count (src/tally.stet). Each other one that it changes takes
about 5 ns of its own.

## What's proved, and what's tested
The proofs compare the debugger with plain descriptions, which are never compiled. src/semantics.stet
says what a program does with no debugger, an instruction at a time. src/trip.stet says where a
debugger with no traps would stop it. `Expression.value` says what an expression is worth. The main
claims are on `Target`, `DecodedCode`, `Debugger` and `Debugger.repeat`, and the longer lemmas are in
src/proofs/.

The proofs are about what the debugger does with a command that it has read. Reading your commands and
your source, and showing you the replies and the program's output, are only tested. No proof is about
speed, and only the one about images rules out a crash. None rules out a hang.

Proved, for every program:
- Debugging never changes what a program does. Its registers, memory, calls and output are those
  that it would have after as many instructions with no debugger, and it halts or faults in the same
  way. That includes all the shortcuts under Speed.
- `continue`, `until`, `step N`, `next N` and `finish` never run past a breakpoint that should stop
  the program, past its own trap, or past the end of their last step. They stop only for the reason
  that they give.
- Each hit of a breakpoint is counted once. That includes the arrival at address 0 when a run starts.
- A watchpoint stops the program just after each change that its condition and hit number say, and
  at no other time. A change is any difference in its bytes from before an instruction to after it.
  Each watchpoint's hits are exact, and watching changes no breakpoint's hits.
- A stop for a change names just the watchpoints that it should, the instruction that wrote, the
  address written and the old value.
- Stepping over a call ends when that very call returns, even if it's recursive, unless something
  else stops the program sooner. The same goes for `finish` and the call that you're in.
- `until` stops the first time that the program comes to ADDR, at any depth of calls, unless something
  else stops it sooner. Where the program is now doesn't count. If nothing else would stop it there,
  it gives no reason, and it never stops without a reason anywhere else.
- Whenever the program is stopped, a trap is planted at each breakpoint, and every other byte of the
  code is as it was loaded. So with no breakpoints left, the code is restored exactly.
- The decoded copy of the code has those same traps, and one on each store and push just while
  there's a watchpoint. A shortcut is given up only where it would run over a trap, and is back once
  the trap has gone.
- Setting or removing a breakpoint or a watchpoint leaves the program alone, and all the others'
  conditions, hit numbers and hits. `restart` puts the program back as it was loaded, zeroes the
  hits, and changes nothing else about either kind.
- Expressions and conditions are worked out correctly, and see the code's own bytes, never a planted
  trap. So do the functions that fetch bytes for `list` and `mem`. That the listings use those
  functions is only tested.
- When `run` ends with a halt or a fault, it has written just what the program printed, whole and in
  order.
- At each stop, the debugger has collected all that the program has printed, and leaves no line
  unfinished. The replies that it has gathered are written once and in order. That all the collected
  output gets into those replies is only tested.
- No file can crash the check of an image's header and size. Loading the program after that is only
  tested.

Only tested:
- That the program's output reaches you from the debugger, whole and once, through a pipe or a
  terminal. Tests try each way to resume on floods of megabytes, long runs and a slow reader, and
  press Ctrl-C on a terminal that's behind.
- Reading a command, calling the right method for it, and printing the reply. That includes turning
  bytes into listings, keeping their text, and deciding what can be watched. The replies to
  random scripts are compared with those of a plain debugger, on short random programs and on ones
  of hundreds of instructions, with deep recursions and at high addresses.
- That the descriptions say what this page does. The machine and the debugger are also compared
  with plain ones that share no code with those descriptions, on random programs, every group and
  random small loops.
- Speed. Scripts time `continue`, `until`, `step N`, `next` and `finish` against a run with no
  debugger, on arithmetic, a walk and calls, beside breakpoints that aren't reached, and `continue`
  after deleting some. They also time `until` to a place in a hot loop or just after one. Tests show
  that the usual loops are walks and run all the laps that they can, that a trap which isn't reached
  never splits the part of a group that runs, and that the usual conditions get quick tests.
  No instruction is slower for being in a large program, and nor is a script of `step N`.
  `next` and `finish` are timed against `continue` over recursive calls with loops straight after.
  Another script times writes under thousands of watchpoints against passing a breakpoint, and
  checks for full speed in code that writes nothing, and after the last watchpoint has gone.
- The assembler, parsing expressions, exit codes, and that replies and output aren't held back.
- That Ctrl-C interrupts the program, and that nothing else does while the replies have a reader.
- That the debugger ends when its reader has gone, and puts the terminal's settings back.
- That suspending a command loses no output. A script draws runs of Ctrl-Z, `bg`, `fg`, SIGSTOP and
  `stty` in bash and dash, with and without `tee -i`, and checks the settings that the shell gets back.
