# pipdb

pipdb is a debugger for programs that are written for the Pip-16, a small invented computer. You use
it from a terminal to stop a program, look at its registers, memory and calls, and step through it.
You can stop at an instruction, or when some memory changes, and in either case only when a condition
holds. Between stops, the program runs at full speed. pipdb can also assemble a program, or just run
it.

Everything here is for someone who uses pipdb, except the last section, which is for someone who
wants to change it.

## Getting started
Every example starts in the project's top folder. They all use examples/fib.s, which finds the tenth
Fibonacci number by recursion. First build pipdb, with the Stet toolchain:

    stet release -o out/pipdb

You can then run the program with no debugger, and it prints `fib(10) = 55`:

    out/pipdb run examples/fib.s

You can also save it as an image. pipdb takes an image wherever it takes source, but an image has no
labels.

    out/pipdb assemble examples/fib.s -o fib.pip
    out/pipdb run fib.pip

## Debugging a program
### Stopping at an instruction
This session starts from the shell. You type what follows `$` and `(pipdb)`. It sets a breakpoint at
the label `first`, with a condition, and runs until that stops the program. It then lists the calls
that are open, steps over a recursive call, and looks at the answer.

```
$ out/pipdb debug examples/fib.s
Type help for the commands.
=>  0x0000 <main>  10 10 0a 00  mov r1, 10
(pipdb) break first if r1 == 7
Set the breakpoint at 0x002c <first> if r1 == 7.
(pipdb) continue
Breakpoint, hit 1.
=>* 0x002c <first>  31 00 1c 00  call fib
(pipdb) calls
at 0x002c <first>
called from 0x002c <first>
called from 0x002c <first>
called from 0x0004 <main+4>
(pipdb) next
=>  0x0030 <first+4>  25 20 00 00  pop r2
(pipdb) print r1
13 (0x000d)
(pipdb) clear
Removed 1 breakpoint.
(pipdb) continue
fib(10) = 55
Halted after 1,382 instructions.
=>  0x0018 <main+24>  01 00 00 00  halt
(pipdb) quit
```

After each stop, pipdb shows the instruction that will run next, with its address, its nearest label
and its bytes. The arrow `=>` marks that instruction, and `*` marks one that has a breakpoint.

### Finding what changes some memory
This is a new session, which also starts from the shell. It sets a watchpoint on the second word of
the stack. The program stops just after that word changes, and pipdb says what was written and by
which instruction.

```
$ out/pipdb debug examples/fib.s
Type help for the commands.
=>  0x0000 <main>  10 10 0a 00  mov r1, 10
(pipdb) watch sp-4
Set the watchpoint at 0xfffc (2 bytes).
(pipdb) continue
Watchpoint at 0xfffc, hit 1.
The word at 0xfffc went from 0 to 9.
Written by 0x0024 <fib+8>: push r1
=>  0x0028 <fib+12>  12 10 01 00  sub r1, 1
(pipdb) quit
```

### Interrupting and suspending
Press Ctrl-C to stop a running program and get the prompt back. You can also suspend it with Ctrl-Z
and resume it with `fg`, and lose none of its output. The shell gets your usual terminal settings
meanwhile. A few exceptions are listed under [Limits](#limits).

### Scripts and logs
You can pipe commands in, one to a line. A line that starts with `;` is a comment. Run from the
shell, this stops the program before it prints its answer, and shows that answer:

```
$ printf 'until puts\nprint r1\n' | out/pipdb debug examples/fib.s
=>  0x004c <puts>  21 32 00 00  loadb r3, [r2]
55 (0x0037)
```

To keep a log of a session, pipe its output to `tee -i`. Without `-i`, Ctrl-C would end `tee`.

    out/pipdb debug examples/fib.s | tee -i fib.log

Once a write shows that nothing reads its output, as after `| head`, pipdb takes no more commands and
ends quietly.

| Exit code | What it means |
|-|-|
| 1 | A piped command was refused, or `run` met a fault. |
| 2 | The arguments or the program couldn't be read. |
| 3 | An image couldn't be saved. |
| 101 | Standard output couldn't be written, and none of the above happened. |
| 141 | Nothing was reading the output any more. |

## Commands
| Command | Short | What it does |
|-|-|-|
| `break ADDR [hit N] [if COND]` | `b` | Sets a breakpoint. A hit is an arrival at ADDR while COND holds, and the program stops at the Nth hit and each later one |
| `watch ADDR [N] [hit K] [if COND]` | `w` | Watches N bytes of data, or 2. A hit is a write that changes any of them while COND holds, and the program stops just after the Kth hit and each later one |
| `delete ADDR` | `d` | Removes a breakpoint |
| `unwatch ADDR` | | Removes the watchpoint that starts at ADDR |
| `clear` | | Removes all of both kinds |
| `breaks` | | Lists the breakpoints, then the watchpoints, and their hits |
| `continue` | `c` | Runs until something stops the program, or you press Ctrl-C |
| `step [N]`, `next [N]` | `s`, `n` | Runs N instructions. `next` steps over calls |
| `finish` | `f` | Steps out of the current call |
| `until ADDR` | `u` | Runs until the program next comes to the instruction at ADDR, and stops before it |
| `restart` | | Starts again with the same breakpoints and watchpoints, and no hits |
| `regs`, `calls [N]` | `r`, `bt` | Shows the registers, or the innermost N calls |
| `mem ADDR [N]` | `x` | Shows N bytes of memory |
| `list [ADDR [N]]` | `l` | Decodes N instructions. `=>` marks the next one, and `*` a breakpoint |
| `print EXPR` | `p` | Shows a value |
| `help` | `h` | Lists these commands |
| `quit` | `q` | Leaves the debugger |

ADDR, COND and EXPR are expressions on 16-bit words, which wrap. They're made of numbers (`10`,
`0x0a`, `'\n'`), labels, registers, `pc`, `depth` (how many calls are open), `[ADDR]` for a word of
memory, and `byte[ADDR]`. From the tightest to the loosest, the operators are unary `-` and `!`,
`* / %`, `+ -`, `<< >>`, `&`, `^`, `|`, the comparisons, `&&` and `||`. The comparisons
`== != < <= > >=` are unsigned, and `s< s<= s> s>=` are signed, as in `r1 s< 0`.

Starting the program counts as an arrival at address 0, so `break main` and `continue` stop before
anything has run. That arrival happens once in each run, at the first `continue`, `until`, `step` or
`next`, and it isn't one of the N steps.

`until` stops at any depth of calls. Where the program is now doesn't count, even at the start, so
`until pc` goes once round a loop. Whatever would stop `continue` on the way, or at ADDR itself, stops
`until` with the same reply, and the `until` is then forgotten.

Watchpoints may overlap, and each counts its own hits. A watchpoint's condition is worked out after
the write, so it sees the new memory and registers, and `pc` is the next instruction.

## Limits
These limits are known and accepted.
- **A slow terminal can lose output.** If you press Ctrl-Z at the prompt, during `pipdb run` or in a
  piped script, the terminal may drop whatever it hasn't shown yet.
- **Ctrl-C at the prompt can lose output in the same way.** Like Ctrl-Z there, it also erases a
  half-typed command.
- **A kill can leave your terminal's settings changed.** While a command runs, pipdb turns on the
  terminal's `noflsh` setting, so that Ctrl-C and Ctrl-Z throw nothing away. It can't turn that off if
  it's killed, or stopped by SIGSTOP. You can do so yourself with `stty -noflsh`.
- **So can Ctrl-Z, if a wrapper script started pipdb.** The shell may take the terminal back before
  pipdb has turned `noflsh` off. Bash then does that itself, but under dash it stays on until the
  command ends. Rarely, `bg` stops such a job again, and you have to use `fg`.
- **Thousands of conditional watchpoints make Ctrl-C and Ctrl-Z slow.** pipdb looks for those keys
  about once in a million instructions, which can take seconds if each write changes that many.
- **An image that's cut short in its data isn't refused.** An image only records the size of its
  code, so the missing bytes read as 0.

## The Pip-16
The Pip-16 has 64 KiB of memory, and sixteen 16-bit registers that start at 0. `r0` is always 0, and `r15`
is `sp`. The code is loaded at address 0, where it starts, and the data follows it. Code can only be
executed, and data only read and written. The stack grows down from the top of memory. Return
addresses have a stack of their own, which holds 65,535.

Each instruction is four bytes: the opcode, then registers a (the high four bits) and b, and then a
number n. Words have their low byte first. Below, V is b + n, which is written as `r2`, `5`,
`label` or `sp+2`.

| Instruction | Opcodes, in hex | What it does |
|-|-|-|
| `halt` | 01 | Ends the program |
| `mov a, V` | 10 | a = V |
| `add sub mul div mod and or xor shl shr a, V` | 11 to 1a | a = a op V, unsigned and wrapping |
| `load loadb a, [V]` | 20, 21 | Reads a word or a byte |
| `store storeb a, [V]` | 22, 23 | Writes a word or a byte |
| `push V`, `pop a` | 24, 25 | Pushes or pops a word |
| `jmp V`, `call V`, `ret` | 30 to 32 | Jumps, calls or returns |
| `beq bne blt bge a, b, n` | 40 to 43 | Jumps to n if a and b compare that way, unsigned |
| `blts bges a, b, n` | 44, 45 | The same, signed |
| `putc V`, `putn V` | 50, 51 | Prints a byte, or an unsigned number |
| `trap` | cc | Stops in the debugger, and otherwise does nothing |

A line of source has any `label:`, an instruction, and a `; comment`. After `.data` come
`.byte 1, 2`, `.word label`, `.text "hi\n"` and `.zero 16`. A line ends at LF, CR LF or a lone CR,
even inside quotes, which are then refused as not closed.

An image is the bytes `7f 50 49 50`, the size of the code as a word, and then the code and the data.

## Speed
These times were taken on one Xeon core.
- pipdb runs the billion instructions of bench/rounds.s in 1 to 1.5 s. That's the same with no
  debugger, with breakpoints that aren't reached, and in a long `step` or `until`.
- Passing a breakpoint that doesn't stop the program takes about 10 ns if its condition compares
  registers, memory or the depth with constants. Other short conditions take somewhat more.
- Each step of a `next N` takes 20 to 40 ns, and so does a program's own `trap` with no debugger.
- A stop with `regs`, `list`, `mem` and `calls` takes 1 to 2 µs.
- While there's a watchpoint, each store and push takes about 15 ns, and other code runs at full speed.
  A write takes about 5 ns more for each watchpoint that it changes, if that one has a condition or is
  within 65,536 hits of stopping the program. The other watchpoints add nothing.

pipdb needs under 3 MB of memory, and a few MB more while there are watchpoints.

## What's proved, and what's only tested
Stet's compiler proves some things about pipdb for every program that you could debug. The rest has
only been tested, on chosen and random programs.

The proofs are about what the debugger does with a command once it has read it. Reading your commands
and your source, and showing you the replies and the program's output, are only tested. No proof is
about speed, none rules out a hang, and only the one about images rules out a crash.

### Proved
- Debugging never changes what a program does. Its registers, memory, calls and output are those
  that it would have after as many instructions with no debugger, and it halts or faults in the same
  way.
- `continue`, `until`, `step N`, `next N` and `finish` never run past a breakpoint that should stop
  the program, past its own trap, or past the end of their last step. They stop only for the reason
  that they give.
- Each hit of a breakpoint is counted once. That includes the arrival at address 0 when a run starts.
- A watchpoint stops the program just after each change that its condition and hit number say, and
  at no other time. A change is any difference in its bytes from before an instruction to after it.
  Each watchpoint's hits are exact, and watching changes no breakpoint's hits.
- A stop for a change names just the watchpoints that it should, the instruction that wrote, the
  address written and the old value.
- Stepping over a call ends when that very call returns, even if it's recursive, unless something
  else stops the program sooner. The same goes for `finish` and the call that you're in.
- `until` stops the first time that the program comes to ADDR, at any depth of calls, unless something
  else stops it sooner. Where the program is now doesn't count. If nothing else would stop it there,
  it gives no reason, and it never stops without a reason anywhere else.
- Whenever the program is stopped, the debugger has changed its code only to mark the breakpoints. So
  with no breakpoints left, the code is exactly as it was loaded.
- Setting or removing a breakpoint or a watchpoint leaves the program alone, and all the others'
  conditions, hit numbers and hits. `restart` puts the program back as it was loaded, zeroes the
  hits, and changes nothing else about either kind.
- Expressions and conditions are worked out correctly. They see the code's own bytes, and never the
  mark of a breakpoint. So do the functions that fetch bytes for `list` and `mem`. That the listings
  use those functions is only tested.
- When `run` ends with a halt or a fault, it has written just what the program printed, whole and in
  order.
- At each stop, the debugger has collected all that the program has printed, and leaves no line
  unfinished. The replies that it has gathered are written once and in order. That all the collected
  output gets into those replies is only tested.
- No file can crash the check of an image's header and size. Loading the program after that is only
  tested.

### Only tested
- The proofs rest on a description of the Pip-16 and of where a debugger should stop. That it says
  what this page says is tested, by comparing pipdb with a slow, simple debugger that shares no code
  with that description.
- Reading a command, choosing what to do for it and wording the reply are tested in the same way, on
  random scripts. That includes the listings, and deciding what can be watched.
- The assembler, the reading of expressions and the exit codes are tested.
- Tests check that the program's output reaches you from the debugger whole and once, through a pipe
  or a terminal, and that neither it nor a reply is held back. They try each way to resume on floods
  of megabytes, on long runs and with a slow reader.
- Tests on a real terminal check that Ctrl-C interrupts the program and loses no output, and that
  nothing else interrupts it while the replies have a reader.
- Tests in bash and dash check that suspending a command loses no output, and that the shell gets its
  settings back. They mix Ctrl-Z, `bg`, `fg`, SIGSTOP and `stty`, with and without `tee -i`.
- Tests check that the debugger ends when its reader has gone, and puts the terminal's settings back.
- Tests time each way to resume against a run with no debugger, and a large program against a small
  one. They also time writes under thousands of watchpoints against passing a breakpoint.

## For programmers
NOTES.md has the rules that every change has to keep. To check a change, run `stet prove --thorough`
and then `stet test --thorough --scripts`. `bench/sessions.py OLD NEW` times two builds, and compares
what they print.

### How it works
The debugger sets a breakpoint by swapping an instruction's first byte for a trap, so nothing has to
be checked between stops. To resume, it runs the displaced instruction and plants the trap again. A
trap that won't stop the program stays planted while its displaced instruction runs. `until` plants a
trap of its own, but `next` and `finish` need none, as src/motion.stet explains.

For speed, the machine runs from a decoded copy of the code, which is updated whenever a trap is
planted or lifted. It has two shortcuts, and neither ever runs over a trap. A *group* is up to five
instructions that run in one pass. A *walk* is a small loop over memory that runs many laps at a
time. The usual conditions are turned into *quick tests*, which are simple comparisons. While there's
a watchpoint, each store and push has a trap in the decoded copy alone.

| To change | Start in src/ with |
|-|-|
| The command line | main.stet |
| The prompt, piped scripts, Ctrl-C or Ctrl-Z | command_loops.stet, ctrl_c.stet, job_control.stet |
| How a command is read, checked or answered | commands.stet, session.stet, messages.stet, views.stet |
| When a program stops | debugger.stet, motion.stet, breakpoints.stet, watchpoints.stet, trigger.stet |
| How it runs | target.stet, whose top has a map, and then machine.stet and fast_loop.stet |
| The shortcuts | decoded_code.stet, groups.stet, walk.stet, condition.stet |
| How a write finds its watchpoints | range_index.stet, tally.stet |

### The proofs
The proofs compare the debugger with plain descriptions, which are never compiled. src/semantics.stet
says what a program does with no debugger, an instruction at a time. src/trip.stet says where a
debugger with no traps would stop it. `Expression.value` says what an expression is worth. The main
claims are on `Target`, `DecodedCode`, `Debugger` and `Debugger.repeat`, and the longer lemmas are in
src/proofs/.

Everything that's listed as proved above covers the shortcuts too. It's also proved that the decoded
copy of a stopped program has a trap at each breakpoint, has one on each store and push just while
there's a watchpoint, and has no others. A shortcut is given up only where it would run over a trap,
and is back once the trap has gone.

### The tests
- src/end_to_end/ runs the whole tool on a simulated machine, and has a file for each subject.
- src/model.tests and the plain_ files are a slow machine and a slow debugger. The real ones are
  compared with them on every group, on random small loops, and on random programs of up to hundreds
  of instructions, with deep recursions and at high addresses. Never share code between a description
  or a slow model and the code that it checks, since one slip would then change both.
- Other tests show that the usual loops are walks and run all the laps that they can, that a trap
  which isn't reached never splits the part of a group that runs, and that the usual conditions get
  quick tests.
- The scripts in test/ try the built tool for speed, on the largest inputs, and on real terminals and
  pipes. The first lines of each say what it checks, and what they share is in test/helpers/.
