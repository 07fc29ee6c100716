# Notes

## Open questions
- Ctrl-Z at the prompt drops output that a slow terminal hasn't shown yet, just as Ctrl-C there does.
  Rule 7 forbids that, but one terminal setting covers both keys, and Ctrl-C at the prompt has to
  stay as it is. For now it's a limit. Is that acceptable?
- So does Ctrl-Z during `run` or a piped script, as with any other tool. Ctrl-C kills those, which
  would leave `noflsh` set, so they don't touch the terminal. Should rule 7 cover them too?

## What must always hold
1. Debugging never changes what my program does.
2. A listing shows my program's own bytes, and never a trap that the debugger planted.
3. When I've removed all my breakpoints, my code is exactly as it was loaded.
4. A breakpoint stops my program every time that its condition and its hit count say so, at the
   first instruction as at any other, and at no other time. Each arrival is counted once.
5. Stepping over a call stops in the frame where I began, even if the call is recursive, and
   stepping out stops in its caller, unless a breakpoint comes first.
6. Between stops my program runs as fast as it does with no debugger, whatever its size, and also
   inside the calls that I step over or out of. Each return from a deeper call may cost as much as
   passing a breakpoint, and each step of a `next N` counts as a stop.
7. Everything that my program prints reaches me once, in order, however it's stopped, suspended and
   resumed.
8. A watchpoint stops my program just after every change that its condition and its hit count say,
   and at no other time, and it names the instruction that made the change.
9. Watching never changes what my program does, or any breakpoint's hits.
10. With no watchpoint set, also after I've removed the last, my program runs at full speed. While
    any is set, each store or push may cost about as much as passing a breakpoint, however many and
    however large they are. It may take a few nanoseconds more for each watchpoint that it changes,
    if that one has a condition or is close to its hit number. Rule 6 still holds for code that
    writes no memory.
11. `until` stops my program the first time that it comes to ADDR, unless something else stops it
    sooner.
12. On the way there, my program runs as fast as it does under `continue`.
13. Unless it's killed, the debugger leaves my terminal's settings as it found them.

## Other rules
- Starting is an arrival at address 0. It happens once in each run, at the first `continue`,
  `until`, `step` or `next` after loading or `restart`, before any instruction runs. A refused
  command doesn't use it up. It meets the breakpoint that's there then, and a `trap` of the
  program's own.
- If starting stops the program, the rest of the command is forgotten. Otherwise the command goes
  on, and the arrival isn't one of its N steps, nor the one that `until 0` waits for.
- After that, resuming never counts a hit for the instruction that the program is stopped at, even
  if nothing has run yet, or the breakpoint was set or replaced since.
- An arrival by `step`, `next`, `finish` or `until` is a hit like any other, and can cut a repeated
  step short.
- If something would stop `continue` just as `until` comes to its address, the reply is that of
  `continue`. A breakpoint there that wouldn't stop it still counts its hit, and stays set.
- An `until` at a `halt`, or at an instruction that will fault, stops before it with no message.
- An address has one breakpoint. Setting another there replaces it, and its hits start from 0.
- A breakpoint, an `until` or a `list` is refused where no instruction starts, even after a halt.
- A condition that can't be worked out, as when it divides by zero, stops the program and isn't a hit.
- A change is a `store`, `storeb` or `push` that leaves a watched byte different from just before it.
  Writing the same value isn't one, nor is a fault, nor `restart` putting memory back.
- A watchpoint's condition is worked out after the instruction, so `pc` is the next one. An
  instruction is one hit at most for each watchpoint, and each one that it changes counts its own.
- A watchpoint stops any way of resuming, even inside a call that's stepped over or at the
  instruction that's resumed from. The arrival at the next instruction is counted in that command.
- An address starts one watchpoint. Setting another there replaces it, and its hits start from 0.
- A watchpoint is refused unless all its bytes lie between the end of the code and the end of memory.
  Its address is worked out once, and its size is a plain number of 1 or more, as for `mem`.
- A watched or written address that's outside what was loaded has no label.
- A `next`, a `finish` or an `until` that something else stops is forgotten.
- `finish` is refused outside any call.
- A program's own `trap` stops it on arrival, and resuming passes over it.
- After a halt or a fault, the state can still be looked at, and resuming reports the same stop. An
  instruction that faults changes nothing.
- These are faults: an unknown opcode, a load or a store outside the data, a jump to where no
  instruction starts, division by zero, too many calls, a return without one, and running off the
  end of the code.
- Code is execute-only for the program, with or without the debugger. The debugger can list it.
- The machine pauses about once in a million instructions, to pass on its output and notice Ctrl-C.
  That isn't a check between stops.
- A trap that doesn't stop the program may stay planted while it's passed.
- Each step of a `next N` may take 20 to 40 ns, as a stop does.
- An image's header only has the size of its code, so one that's cut short in its data isn't refused.
- A shift by 16 or more gives 0.
- If the program stops partway through a line of its output, the debugger ends that line, however
  long ago it was printed.
- `mem` stops at the end of memory, and `list` at the end of the code.
- A piped script carries on after a refused command. Ctrl-C ends the debugger then, but never at a
  terminal.
- While a command runs in the foreground, the terminal is set to `noflsh`, so Ctrl-C and Ctrl-Z throw
  away no output, and nothing that's typed ahead. The setting is put back before the prompt and at
  Ctrl-Z, but not if the debugger is killed, or stopped by SIGSTOP. Settings that I change while it's
  suspended are kept.
- After `bg` the program runs on, and the job stops when the command ends. It may take a few
  milliseconds to notice an `fg` before then.
- If a script started the debugger, the shell may take the terminal at Ctrl-Z before `noflsh` is put
  back. Bash then does that itself, but under dash it stays set until the command ends. Rarely, `bg`
  stops such a job again, and it needs `fg`.
- Ctrl-C or Ctrl-Z at the prompt erases a half-typed command. So on a terminal that's behind, it can
  also drop output that hasn't been shown yet.
- Ctrl-C and Ctrl-Z wait for the machine's next pause. That can take seconds when each write changes
  thousands of conditional watchpoints.
- A piped script's replies may be gathered, but they're written before the debugger waits for input
  or prints an error, and whenever the program has run for a million or two instructions. So a
  debugger that's killed may lose the last few milliseconds of them.
- Only a write finds that the reader has gone. So the command after that is still taken, and a program
  that prints nothing runs until it stops. Exit code 141 outranks the others.
- If the replies don't go to a terminal, the one to Ctrl-C waits 50 ms, in case that's ending their
  reader.
- A label can't be `pc`, `depth` or a register's name.
- `assemble` refuses to write over its own input.
