# Notes

## What must always hold
1. Debugging never changes what my program does, and watching never changes a breakpoint's hits.
2. A listing shows my program's own bytes, and never a trap that the debugger planted.
3. When I've removed all my breakpoints, my code is exactly as it was loaded.
4. A breakpoint stops my program every time that its condition and its hit count say so, at the
   first instruction as at any other, and at no other time. Each arrival is counted once.
5. A watchpoint stops my program just after every change that its condition and its hit count say,
   and at no other time, and it names the instruction that made the change.
6. Unless something else stops my program sooner, stepping over a call stops in the frame where I
   began, even if the call is recursive. Stepping out stops in that frame's caller, and `until`
   stops the first time that the program comes to ADDR.
7. Between stops my program runs as fast as it does with no debugger, whatever its size. That goes
   for `continue`, for `until` and for the calls that I step over or out of, and it holds again once
   I've removed my last watchpoint. Only these may cost more:
   - Each step of a `next N` counts as a stop.
   - Each return from a deeper call may cost as much as passing a breakpoint.
   - While any watchpoint is set, each store or push may cost about as much as passing a breakpoint,
     however many and however large they are. It may take a few nanoseconds more for each watchpoint
     that it changes, if that one has a condition or is close to its hit number.
8. Everything that my program prints reaches me once, in order, however it's stopped, suspended and
   resumed. It's an accepted limit that a slow terminal may drop what it hasn't shown yet, if I press
   Ctrl-Z at the prompt, during `run` or in a piped script, or Ctrl-C at the prompt. README.md has
   all the limits, under Limits.
9. Unless it's killed, the debugger leaves my terminal's settings as it found them.

## Other rules

### Starting and resuming
- The arrival at address 0 that starts a run meets the breakpoint that's there then, and a `trap` of
  the program's own. A refused command doesn't use it up.
- Resuming never counts a hit for the instruction that the program is stopped at, even if nothing has
  run since the start, or the breakpoint was set or replaced since the stop.
- An arrival by `step`, `next`, `finish` or `until` is a hit like any other. A breakpoint that doesn't
  stop the program where one of those ends still counts its hit, and stays set.
- When something stops the program, even as it starts, the rest of the command is forgotten.
- An `until` at a `halt`, or at an instruction that will fault, stops before it with no message.
- `finish` is refused outside any call.
- A program's own `trap` stops it on arrival, and resuming passes over it.
- After a halt or a fault, the state can still be looked at, and resuming reports the same stop.

### Breakpoints and watchpoints
- An address has one breakpoint, and starts one watchpoint. Setting another there replaces it, and
  its hits start from 0.
- A breakpoint, an `until` or a `list` is refused where no instruction starts, even after a halt.
- A watchpoint is refused unless all its bytes lie between the end of the code and the end of memory.
  Its address is worked out once, and its size is a plain number of 1 or more, as for `mem`.
- A condition that can't be worked out, as when it divides by zero, stops the program and isn't a hit.
- A change is a `store`, `storeb` or `push` that leaves a watched byte different from just before it.
  Writing the same value isn't one, nor is a fault, nor `restart` putting memory back. An instruction
  is one hit at most for each watchpoint.
- A watchpoint stops any way of resuming, even inside a call that's stepped over or at the
  instruction that's resumed from. The arrival at the next instruction is counted in that command.

### Programs
- These are faults: an unknown opcode, a load or a store outside the data, a jump to where no
  instruction starts, division by zero, too many calls, a return without one, and running off the
  end of the code. An instruction that faults changes nothing.
- A shift by 16 or more gives 0.
- A label can't be `pc`, `depth` or a register's name.
- `assemble` refuses to write over its own input.

### Replies and output
- A watched or written address that's outside what was loaded has no label.
- `mem` stops at the end of memory, and `list` at the end of the code.
- If the program stops partway through a line of its output, the debugger ends that line, however
  long ago it was printed.
- The machine pauses about once in a million instructions, to pass on its output and notice Ctrl-C.
  That isn't a check between stops.
- A piped script's replies may be gathered, but they're written before the debugger waits for input
  or prints an error, and whenever the program has run for a million or two instructions. So a
  debugger that's killed may lose the last few milliseconds of them.
- Only a write finds that the reader has gone. So the command after that is still taken, and a program
  that prints nothing runs until it stops. Exit code 141 outranks the others.
- If the replies don't go to a terminal, the one to Ctrl-C waits 50 ms, in case that's ending their
  reader.

### The terminal
- A piped script carries on after a refused command. Ctrl-C ends the debugger then, but never at a
  terminal.
- While a command runs in the foreground, the terminal is set to `noflsh`, so Ctrl-C and Ctrl-Z throw
  away no output, and nothing that's typed ahead. The setting is put back before the prompt and at
  Ctrl-Z. Settings that I change while the debugger is suspended are kept.
- After `bg` the program runs on, and the job stops when the command ends. It may take a few
  milliseconds to notice an `fg` before then.
