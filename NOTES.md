# Notes

## Open questions
- **May a program read or rewrite its own code?** SPEC.md doesn't say. If it could, it would see the
  traps or overwrite them, and only a check by the debugger on every load and store could hide that.
  So this machine's code is execute-only: a load or a store there is a fault, with or without the
  debugger. The debugger can still list it.
- **Is noticing Ctrl-C a "check between stops"?** We take that phrase to mean that no instruction is
  tested against the breakpoints. The machine pauses about once in a million instructions to pass on
  its output, with or without the debugger, and Ctrl-C is noticed then.
- **Must a trap be lifted to pass it?** SPEC.md says that to resume, the debugger runs the displaced
  instruction and replants the trap. We do that when resuming from a stop. A trap whose condition or
  hit count doesn't stop the program isn't a stop, so it may stay planted while its instruction runs.

## What must always hold
1. Debugging never changes what my program does.
2. A listing shows my program's own bytes, and never a trap that the debugger planted.
3. When I've removed all my breakpoints, my code is exactly as it was loaded.
4. A breakpoint stops my program every time that its condition and its hit count say so, and at no
   other time.
5. Stepping over a call stops in the frame where I began, even if the call is recursive, and
   stepping out stops in its caller, unless a breakpoint comes first.
6. Between stops my program runs as fast as it does with no debugger.

## Other rules
- Resuming never counts a hit for the instruction that the program is stopped at. That includes the
  first one, so a breakpoint at address 0 is only hit when the program comes back there.
- An arrival by `step`, `next` or `finish` is a hit like any other, and can cut a repeated step short.
- An address has one breakpoint. Setting another there replaces it, and its hits start from 0.
- A breakpoint or a `list` is refused where no instruction starts.
- A condition that can't be worked out, as when it divides by zero, stops the program and isn't a hit.
- A `next` or a `finish` that something else stops is forgotten.
- `finish` is refused outside any call.
- A program's own `trap` stops it on arrival, and resuming passes over it.
- After a halt or a fault, the state can still be looked at, and resuming reports the same stop. An
  instruction that faults changes nothing.
- These are faults: an unknown opcode, a load or a store outside the data, a jump to where no
  instruction starts, division by zero, too many calls, a return without one, and running off the
  end of the code.
- A shift by 16 or more gives 0.
- `mem` stops at the end of memory, and `list` at the end of the code.
- A piped script carries on after a refused command. Ctrl-C ends the debugger then, but never at a
  terminal.
- A piped script's replies may be gathered, but they're written before the debugger waits for input
  or prints an error, and whenever the program has run for a million or two instructions. So a
  debugger that's killed may lose the last few milliseconds of them.
- A label can't be `pc`, `depth` or a register's name.
- `assemble` refuses to write over its own input.
