# Notes

## Open questions
- **May a program read or rewrite its own code?** SPEC.md doesn't say. If it could, it would see the
  traps or overwrite them, and only a check by the debugger on every load and store could hide that.
  So this machine's code is execute-only: a load or a store there is a fault, with or without the
  debugger. The debugger can still list it.
- **Is noticing Ctrl-C a "check between stops"?** We take that phrase to mean that no instruction is
  tested against the breakpoints. The machine pauses about once in a million instructions to pass on
  its output, with or without the debugger, and Ctrl-C is noticed then.
- **Must a trap be lifted to pass it?** SPEC.md says that to resume, the debugger runs the displaced
  instruction and replants the trap. We do that when resuming from a stop. A trap whose condition or
  hit count doesn't stop the program isn't a stop, so it may stay planted while its instruction runs.
- **Is starting the program an arrival at its first instruction?** We take it not to be, since the
  program is already stopped there. So `break main` and `continue` run to the end, and a `trap` at
  address 0 is passed. If a loop starts at `main`, `break main hit 3` stops on its fourth lap, and
  never if it has three. The alternative is to count the start, and have the first `continue` stop
  without running anything.
- **Must `next N` run at full speed?** We take it as N stops, of which only the last is shown. Each
  costs 20 to 40 ns, so a hundred million of them take 2 s where `step N` takes 0.2 s. The calls that
  it steps over do run at full speed. Making the rest do so would need a trap on every call.
- **Should an image that's cut short in its data be refused?** The header only has the size of the
  code, so such an image loads with no warning, and the missing bytes read as 0. `assemble` never
  leaves one, but a broken copy could. Refusing it would need a new format, with the data's size.

## What must always hold
1. Debugging never changes what my program does.
2. A listing shows my program's own bytes, and never a trap that the debugger planted.
3. When I've removed all my breakpoints, my code is exactly as it was loaded.
4. A breakpoint stops my program every time that its condition and its hit count say so, and at no
   other time.
5. Stepping over a call stops in the frame where I began, even if the call is recursive, and
   stepping out stops in its caller, unless a breakpoint comes first.
6. Between stops my program runs as fast as it does with no debugger. Each step of a `next N` counts
   as a stop.

## Other rules
- Resuming never counts a hit for the instruction that the program is stopped at. That includes the
  first one, so a breakpoint at address 0 is only hit when the program comes back there.
- An arrival by `step`, `next` or `finish` is a hit like any other, and can cut a repeated step short.
- An address has one breakpoint. Setting another there replaces it, and its hits start from 0.
- A breakpoint or a `list` is refused where no instruction starts.
- A condition that can't be worked out, as when it divides by zero, stops the program and isn't a hit.
- A `next` or a `finish` that something else stops is forgotten.
- `finish` is refused outside any call.
- A program's own `trap` stops it on arrival, and resuming passes over it.
- After a halt or a fault, the state can still be looked at, and resuming reports the same stop. An
  instruction that faults changes nothing.
- These are faults: an unknown opcode, a load or a store outside the data, a jump to where no
  instruction starts, division by zero, too many calls, a return without one, and running off the
  end of the code.
- A shift by 16 or more gives 0.
- If the program stops partway through a line of its output, the debugger ends that line.
- `mem` stops at the end of memory, and `list` at the end of the code.
- A piped script carries on after a refused command. Ctrl-C ends the debugger then, but never at a
  terminal.
- A piped script's replies may be gathered, but they're written before the debugger waits for input
  or prints an error, and whenever the program has run for a million or two instructions. So a
  debugger that's killed may lose the last few milliseconds of them.
- A label can't be `pc`, `depth` or a register's name.
- `assemble` refuses to write over its own input.
