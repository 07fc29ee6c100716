# Notes

## Open questions
- **May a program read or rewrite its own code?** SPEC.md doesn't say. If it could, it would see the
  traps or overwrite them, and only a check by the debugger on every load and store could hide that.
  So this machine's code is execute-only: a load or a store there is a fault, with or without the
  debugger. The debugger can still list it.
- **Is noticing Ctrl-C a "check between stops"?** We take that phrase to mean that no instruction is
  tested against the breakpoints. The machine pauses about once in a million instructions to pass on
  its output, with or without the debugger, and Ctrl-C is noticed then.

## What must always hold
1. Debugging never changes what my program does.
2. A listing shows my program's own bytes, and never a trap that the debugger planted.
3. When I've removed all my breakpoints, my code is exactly as it was loaded.
4. A breakpoint stops my program every time that its condition and its hit count say so, and at no
   other time.
5. Stepping over a call stops in the frame where I began, even if the call is recursive, and
   stepping out stops in its caller, unless a breakpoint comes first.
6. Between stops my program runs as fast as it does with no debugger.
