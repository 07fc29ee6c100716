// What the machine's fast loop can do in one pass.

// An instruction in the form that's quickest to run. V is register b plus n, as in README.md.
pub type Action =
  | mov  // a = V. Adding or subtracting a constant is this too, with a as b.
  | add
  | sub
  | mul  // Shifting left by a constant is this too.
  | div
  | mod
  | mask   // and
  | merge  // or
  | xor
  | shl
  | shr
  | load
  | loadb
  | store
  | storeb
  | push
  | pop
  | branch  // Any unsigned comparison.
  | signed  // Any signed one.
  | jmp
  | call
  | ret
  | jmpreg  // A jump or a call whose address comes from a register.
  | callreg
  | putc
  | putn
  | trap
  | slow  // Anything rare, which is left to the plain loop.
