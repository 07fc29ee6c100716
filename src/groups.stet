// What the machine's fast loop can do in one pass.

// An instruction in the form that's quickest to run. V is register b plus n, as in README.md.
pub type Action =
  | mov  // a = V. Adding or subtracting a constant is this too, with a as b.
  | add
  | sub
  | mul  // Shifting left by a constant is this too.
  | div
  | mod
  | mask   // and
  | merge  // or
  | xor
  | shl
  | shr
  | load
  | loadb
  | store
  | storeb
  | push
  | pop
  | drop    // A pop into r0.
  | probe   // A load or a division into r0, which can only fault.
  | branch  // Any unsigned comparison.
  | signed  // Any signed one.
  | stray   // An unsigned branch to where no instruction starts.
  | strays  // A signed one.
  | jmp
  | call
  | ret
  | jmpreg  // A jump or a call whose address comes from a register.
  | callreg
  | putc
  | putn
  | trap     // The program's own.
  | planted  // A trap that has displaced the slot's instruction.
  | walk     // The top of a loop that walk.stet can run.
  | slow     // Anything rare, which is left to the plain step.

pub inline fn Action.sets_a(self) -> Bool {
  self is :mov | :add | :sub | :mul | :div | :mod | :mask | :merge | :xor | :shl | :shr | :load
    | :loadb | :pop
}

pub inline fn Action.writes(self) -> Bool { self is :store | :storeb | :push }

// Nothing runs on past one of these in the same pass.
pub inline fn Action.always_jumps(self) -> Bool { self is :jmp | :call | :ret }

pub const max_steps = 5

// The operand of an action that's the result of the one before it. That's passed on in one of the
// host's registers, since reading it back from memory takes as long as several instructions.
pub type Link = unlinked | a | b

pub data Step { action: Action = :slow, link: Link = :unlinked }

pub data Recipe { steps: [Step; max_steps] = [Step {}; max_steps], size: Size = 0 }

pub inline fn Recipe.step(self, position: Int) -> Step? {
  if position < @size { @steps[position] } else { none }
}

// What each group does, in the order of `Group.all`.
pub const recipes: List<Recipe> = Group.all.map(group => Recipe.of(group.name))

fn Recipe.of(name: Str) -> Recipe {
  var recipe = Recipe {}
  for word in name.split('_') {
    edit step = recipe.steps[recipe.size]
    if Link.from_name(word) is some(link) {
      step.link = link
    } else {
      step.action = Action.from_name(word) else panic("a group's name is made of actions and links")
      recipe.size += 1
    }
  }

  recipe
}

// The groups that start with each action.
const starting_with: List<List<Group>> =
  Action.all.map(action => Group.all.filter(group => recipes[Int(group)].steps[0].action == action))

// For each group and each n, the longest group that does no more than its first n + 1 steps.
const shortened: List<List<Group>> = recipes.map(recipe => List.filled_by(max_steps, room => {
  starting_with[Int(recipe.steps[0].action)]
      .filter(group => recipes[Int(group)].size <= room + 1 and recipes[Int(group)].starts(recipe))
      .max_by(group => recipes[Int(group)].size)
    else panic("each action is a group")
}))

fn Recipe.starts(self, other: Recipe) -> Bool {
  other.steps[..other.size].starts_with(@steps[..@size])
}

pub spec fn Group.recipe(self) -> Recipe {
  opaque

  claim result.is_sound() by { tables_are_sound(self, 0, :slow) }

  recipes[Int(self)]
}

pub spec fn Recipe.is_sound(self) -> Bool {
  1 <= @size <= max_steps
    and @steps[0].link is :unlinked
    and every i in 0..@size - 1 { not @steps[i].action.always_jumps() }
}

pub spec fn Recipe.is_start_of(self, other: Recipe) -> Bool {
  @size <= other.size and every i in 0..min(@size, max_steps) { @steps[i] == other.steps[i] }
}

// The first is the action by itself.
pub inline fn Action.groups(self) -> [Group] {
  claim result.size > 0 and result[0].recipe().size == 1
  claim every group in result { group.recipe().steps[0].action == self }

  proof tables_are_sound(:slow, 0, self)
  starting_with[Int(self)]
}

// Returns as much of the group as fits in `room` slots.
pub inline fn Group.within(self, room: Size) -> Group {
  require room > 0
  claim result.recipe().size <= room and result.recipe().is_start_of(@recipe())
  claim if room >= @recipe().size { result == self }

  proof tables_are_sound(self, min(room, max_steps) - 1, :slow)
  shortened[Int(self)][min(room, max_steps) - 1]
}

// The build tests each entry of the tables, and the proofs use its answer.
const are_tables_sound: Bool = test_tables()

fn test_tables() -> Bool {
  every group in 0..Group.all.size {
    every room in 0..max_steps { has_sound_entries(group, room) }
  } and every action in 0..Action.all.size { has_sound_groups(action) }
}

fn has_sound_entries(group: Int, room: Int) -> Bool {
  whole = recipes.get(group) else return false
  short = (shortened.get(group) else return false).get(room) else return false
  part = recipes.get(Int(short)) else return false
  1 <= whole.size <= max_steps
    and whole.steps[0].link is :unlinked
    and (every i in 0..whole.size - 1 { not whole.steps[i].action.always_jumps() })
    and part.size <= min(room + 1, whole.size)
    and (every i in 0..part.size { part.steps[i] == whole.steps[i] })
    and (room + 1 < whole.size or Int(short) == group)
}

fn has_sound_groups(action: Int) -> Bool {
  found = starting_with.get(action) else return false
  first = found.first() else return false
  recipes.get(Int(first))?.size == 1 and every i in 0..found.size {
    recipes.get(Int(found[i])) is some(recipe) and Int(recipe.steps[0].action) == action
  }
}

proof fn tables_are_sound(group: Group, room: Int, action: Action) {
  require 0 <= room < max_steps
  claim has_sound_entries(Int(group), room) and has_sound_groups(Int(action))

  prove are_tables_sound
}

// Neighboring instructions that run in one pass, which ends early if one of them jumps. A group's
// name is its definition: its actions in order, with `a` or `b` before any that has that link. So
// `load_b_add` is a load, and then an add whose register b is the one that was loaded.
//
// Any list that has each action by itself gives the same answers. The rest are common in
// handwritten programs. With more than 256 in all, a slot would outgrow its 32 bytes.
pub type Group =
  // Each action by itself.
  | mov
  | add
  | sub
  | mul
  | div
  | mod
  | mask
  | merge
  | xor
  | shl
  | shr
  | load
  | loadb
  | store
  | storeb
  | push
  | pop
  | drop
  | probe
  | branch
  | signed
  | stray
  | strays
  | jmp
  | call
  | ret
  | jmpreg
  | callreg
  | putc
  | putn
  | trap
  | planted
  | walk
  | slow
  // Arithmetic on a copy, and then more on the result.
  | mov_b_mov
  | mov_a_add
  | mov_a_sub
  | mov_a_mul
  | mov_a_mod
  | mov_a_mask
  | mov_a_merge
  | mov_a_xor
  | mov_a_shr
  | add_a_add
  | add_a_xor
  | add_a_mask
  | mul_a_add
  | mul_a_xor
  | mul_a_mask
  | xor_a_add
  | xor_a_xor
  | xor_a_mask
  | mask_a_add
  | mask_a_xor
  | add_a_mul
  | xor_a_mul
  | add_a_mod
  | mul_a_mod
  | shr_a_mask
  | shr_a_merge
  | shr_a_xor
  | mul_a_merge
  | merge_a_xor
  | merge_a_add
  | add_b_mov
  | mul_b_mov
  | xor_b_mov
  | mask_b_mov
  | shr_b_mov
  | mul_b_add
  | mul_b_xor
  | mul_b_merge
  | shr_b_add
  | shr_b_xor
  | shr_b_merge
  | add_b_add
  | xor_b_add
  | mod_b_add
  | mov_a_mul_b_xor
  | mov_a_shr_b_xor
  | mov_a_mul_b_add
  | mov_a_shr_b_merge
  // Other arithmetic.
  | mov_mov
  | mov_add
  | mov_mul
  | mov_xor
  | mov_shr
  | mov_mask
  | add_mov
  | mul_mov
  | xor_mov
  | shr_mov
  | mask_mov
  | merge_mov
  | mod_mov
  | sub_mov
  | add_add
  | mul_shr
  | shr_mul
  | mask_shr
  | mov_mov_mov
  | mov_a_mul_shr_a_merge
  | mov_a_shr_mul_a_merge
  // Working out an address.
  | mov_b_load
  | mov_b_loadb
  | mov_b_store
  | mov_b_storeb
  | add_b_load
  | add_b_loadb
  | add_b_store
  | add_b_storeb
  | mul_b_load
  | mul_b_loadb
  | mul_b_store
  | mul_b_storeb
  | mov_a_mul_b_load
  | mov_a_mul_b_mov_b_load
  | mov_a_add_b_load
  // Using what was loaded, and storing a result.
  | load_b_mov
  | load_b_add
  | load_b_xor
  | loadb_b_mov
  | loadb_b_add
  | loadb_b_xor
  | load_a_mul
  | load_a_add
  | load_a_store
  | loadb_a_storeb
  | mov_a_store
  | add_a_store
  | xor_a_store
  | mov_a_storeb
  // Other loads and stores.
  | load_mov
  | loadb_mov
  | store_mov
  | storeb_mov
  | mov_load
  | mov_loadb
  | mov_store
  | mov_storeb
  | load_load
  | load_store
  | store_store
  | store_load
  | loadb_loadb
  | store_add
  | storeb_add
  | store_store_mov
  // Testing a result, or comparing with a constant.
  | mov_a_branch
  | add_a_branch
  | mask_a_branch
  | load_a_branch
  | loadb_a_branch
  | mov_b_branch
  | mul_b_branch
  | load_b_branch
  | loadb_b_branch
  | mod_a_branch
  | sub_a_branch
  | mov_a_mask_a_branch
  | mov_a_signed
  | load_a_signed
  | mov_b_signed
  | load_b_signed
  | load_load_a_branch
  | load_load_b_branch
  | load_load_a_signed
  | load_load_b_signed
  | load_mov_b_branch
  | loadb_mov_b_branch
  | add_mov_b_branch
  | mov_a_add_a_branch
  // Other tests.
  | mov_branch
  | add_branch
  | shr_branch
  | xor_branch
  | load_branch
  | store_branch
  | storeb_branch
  | branch_branch
  | branch_mov
  | branch_add
  | branch_xor
  | branch_load
  | branch_loadb
  | branch_store
  | branch_storeb
  | branch_push
  | branch_jmp
  | branch_ret
  | branch_load_a_branch
  | branch_load_b_branch
  | branch_loadb_a_branch
  | mov_b_branch_mov
  // The end of a loop.
  | mov_mov_a_branch
  | add_mov_a_branch
  | xor_mov_a_branch
  | load_mov_a_branch
  | store_mov_a_branch
  | storeb_mov_a_branch
  | storeb_add_a_branch
  | store_add_a_branch
  | store_store_mov_a_branch
  | mov_mov_b_branch
  | store_mov_mov_b_branch
  | storeb_mov_mov_b_branch
  | store_mov_mov_a_branch
  | storeb_mov_mov_a_branch
  | branch_mov_a_branch
  | mov_jmp
  | add_jmp
  | store_jmp
  | storeb_jmp
  | mov_mov_jmp
  | store_mov_jmp
  | storeb_mov_jmp
  | storeb_add_jmp
  | store_mov_mov_jmp
  | branch_storeb_add_jmp
  | branch_storeb_mov_jmp
  | loadb_a_branch_mov_a_branch
  // Calls, and the stack.
  | mov_call
  | push_call
  | pop_call
  | load_call
  | store_call
  | mov_ret
  | add_ret
  | xor_ret
  | pop_ret
  | load_ret
  | store_ret
  | push_push
  | push_mov
  | mov_push
  | pop_pop
  | pop_push
  | pop_mov
  | pop_b_add
  | pop_a_add
  | mov_mov_call
  | push_mov_call
  | push_push_mov_call
  | pop_mov_call
  | pop_push_mov_call
  | pop_b_add_ret
  | pop_a_add_ret
  | pop_pop_ret
  | load_mov_ret
  | mov_b_store_store
  | mov_b_branch_push
  | mov_b_branch_ret
  | mov_b_branch_push_mov_call
  | branch_push_mov_call
  | store_mov_call
  | load_b_mov_call
