// What the tests in this folder build their tasks, stacks and nests from.
import ./regframe { Model, Nest, RegisterSet, Registers }

// The sets' sizes are matrix 64, vector 256, float 128, counter 32 and mask 16.
pub const model = Model { has_float: true, has_counter: true, vector_width: 16, matrix_width: 8 }

// Here they're matrix 256, vector 512, float 128, counter 32 and mask 32.
pub const wide = Model { ..model, vector_width: 32, matrix_width: 16 }

// A task that uses just these sets. None of their bytes is initial, and each differs from its
// neighbors and from that of a task with another id.
pub fn task(id: u8, sets: [RegisterSet] = [], on: Model = model) -> Registers {
  var made = Registers.new(on)
  made.pc = 0x1122_3344_5566_7700 + u64(id)
  made.status = 0x0305
  for number in 0..16 { made.general[number] = u64(100 * Int(id) + number) }
  for set in sets {
    for at in 0..on.size_of(set) {
      made.edit_set(set)[at] = u8(1 + (Int(id) + 32 * Int(set) + at) % 254)
    }
  }

  made
}

// The same task, with one register of a set changed.
pub fn edited(take changed: Registers, set: RegisterSet, number: Size, value: [u8]) -> Registers {
  changed.write(set, number, value)
  changed
}

// Task 1, with nothing in its sets but one vector.
pub const one_vector = edited(task(1), :vector, 1, "sixteen bytes...")

// No byte of a new stack is zero, so a test notices one that should have been cleared.
pub fn new_stack(size: Size = 2048) -> List<u8> { List.filled(size, u8(0xaa)) }

pub fn new_nest() -> Nest { Nest.new(model, floor: 256, top: 2048, max_depth: 3) }

pub fn roomy_nest() -> Nest { Nest.new(model, floor: 0, top: 2048, max_depth: 8) }

// Each level's header and limit, outermost first.
pub fn places(nest: Nest) -> List<(Int, Int)> {
  var found = List<(Int, Int)>()
  for level in 1..=nest.depth { found.push((nest.header(level), nest.limit(level))) }
  found
}

// The rest write a header's bytes by hand. Their offsets are written out, and mustn't be replaced
// by the code's constants.

// Rebuilds a header as an older handler would, with no sets.
pub fn wipe_sets(edit stack: [u8], header: Int) {
  stack[header..][4..8].fill(0)
  stack[header..][152..384].fill(0)
}

// Writes a first directory entry for `model`'s vectors, and an overflow size to match.
pub fn write_vectors_entry(edit stack: [u8], header: Int) {
  stack.store_le32(header + 4, 256)
  stack.store_le32(header + 152, 2 + 256 * 256)
  stack.store_le32(header + 156, u32.wrap(-256))
}
