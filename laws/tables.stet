// README.md's tables, and proofs that the code follows them. The other claims share their numbers
// with the code, so these are written out, and mustn't be replaced by the code's constants.
import ../format { is_zero }
import ../layout { Layout }
import ../processor { Model, RegisterSet }

spec data Row { id: Int, count: Int, width: Int, alignment: Int, initial: Int }

// A set's row in the table of sets. Its width is 0 if the model lacks it.
spec fn row_of(model: Model, set: RegisterSet) -> Row {
  matrix = model.matrix_width else 0
  vector = model.vector_width else 0
  float = if model.has_float { 8 } else { 0 }
  counter = if model.has_counter { 8 } else { 0 }
  match set {
    :matrix => Row { id: 1, count: matrix, width: matrix, alignment: 64, initial: 0 }
    :vector => Row { id: 2, count: 16, width: vector, alignment: 64, initial: 0 }
    :float => Row { id: 3, count: 16, width: float, alignment: 16, initial: 0 }
    :counter => Row { id: 4, count: 4, width: counter, alignment: 16, initial: 0 }
    :mask => Row { id: 5, count: 8, width: vector / 8, alignment: 16, initial: 0xff }
  }
}

pub proof fn sets_match_the_table(model: Model, set: RegisterSet) {
  spec row = row_of(model, set)

  claim model.has(set) == (row.width > 0) and model.width_of(set) == row.width
  claim model.count_of(set) == if model.has(set) { row.count } else { 0 }
  claim model.size_of(set) == row.count * row.width
  claim set.alignment == row.alignment and set.initial_byte == row.initial
}

// A set is aligned, and is as high as it can be below the earlier sets in its area. That's the
// spare area, from 192 to 384, if it fits there, and otherwise the overflow area, below 0.
pub proof fn places_follow_the_rule(plan: Layout, set: RegisterSet) {
  require plan.has(set)

  spec row = row_of(plan.model, set)
  spec slot = plan.slot(set)
  spec size = row.count * row.width
  spec spare = lowest_before(plan, slot.entry, 192, 384)
  spec overflow = lowest_before(plan, slot.entry, Int.min_value(), 0)

  claim slot.padded_end == if spare - size >= 192 { spare } else { overflow }
  claim slot.end == slot.start + size and slot.start % row.alignment == 0
  claim 0 <= slot.padded_end - slot.end < row.alignment
  claim (192 <= slot.start and slot.padded_end <= 384) or slot.padded_end <= 0

  sets_match_the_table(plan.model, set)
}

// Each area starts at its lowest set.
pub proof fn areas_hold_only_their_sets(plan: Layout) {
  claim plan.spare_start == lowest_before(plan, 5, 192, 384)
  claim plan.overflow_start == lowest_before(plan, 5, Int.min_value(), 0)
}

// The lowest start of the first few sets that lie between two offsets, or `high` if there are none.
spec fn lowest_before(plan: Layout, count: Int, low: Int, high: Int) -> Int {
  var lowest = high
  for set in RegisterSet.all {
    slot = plan.slot(set)
    if plan.has(set) and slot.entry < count and low <= slot.start {
      lowest = min(lowest, slot.start)
    }
  }

  lowest
}

// What the other claims call a well-formed frame is exactly what the table of offsets describes.
pub proof fn frames_match_the_table(stack: [u8], header: Int, plan: Layout) {
  claim format.is_frame(stack, header, plan) == is_documented_frame(stack, header, plan)

  if header + plan.overflow_start < 0 or header + 384 > stack.size { return }
  prove every set: RegisterSet {
    if plan.has(set) {
      format.is_listed(stack, header, plan, set) == is_in_directory(stack, header, plan, set)
    }
  } by {
    entries_match_the_table(stack, header, plan, set)
  }

  unused_entries_are_zero(stack, header, plan.count)
}

spec fn is_documented_frame(stack: [u8], header: Int, plan: Layout) -> Bool {
  0 <= header + plan.overflow_start
    and header + 384 <= stack.size
    and header % 64 == 0
    and has_magic(stack, header)
    and stack.load_le32(header + 4) == -plan.overflow_start
    and (every set: RegisterSet {
      not plan.has(set) or is_in_directory(stack, header, plan, set)
    })
    and is_zero(stack, header + 152 + 8 * plan.count, header + 192)
    and is_zero(stack, header + 192, header + plan.spare_start)
}

spec fn has_magic(stack: [u8], header: Int) -> Bool {
  require 0 <= header, header + 4 <= stack.size

  stack[header] == 'F'
    and stack[header + 1] == 'R'
    and stack[header + 2] == 'A'
    and stack[header + 3] == 'M'
}

// Whether a set's entry has its id, its size and its signed offset, and its padding is zero.
spec fn is_in_directory(stack: [u8], header: Int, plan: Layout, set: RegisterSet) -> Bool {
  require 0 <= header + plan.overflow_start, header + 384 <= stack.size, plan.has(set)

  row = row_of(plan.model, set)
  slot = plan.slot(set)
  is_entry(stack, header + 152 + 8 * slot.entry, row.id, row.count * row.width, slot.start)
    and is_zero(stack, header + slot.end, header + slot.padded_end)
}

spec fn is_entry(stack: [u8], at: Int, id: Int, size: Int, offset: Int) -> Bool {
  require 0 <= at, at + 8 <= stack.size

  stack[at] == id
    and stack[at + 1] + 0x100 * stack[at + 2] + 0x1_0000 * stack[at + 3] == size
    and stack.load_le32(at + 4) == if offset < 0 { offset + 0x1_0000_0000 } else { offset }
}

proof fn entries_match_the_table(stack: [u8], header: Int, plan: Layout, set: RegisterSet) {
  require 0 <= header + plan.overflow_start, header + 384 <= stack.size, plan.has(set)

  claim format.is_listed(stack, header, plan, set) == is_in_directory(stack, header, plan, set)

  row = row_of(plan.model, set)
  slot = plan.slot(set)
  size = plan.model.size_of(set)
  at = header + 152 + 8 * slot.entry
  offset = if slot.start < 0 { slot.start + 0x1_0000_0000 } else { Int(slot.start) }
  sets_match_the_table(plan.model, set)
  prove row.id == Int(set) + 1
  prove format.entry_for(plan, set) == row.id + 0x100 * size + 0x1_0000_0000 * offset
  prove stack.load_le64(at) == stack.load_le32(at) + 0x1_0000_0000 * stack.load_le32(at + 4)
}

proof fn unused_entries_are_zero(stack: [u8], header: Int, count: Int) {
  require 0 <= header, header + 384 <= stack.size, 0 <= count <= 5
  decreases 5 - count

  claim is_zero(stack, header + 152 + 8 * count, header + 192)
    == every unused in count..5 { format.entry_at(stack, header, unused) == 0 }

  if count == 5 { return }
  unused_entries_are_zero(stack, header, count + 1)
}
