// Decides where each set goes in a frame. Offsets count from the start of the header, so those in
// the overflow area are negative, and a frame means the same wherever it lies.

import ./processor { Model, RegisterSet, set_count }

must not panic

pub const header_size = 384
pub const header_alignment = 64

// The header's last bytes, from this offset on, are a spare area for sets that are small enough.
pub const spare_offset = 192

// Where a set lies, from `start` to `end`. Zeros pad it from there to `padded_end`.
pub data Slot { start: i32, end: i32, padded_end: i32 }

const empty_slot = Slot { start: 0, end: 0, padded_end: 0 }
const largest_slot = 65536 + 64

// Both areas fill downward, as a stack does, so adding a set never moves another.
pub type Layout {
  pub readonly model: Model,
  slots: [Slot; set_count] = [empty_slot; set_count],

  // How many sets have been placed.
  pub readonly count: Size = 0,

  // The lowest offset that's in use in each area.
  pub readonly spare_start: i32 = header_size,
  pub readonly overflow_start: i32 = 0,
}
  claim @count
    == Int(@has(:matrix))
      + Int(@has(:vector))
      + Int(@has(:float))
      + Int(@has(:counter))
      + Int(@has(:mask))
  claim spare_offset <= @spare_start <= header_size and @spare_start % 16 == 0
  claim -@count * largest_slot <= @overflow_start <= 0 and @overflow_start % 16 == 0

  // Each set is whole and aligned, and lies in one of the two areas, clear of the older fields.
  claim every set: RegisterSet {
    if @has(set) { @is_sound(set) } else { @slot(set) == empty_slot }
  }

  // No two sets overlap.
  claim every a: RegisterSet {
    every b: RegisterSet {
      a == b or @slot(a).padded_end <= @slot(b).start or @slot(b).padded_end <= @slot(a).start
    }
  }

spec fn Layout.is_sound(self, set: RegisterSet) -> Bool {
  slot = @slot(set)
  @model.has(set)
    and slot.end - slot.start == @model.size_of(set)
    and slot.start % set.alignment == 0
    and slot.end <= slot.padded_end
    and ((@spare_start <= slot.start and slot.padded_end <= header_size)
      or (@overflow_start <= slot.start and slot.padded_end <= 0))
}

// Returns the layout of a frame that has only the core registers.
pub fn Layout.new(model: Model) -> Layout { Layout { model } }

pub fn Layout.has(self, set: RegisterSet) -> Bool { @slot(set).start != 0 }

// Where a set lies. The slot of an omitted set is empty.
pub fn Layout.slot(self, set: RegisterSet) -> Slot { @slots[Int(set)] }

// Gives a set the highest aligned place that's free in the spare area, or if it doesn't fit there,
// in the overflow area.
pub fn Layout.place(edit self, set: RegisterSet) {
  require @model.has(set), not @has(set)

  claim @model == old @model and @has(set) and @count == old @count + 1
  claim every other: RegisterSet { other == set or @slot(other) == (old self).slot(other) }

  size = @model.size_of(set)
  fits = size <= @spare_start - spare_offset
  edit area_start = if fits { @spare_start } else { @overflow_start }
  start = align_down(area_start - size, set.alignment)
  slot = Slot { start: i32(start), end: i32(start + size), padded_end: area_start }
  area_start = slot.start
  @slots[Int(set)] = slot
  @count += 1
}

pub inline fn align_down(offset: Int, alignment: Int) -> Int {
  require alignment.is_power_of_two()

  offset & ~(alignment - 1)
}
