// Decides where each set goes in a frame. Offsets count from the start of the header, so those in
// the overflow area are negative, and a frame means the same wherever it lies.

import ./processor { Model, RegisterSet, set_count }

must not panic

pub const header_size = 384
pub const header_alignment = 64

// The header's last bytes, from this offset on, are a spare area for sets that are small enough.
pub const spare_offset = 192

// Where a set lies, from `start` to `end`. Zeros pad it from there to `padded_end`. `entry` counts
// the sets that were placed before it, so it's the number of the set's entry in the directory.
pub data Slot { start: i32, end: i32, padded_end: i32, entry: i32 }

// Where each set starts, in the order of `RegisterSet.all`, with 0 for one that's omitted.
pub type Offsets = [i32; set_count]

const empty_slot = Slot { start: 0, end: 0, padded_end: 0, entry: 0 }
const largest_slot = 65536 + 64

// Both areas fill downward, as a stack does, so adding a set never moves another.
pub type Layout {
  pub readonly model: Model,
  slots: [Slot; set_count] = [empty_slot; set_count],

  // How many sets have been placed.
  pub readonly count: Size = 0,

  // The lowest offset that's in use in each area.
  pub readonly spare_start: i32 = header_size,
  pub readonly overflow_start: i32 = 0,
}
  claim @count
    == Int(@has(:matrix))
      + Int(@has(:vector))
      + Int(@has(:float))
      + Int(@has(:counter))
      + Int(@has(:mask))
  claim spare_offset <= @spare_start <= header_size and @spare_start % 16 == 0
  claim -@count * largest_slot <= @overflow_start <= 0 and @overflow_start % 16 == 0

  // Each set is whole and aligned, and lies in one of the two areas, clear of the older fields.
  claim every set: RegisterSet {
    if @has(set) { @is_sound(set) } else { @slot(set) == empty_slot }
  }

  // No two sets overlap.
  claim every a: RegisterSet {
    every b: RegisterSet {
      a == b or @slot(a).padded_end <= @slot(b).start or @slot(b).padded_end <= @slot(a).start
    }
  }

  // The sets are numbered from 0, and each is where the ones before it left room.
  claim every a: RegisterSet {
    every b: RegisterSet {
      if a != b and @has(a) and @has(b) { @slot(a).entry != @slot(b).entry }
    }
  }

  claim every entry in 0..@count {
    any set: RegisterSet { @is_entry(set, entry) }
  }
  claim @spare_start == @spare_before(@count) and @overflow_start == @overflow_before(@count)
  claim every set: RegisterSet {
    entry = @slot(set).entry
    if @has(set) {
      0 <= entry < @count
        and follows_rule(
          @slot(set),
          @model.size_of(set),
          set.alignment,
          @spare_before(entry),
          @overflow_before(entry),
        )
    }
  }

spec fn Layout.is_sound(self, set: RegisterSet) -> Bool {
  slot = @slot(set)
  @model.has(set)
    and slot.end - slot.start == @model.size_of(set)
    and slot.start % set.alignment == 0
    and slot.end <= slot.padded_end
    and ((@spare_start <= slot.start and slot.padded_end <= header_size)
      or (@overflow_start <= slot.start and slot.padded_end <= 0))
}

// Returns the layout of a frame that has only the core registers.
pub fn Layout.new(model: Model) -> Layout { Layout { model } }

pub fn Layout.has(self, set: RegisterSet) -> Bool { @slot(set).start != 0 }

// Where a set lies. The slot of an omitted set is empty.
pub fn Layout.slot(self, set: RegisterSet) -> Slot { @slots[Int(set)] }

pub fn Layout.offsets(self) -> Offsets {
  claim every set: RegisterSet { result[Int(set)] == @slot(set).start }

  var starts: Offsets = [0; set_count]
  for position, slot in @slots { starts[position] = slot.start }
  starts
}

// Gives a set the highest aligned place that's free in the spare area, or if it doesn't fit there,
// in the overflow area.
pub fn Layout.place(edit self, set: RegisterSet) {
  require @model.has(set), not @has(set)

  claim @adds_to(old self, set)

  // Placing the same sets in the same order gives the same layout.
  claim every whole: Layout {
    if (old self).leads_to(whole) and whole.is_entry(set, old @count) { @leads_to(whole) }
  } by {
    starts_agree(old self, whole)
  }

  size = @model.size_of(set)
  fits = size <= @spare_start - spare_offset
  edit area_start = if fits { @spare_start } else { @overflow_start }
  start = align_down(area_start - size, set.alignment)
  slot = Slot {
    start: i32(start),
    end: i32(start + size),
    padded_end: area_start,
    entry: i32(@count),
  }

  area_start = slot.start
  @slots[Int(set)] = slot
  @count += 1
}

pub inline fn align_down(offset: Int, alignment: Int) -> Int {
  require alignment.is_power_of_two()

  offset & ~(alignment - 1)
}

// The rest of this file is only for claims.

// Whether a slot is the highest aligned place for a set, given where each area started before.
spec fn follows_rule(slot: Slot, size: Int, alignment: Int, spare: Int, overflow: Int) -> Bool {
  slot.padded_end == (if spare - size >= spare_offset { spare } else { overflow })
    and slot.end == slot.start + size
    and slot.end <= slot.padded_end < slot.end + alignment
    and (if alignment == 64 { slot.start % 64 == 0 } else { slot.start % 16 == 0 })
}

// Whether this is an earlier layout with one more set, and nothing moved.
pub spec fn Layout.adds_to(self, before: Layout, set: RegisterSet) -> Bool {
  slot = @slot(set)
  @model == before.model
    and not before.has(set)
    and @is_entry(set, before.count)
    and @count == before.count + 1
    and (every other: RegisterSet { other == set or @slot(other) == before.slot(other) })
    and follows_rule(
      slot,
      @model.size_of(set),
      set.alignment,
      before.spare_start,
      before.overflow_start,
    )
    and @spare_start == (if slot.start > 0 { slot.start } else { before.spare_start })
    and @overflow_start == (if slot.start < 0 { slot.start } else { before.overflow_start })
}

pub spec fn Layout.fits_in_spare(self, set: RegisterSet) -> Bool {
  @spare_start - @model.size_of(set) >= spare_offset
}

// Whether each set that has one of these offsets is still there.
pub spec fn Layout.keeps(self, saved: Offsets) -> Bool {
  every set: RegisterSet { saved[Int(set)] == 0 or @slot(set).start == saved[Int(set)] }
}

pub spec fn Layout.is_unpadded(self) -> Bool {
  every set: RegisterSet { @slot(set).end == @slot(set).padded_end }
}

pub spec fn Layout.is_entry(self, set: RegisterSet, entry: Int) -> Bool {
  @has(set) and @slot(set).entry == entry
}

// Whether this is what another layout was when only its first few sets had been placed.
pub spec fn Layout.leads_to(self, whole: Layout) -> Bool {
  @model == whole.model and @count <= whole.count and every set: RegisterSet {
    @slot(set) == if whole.slot(set).entry < @count { whole.slot(set) } else { empty_slot }
  }
}

// Where each area started when only the first few sets had been placed.
pub spec fn Layout.spare_before(self, count: Int) -> Int {
  min(
    min(
      min(@in_spare(:matrix, count), @in_spare(:vector, count)),
      min(@in_spare(:float, count), @in_spare(:counter, count)),
    ),
    @in_spare(:mask, count),
  )
}

pub spec fn Layout.overflow_before(self, count: Int) -> Int {
  min(
    min(
      min(@in_overflow(:matrix, count), @in_overflow(:vector, count)),
      min(@in_overflow(:float, count), @in_overflow(:counter, count)),
    ),
    @in_overflow(:mask, count),
  )
}

spec fn Layout.in_spare(self, set: RegisterSet, count: Int) -> Int {
  if @slot(set).start > 0 and @slot(set).entry < count { @slot(set).start } else { header_size }
}

spec fn Layout.in_overflow(self, set: RegisterSet, count: Int) -> Int {
  if @slot(set).start < 0 and @slot(set).entry < count { @slot(set).start } else { 0 }
}

pub proof fn starts_agree(part: Layout, whole: Layout) {
  claim if part.leads_to(whole) {
    part.spare_start == whole.spare_before(part.count)
      and part.overflow_start == whole.overflow_before(part.count)
  }
}

pub proof fn arrives(part: Layout, whole: Layout) {
  claim if part.leads_to(whole) and part.count == whole.count { part == whole }
}

// The most room that the first few sets can take, which is their sizes, each rounded up to 64.
pub spec fn Layout.room_before(self, count: Int) -> Int {
  @rounded_size_before(:matrix, count)
    + @rounded_size_before(:vector, count)
    + @rounded_size_before(:float, count)
    + @rounded_size_before(:counter, count)
    + @rounded_size_before(:mask, count)
}

spec fn Layout.rounded_size_before(self, set: RegisterSet, count: Int) -> Int {
  if @has(set) and @slot(set).entry < count { (@model.size_of(set) + 63) / 64 * 64 } else { 0 }
}

// Whatever the sets' order, the overflow area takes no more than that.
pub proof fn overflow_is_bounded(plan: Layout, count: Int) {
  require 0 <= count <= plan.count
  decreases count

  claim -plan.overflow_before(count) <= plan.room_before(count)

  if count == 0 { return }
  overflow_is_bounded(plan, count - 1)
  prove every set: RegisterSet {
    if plan.is_entry(set, count - 1) { -plan.overflow_before(count) <= plan.room_before(count) }
  } by {
    prove plan.overflow_before(count) == min(plan.overflow_before(count - 1), plan.slot(set).start)
    one_slot_is_bounded(
      plan.slot(set),
      plan.model.size_of(set),
      set.alignment,
      plan.spare_before(count - 1),
      plan.overflow_before(count - 1),
      plan.room_before(count - 1),
    )
  }
}

proof fn one_slot_is_bounded(
  slot: Slot,
  size: Int,
  alignment: Int,
  spare: Int,
  overflow: Int,
  room: Int,
) {
  require follows_rule(slot, size, alignment, spare, overflow), alignment == 16 or alignment == 64
  require 0 <= size, 0 <= room, -overflow <= room, room % 64 == 0

  claim -slot.start <= room + (size + 63) / 64 * 64
}
