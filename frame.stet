// A handler's access to the registers in a frame, where they lie.

import ./format { Malformed }
import ./layout { Layout, Offsets, header_size }
import ./processor { Model, RegisterSet, general_count, set_count }
import ./registers { Registers }
import ./space { NoRoom }

must not panic

pub type GeneralNumber = Int where 0 <= it < general_count
pub type CoreRegister = pc | status | general(GeneralNumber)

// Says where a checked frame's registers are. It doesn't hold the stack, so give each method the
// one that the frame was opened on. If a set is added through another Frame, `read` and `write`
// find it. The methods that aren't given the stack don't until this one is opened again, or adds a
// set itself.
pub type Frame {
  pub readonly header: Size,
  layout: Layout,

  // A copy of the receipt's offsets, or zeros if the frame was opened by its address alone.
  internal readonly saved: Offsets,
}
  claim 0 <= @header + @layout.overflow_start

// The set isn't in the frame.
pub data Omitted { set: RegisterSet }

Omitted is Shown {
  fn text(self) -> Text { "the {@set.name} set isn't in the frame" }
}

// Checks the frame whose header is at an address. Its privileged bits are left for `restore`. This
// can't know which sets were saved, so its `add` may put back one that was lost, and hide the loss.
// A kernel that has the receipt should use `regframe.open`.
pub fn Frame.open(model: Model, stack: [u8], header: Int) -> Frame fails Malformed {
  claim never allocates
  claim succeeds
    == any plan: Layout { plan.model == model and format.is_frame(stack, header, plan) }
  claim if succeeds {
    result.header == header
      and result.model() == model
      and format.is_frame(stack, header, result.layout)
      and every set: RegisterSet { not result.was_saved_with(set) }
  }

  Frame.open_saved(model, stack, header, [0; set_count])
}

// Does the same for a frame whose sets are known to have been saved at these offsets.
internal fn Frame.open_saved(model: Model, stack: [u8], header: Int, saved: Offsets) -> Frame
    fails Malformed {
  plan = format.check_frame(model, stack, header)
  Frame { header, layout: plan, saved }
}

pub fn Frame.model(self) -> Model { @layout.model }

// The frame's lowest address.
pub fn Frame.start(self) -> Int { @header + @layout.overflow_start }

// The address just past the frame.
pub fn Frame.end(self) -> Int { @header + header_size }

pub fn Frame.has(self, set: RegisterSet) -> Bool { @layout.has(set) }

fn Frame.was_saved_with(self, set: RegisterSet) -> Bool { @saved[Int(set)] != 0 }

pub fn Frame.read_core(self, stack: [u8], register: CoreRegister) -> u64 {
  require @end() <= stack.size

  claim every latest: Frame {
    every task: Registers {
      if @leads_to(latest) and latest.holds(stack, task) { result == core_value(task, register) }
    }
  }

  stack.load_le64(@header + offset_of(register))
}

pub fn Frame.write_core(self, edit stack: [u8], register: CoreRegister, value: u64) {
  require @end() <= stack.size

  claim format.differs_only_in(old stack, stack, @start(), @end())
  claim every latest: Frame {
    every before: Registers {
      every after: Registers {
        if @leads_to(latest)
            and latest.holds(old stack, before)
            and is_core_edit(before, after, register, value) {
          latest.holds(stack, after)
        }
      }
    }
  }

  stack.store_le64(@header + offset_of(register), value)

  // The frame stays well formed. Saying so first keeps the proof quick.
  prove every latest: Frame {
    if @leads_to(latest) and latest.is_on(old stack) { latest.is_on(stack) }
  } by {
    format.the_core_can_hold_anything(old stack, stack, @header, latest.layout)
  }
}

fn offset_of(register: CoreRegister) -> Int {
  match register {
    :pc => format.pc_offset
    :status => format.status_offset
    :general(number) => format.general_offset + 8 * number
  }
}

// Where a register of an optional set starts on the stack, or none if the set is omitted.
pub fn Frame.address_of(self, set: RegisterSet, number: Size) -> Int? {
  require number < @model().count_of(set)

  claim (result is not none) == @has(set)
  claim if result is some(address) {
    address == @header + @layout.slot(set).start + number * @model().width_of(set)
      and address + @model().width_of(set) <= @header + @layout.slot(set).end
  }

  if not @has(set) { return none }
  @header + @layout.slot(set).start + number * @model().width_of(set)
}

// Lends the value that a register will be restored to, which is its initial one if its set is
// omitted. If the frame has been damaged since it was opened, nothing will be restored, and the
// value means nothing.
pub fn Frame.read(self, stack: [u8], set: RegisterSet, number: Size) -> [u8] {
  from stack
  require @end() <= stack.size, number < @model().count_of(set)

  claim never allocates
  claim every latest: Frame {
    every task: Registers {
      if @leads_to(latest) and latest.holds(stack, task) { result == task.read(set, number) }
    }
  }

  // Sets never move, so the frame is only checked again if this one is missing and there's a new
  // one.
  if not @has(set) and format.has_entry(stack, @header, @layout.count) {
    reopened = Frame.open(@model(), stack, @header) catch _ { return @model().initial_value(set) }
    return reopened.read_as_opened(stack, set, number)
  }

  @read_as_opened(stack, set, number)
}

// Reads a register by the sets that this Frame knows of.
fn Frame.read_as_opened(self, stack: [u8], set: RegisterSet, number: Size) -> [u8] {
  from stack
  require @end() <= stack.size, number < @model().count_of(set)

  claim every latest: Frame {
    every task: Registers {
      if @leads_to(latest) and latest.holds(stack, task) and @has(set) == latest.has(set) {
        result == task.read(set, number)
      }
    }
  }

  address = @address_of(set, number) else return @model().initial_value(set)
  stack[address..address + @model().width_of(set)]
}

// Overwrites a register where it lies. A failure changes nothing.
pub fn Frame.write(self, edit stack: [u8], set: RegisterSet, number: Size, value: [u8])
    fails Omitted | Malformed {
  require @end() <= stack.size,
    number < @model().count_of(set),
    value.size == @model().width_of(set)

  // It succeeds exactly if the set is in the frame, whichever Frame added it.
  claim every latest: Frame {
    if @leads_to(latest) and latest.is_on(old stack) {
      (if latest.has(set) { succeeds } else { fails Omitted(_) })
        and format.differs_only_in(old stack, stack, latest.start(), latest.end())
    }
  }

  // Even in a damaged frame, a set that this Frame knows of is written inside it.
  claim if @has(set) {
    succeeds and format.differs_only_in(old stack, stack, @start(), @end())
  }

  claim if fails { stack == old stack }

  claim every latest: Frame {
    every before: Registers {
      every after: Registers {
        if succeeds
            and @leads_to(latest)
            and latest.holds(old stack, before)
            and after.is_edit_of(before, set, number, value) {
          latest.holds(stack, after)
        }
      }
    }
  }

  // Sets never move, so the frame is only checked again if this one seems to be missing.
  current = if @has(set) { self } else { Frame.open(@model(), stack, @header) }
  address = current.address_of(set, number) else fail Omitted { set }
  stack[address..address + value.size].copy_from(value)
  prove every latest: Frame {
    if @leads_to(latest) and latest.is_on(old stack) {
      latest.is_on(stack) and every task: Registers {
        format.holds_core(stack, @header, task) == format.holds_core(old stack, @header, task)
      }
    }
  } by {
    format.a_set_can_hold_anything(old stack, stack, @header, latest.layout, set)
  }

  prove every latest: Frame {
    every before: Registers {
      every after: Registers {
        if @leads_to(latest)
            and latest.holds(old stack, before)
            and after.is_edit_of(before, set, number, value) {
          every other: RegisterSet {
            format.holds_set(stack, @header, latest.layout, after, other)
          }
        }
      }
    }
  } by {
    format.a_write_edits_one_register(
      old stack,
      stack,
      @header,
      latest.layout,
      before,
      after,
      set,
      number,
      value,
      address,
    )
  }
}

// Adds an omitted set in its initial state, and does nothing if the set is already there. No other
// register moves. If the header has no room, the frame grows downward, so `floor` says how far down
// the stack is free. The handler's own data has to lie below that. A floor below 0 counts as 0. A
// set that's known to have been saved, and is gone, is refused as lost. A failure changes nothing.
pub fn Frame.add(edit self, edit stack: [u8], set: RegisterSet, floor: Int)
    fails NoRoom | Malformed {
  require @model().has(set)

  claim never allocates
  claim if fails { stack == old stack and identical(self, old self) }
  claim if succeeds {
    @has(set)
      and @header == old @header
      and @model() == (old self).model()
      and @saved == old @saved
      and format.is_frame(stack, @header, @layout)
  }

  claim every task: Registers {
    if (old self).holds(old stack, task) { @holds(stack, task) }
  }

  // Only a well-formed frame is added to.
  claim if succeeds {
    any before: Layout {
      before.model == @model() and format.is_frame(old stack, @header, before)
    }
  }

  // It then writes only inside the frame, grows it no lower than the floor, and changes no
  // register.
  claim every before: Layout {
    if succeeds and before.model == @model() and format.is_frame(old stack, @header, before) {
      format.differs_only_in(old stack, stack, @start(), @end())
        and (@layout.overflow_start == before.overflow_start or floor <= @start())
        and format.holds_the_same(old stack, before, stack, @layout, @header)
    }
  }

  // A well-formed frame is refused only for a lost set, or else if it would have to grow below the
  // floor. No set moves, and no other is added.
  claim every before: Layout {
    if before.model == @model() and format.is_frame(old stack, @header, before) {
      start = start_with(before, @header, set)
      if before.has(set) {
        succeeds and @layout == before and stack == old stack
      } else if @was_saved_with(set) {
        fails Malformed(reason) and reason == :lost_set(set)
      } else if before.fits_in_spare(set) or max(floor, 0) <= start {
        succeeds and @start() == start and @layout.adds_to(before, set)
      } else {
        fails NoRoom(short) and short.missing == min(max(floor, 0) - start, Int.max_value())
      }
    }
  }

  // Each other Frame that was open on it still is.
  claim every other: Frame {
    if succeeds
        and other.header == @header
        and other.model() == @model()
        and other.is_open_on(old stack) {
      other.leads_to(self)
    }
  }

  // The directory is read again, or a set that was added through another Frame would be lost.
  var plan = format.check_frame(@model(), stack, @header)
  if not plan.has(set) {
    // Putting back a saved set would hide its loss, and the task would resume with it reset.
    if @was_saved_with(set) { fail Malformed.lost_set(set) }
    before = plan
    plan.place(set)
    start = @header + plan.slot(set).start
    if start < @header { space.check_fit(start, max(floor, 0)) }
    write_new_set(edit stack, @header, before, plan, set)
  }

  @layout = plan
}

fn write_new_set(edit stack: [u8], header: Int, before: Layout, plan: Layout, set: RegisterSet) {
  proved require 0 <= header + plan.overflow_start, header + header_size <= stack.size
  proved require before.count < set_count

  // Callers always meet this condition, but a `proved require` that calls a function would stop a
  // kernel that must not panic from being released. See "Changing the package" in README.md.
  claim if format.is_frame(old stack, header, before) and plan.adds_to(before, set) {
    format.is_frame(stack, header, plan)
      and format.holds_the_same(old stack, before, stack, plan, header)
  }

  claim format.differs_only_in(old stack, stack, header + plan.overflow_start, header + header_size)

  prove every other: RegisterSet {
    if plan.adds_to(before, set) and other != set {
      format.entry_for(plan, other) == format.entry_for(before, other)
    }
  }

  slot = plan.slot(set)
  stack[header + slot.start..header + slot.end].fill(set.initial_byte)
  stack[header + slot.end..header + slot.padded_end].fill(0)
  stack.store_le64(
    header + format.directory_offset + format.entry_size * before.count,
    format.entry_for(plan, set),
  )
  stack.store_le32(header + format.overflow_size_offset, u32(-plan.overflow_start))

  // Only the new entry has changed. Saying so keeps the proof quick.
  prove every number in 0..set_count {
    format.entry_at(stack, header, number)
      == if number == before.count {
        format.entry_for(plan, set)
      } else {
        format.entry_at(old stack, header, number)
      }
  }
}

// The rest of this file is only for claims.

// Whether the stack has this frame, well formed, and with no set that this Frame doesn't know of.
pub spec fn Frame.is_on(self, stack: [u8]) -> Bool { format.is_frame(stack, @header, @layout) }

// Whether it also has exactly these registers in it.
pub spec fn Frame.holds(self, stack: [u8], task: Registers) -> Bool {
  @is_on(stack) and format.holds(stack, @header, @layout, task)
}

// Whether each set that has one of these offsets is still there.
pub spec fn Frame.keeps(self, saved: Offsets) -> Bool { @layout.keeps(saved) }

// Whether `latest` is this same frame, with any sets that have been added to it since.
pub spec fn Frame.leads_to(self, latest: Frame) -> Bool {
  @header == latest.header and @layout.leads_to(latest.layout)
}

// Whether the stack has this frame, well formed, though sets may have been added to it since.
pub spec fn Frame.is_open_on(self, stack: [u8]) -> Bool {
  any latest: Layout {
    @layout.leads_to(latest) and format.is_frame(stack, @header, latest)
  }
}

// Where a frame would start once an omitted set was added.
pub spec fn start_with(plan: Layout, header: Int, set: RegisterSet) -> Int {
  start = header + plan.overflow_start
  if plan.fits_in_spare(set) { return start }
  (start - plan.model.size_of(set)).floor_div(set.alignment) * set.alignment
}

spec fn core_value(task: Registers, register: CoreRegister) -> u64 {
  match register {
    :pc => task.pc
    :status => task.status
    :general(number) => task.general[number]
  }
}

// Whether one core register has been given a value, and nothing else has changed.
spec fn is_core_edit(
  before: Registers,
  after: Registers,
  register: CoreRegister,
  value: u64,
) -> Bool {
  after.has_same_sets(before)
    and after.pc == (if register is :pc { value } else { before.pc })
    and after.status == (if register is :status { value } else { before.status })
    and every number in 0..general_count {
      after.general[number]
        == if register is :general(edited) and edited == number {
          value
        } else {
          before.general[number]
        }
    }
}
