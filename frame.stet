// A handler's access to the registers in a frame, where they lie.

import ./format { Malformed }
import ./layout { Layout, header_size }
import ./processor { Model, RegisterSet, general_count }

must not panic

pub type GeneralNumber = Int where 0 <= it < general_count
pub type CoreRegister = pc | status | general(GeneralNumber)

// Says where a checked frame's registers are. It doesn't hold the stack, so give each method the
// one that the frame was opened on. It doesn't learn of a set that's added through another Frame
// until it's opened again, or adds a set itself.
pub type Frame { pub readonly header: Size, layout: Layout }
  claim 0 <= @header + @layout.overflow_start

// The set isn't in the frame.
pub data Omitted { set: RegisterSet }

Omitted is Shown {
  fn text(self) -> Text { "the {@set.name} set isn't in the frame" }
}

// The stack is short of space by this many bytes.
pub data NoRoom { missing: Int }

NoRoom is Shown {
  fn text(self) -> Text { "the stack is {@missing} bytes too small" }
}

// Checks the frame whose header is at an address. Its privileged bits are left for `restore`.
pub fn Frame.open(model: Model, stack: [u8], header: Int) -> Frame fails Malformed {
  claim never allocates

  plan = format.check_frame(model, stack, header)
  Frame { header, layout: plan }
}

pub fn Frame.model(self) -> Model { @layout.model }

// The frame's lowest address.
pub fn Frame.start(self) -> Int { @header + @layout.overflow_start }

// The address just past the frame.
pub fn Frame.end(self) -> Int { @header + header_size }

pub fn Frame.has(self, set: RegisterSet) -> Bool { @layout.has(set) }

pub fn Frame.read_core(self, stack: [u8], register: CoreRegister) -> u64 {
  require @end() <= stack.size

  stack.load_le64(@header + offset_of(register))
}

pub fn Frame.write_core(self, edit stack: [u8], register: CoreRegister, value: u64) {
  require @end() <= stack.size

  stack.store_le64(@header + offset_of(register), value)
}

fn offset_of(register: CoreRegister) -> Int {
  match register {
    :pc => format.pc_offset
    :status => format.status_offset
    :general(number) => format.general_offset + 8 * number
  }
}

// Where a register of an optional set starts on the stack, or none if the set is omitted.
pub fn Frame.address_of(self, set: RegisterSet, number: Size) -> Int? {
  require number < @model().count_of(set)

  if not @has(set) { return none }
  @header + @layout.slot(set).start + number * @model().width_of(set)
}

// Lends the value that a register will be restored to, which is its initial one if its set is
// omitted.
pub fn Frame.read(self, stack: [u8], set: RegisterSet, number: Size) -> [u8] {
  from stack
  require @end() <= stack.size, number < @model().count_of(set)

  address = @address_of(set, number) else return @model().initial_value(set)
  stack[address..address + @model().width_of(set)]
}

pub fn Frame.write(self, edit stack: [u8], set: RegisterSet, number: Size, value: [u8])
    fails Omitted {
  require @end() <= stack.size,
    number < @model().count_of(set),
    value.size == @model().width_of(set)

  address = @address_of(set, number) else fail Omitted { set }
  stack[address..address + value.size].copy_from(value)
}

// Adds an omitted set in its initial state, and does nothing if the set is already there. No other
// register moves. If the header has no room, the frame grows downward, so `floor` says how far down
// the stack is free. The handler's own data has to lie below that. A failure changes nothing.
pub fn Frame.add(edit self, edit stack: [u8], set: RegisterSet, floor: Size)
    fails NoRoom | Malformed {
  require @model().has(set)

  claim never allocates

  // The directory is read again, or a set that was added through another Frame would be lost.
  var plan = format.check_frame(@model(), stack, @header)
  if not plan.has(set) {
    entry = @header + format.directory_offset + format.entry_size * plan.count
    plan.place(set)
    slot = plan.slot(set)
    start = @header + slot.start
    if slot.start < 0 and start < floor { fail NoRoom { missing: floor - start } }

    stack[start..@header + slot.end].fill(set.initial_byte)
    stack[@header + slot.end..@header + slot.padded_end].fill(0)
    stack.store_le64(entry, format.entry_for(plan, set))
    stack.store_le32(@header + format.overflow_size_offset, u32(-plan.overflow_start))
  }

  @layout = plan
}
