// A task's registers, outside any frame.

import ./processor { Model, RegisterSet, general_count, set_count }
import ./runs

must not panic

// A set's registers are stored one after another in its bank. The bank stays empty until the set is
// first written, so a set that a task never uses takes no memory, and no time to save or restore.
pub type Registers {
  pub readonly model: Model,
  pub pc: u64 = 0,
  pub status: u64 = 0,
  pub general: [u64; general_count] = [0; general_count],
  banks: [List<u8>; set_count] = [[], [], [], [], []],
}
  claim every set in RegisterSet.all {
    @banks[Int(set)].size == 0 or @banks[Int(set)].size == @model.size_of(set)
  }

// An empty bank equals one that's been filled with the initial state.
Registers is Equal {
  fn equals(self, other: Self) -> Bool {
    @model == other.model
      and @pc == other.pc
      and @status == other.status
      and @general == other.general
      and RegisterSet.all.all(set => {
        if @is_in_use(set) { @bank(set) == other.bank(set) } else { not other.is_in_use(set) }
      })
  }
}

// Returns registers that are all in their initial state.
pub fn Registers.new(model: Model) -> Registers { Registers { model } }

// Whether a set holds anything but its initial state.
pub fn Registers.is_in_use(self, set: RegisterSet) -> Bool {
  not runs.is_run_of(@bank(set), set.initial_byte)
}

pub fn Registers.read(self, set: RegisterSet, number: Size) -> [u8] {
  require number < @model.count_of(set)

  bank = @bank(set)
  if bank.is_empty() { return @model.initial_value(set) }
  width = @model.width_of(set)
  bank[number * width..number * width + width]
}

pub fn Registers.write(edit self, set: RegisterSet, number: Size, value: [u8]) {
  require number < @model.count_of(set), value.size == @model.width_of(set)

  start = number * value.size
  @edit_set(set)[start..start + value.size].copy_from(value)
}

// Lends all of a set's registers, one after another, to be changed in place.
pub fn Registers.edit_set(edit self, set: RegisterSet) -> edit [u8] {
  @fill_bank(set)
  @banks[Int(set)][..]
}

// Returns a set to its initial state, and keeps its memory for the next use.
pub fn Registers.reset(edit self, set: RegisterSet) { @banks[Int(set)].clear() }

fn Registers.fill_bank(edit self, set: RegisterSet) {
  @banks[Int(set)].grow_to(@model.size_of(set), set.initial_byte)
}

// A set's bytes, which may be empty if it's in its initial state.
internal fn Registers.bank(self, set: RegisterSet) -> [u8] { @banks[Int(set)] }

// Overwrites a whole set.
internal fn Registers.load(edit self, set: RegisterSet, bytes: [u8]) {
  require bytes.size == @model.size_of(set)

  edit bank = @banks[Int(set)]
  bank.clear()
  bank.extend(bytes)
}
