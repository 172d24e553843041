// A task's registers, outside any frame.

import ./processor { Model, RegisterSet, general_count, set_count }
import ./runs

must not panic

// A set's registers are stored one after another in its bank. The bank stays empty until the set is
// first written, so a set that a task never uses takes no memory, and no time to save or restore.
pub type Registers {
  pub readonly model: Model,
  pub pc: u64 = 0,
  pub status: u64 = 0,
  pub general: [u64; general_count] = [0; general_count],
  banks: [List<u8>; set_count] = [[], [], [], [], []],
}
  claim every set in RegisterSet.all {
    @banks[Int(set)].size == 0 or @banks[Int(set)].size == @model.size_of(set)
  }

// An empty bank equals one that's been filled with the initial state.
Registers is Equal {
  fn equals(self, other: Self) -> Bool {
    claim result == (@has_same_core(other) and @has_same_sets(other))

    @model == other.model
      and @pc == other.pc
      and @status == other.status
      and @general == other.general
      and RegisterSet.all.all(set => {
        if @is_in_use(set) { @bank(set) == other.bank(set) } else { not other.is_in_use(set) }
      })
  }
}

// Returns registers that are all in their initial state.
pub fn Registers.new(model: Model) -> Registers {
  claim result.model == model and every set: RegisterSet { result.is_initial(set) }
  claim result.pc == 0 and result.status == 0 and every value in result.general { value == 0 }

  Registers { model }
}

// Whether a set holds anything but its initial state.
pub fn Registers.is_in_use(self, set: RegisterSet) -> Bool {
  claim result == not @is_initial(set)

  not runs.is_run_of(@bank(set), set.initial_byte)
}

pub fn Registers.read(self, set: RegisterSet, number: Size) -> [u8] {
  require number < @model.count_of(set)

  claim result.size == @model.width_of(set)
  claim every at, byte in result { byte == @byte(set, number * result.size + at) }

  bank = @bank(set)
  if bank.is_empty() { return @model.initial_value(set) }
  width = @model.width_of(set)
  bank[number * width..number * width + width]
}

pub fn Registers.write(edit self, set: RegisterSet, number: Size, value: [u8]) {
  require number < @model.count_of(set), value.size == @model.width_of(set)

  claim @read(set, number) == value
  claim @is_edit_of(old self, set, number, value)

  start = number * value.size
  @edit_set(set)[start..start + value.size].copy_from(value)
}

// Lends all of a set's registers, one after another, to be changed in place.
pub fn Registers.edit_set(edit self, set: RegisterSet) -> edit [u8] {
  @fill_bank(set)
  @banks[Int(set)][..]
}

// Returns a set to its initial state, and keeps its memory for the next use.
pub fn Registers.reset(edit self, set: RegisterSet) {
  claim @is_initial(set) and @model == old @model and @has_same_core(old self)
  claim every other: RegisterSet {
    other == set
      or every at in 0..@model.size_of(other) { @byte(other, at) == (old self).byte(other, at) }
  }

  @banks[Int(set)].clear()
}

fn Registers.fill_bank(edit self, set: RegisterSet) {
  @banks[Int(set)].grow_to(@model.size_of(set), set.initial_byte)
}

// A set's bytes, which may be empty if it's in its initial state.
internal fn Registers.bank(self, set: RegisterSet) -> [u8] { @banks[Int(set)] }

// Overwrites a whole set.
internal fn Registers.load(edit self, set: RegisterSet, bytes: [u8]) {
  require bytes.size == @model.size_of(set)

  edit bank = @banks[Int(set)]
  bank.clear()
  bank.extend(bytes)
}

// The rest of this file is only for claims.

// A byte of a set, counting through its registers in order.
pub spec fn Registers.byte(self, set: RegisterSet, at: Int) -> u8 {
  @bank(set).get(at) else set.initial_byte
}

pub spec fn Registers.is_initial(self, set: RegisterSet) -> Bool {
  every at in 0..@model.size_of(set) { @byte(set, at) == set.initial_byte }
}

pub spec fn Registers.has_same_core(self, other: Registers) -> Bool {
  @pc == other.pc and @status == other.status and @general == other.general
}

pub spec fn Registers.has_same_sets(self, other: Registers) -> Bool {
  @model == other.model and every set: RegisterSet {
    every at in 0..@model.size_of(set) { @byte(set, at) == other.byte(set, at) }
  }
}

// Whether one register of a set has been given a value, and nothing else has changed.
pub spec fn Registers.is_edit_of(
  self,
  before: Registers,
  set: RegisterSet,
  number: Int,
  value: [u8],
) -> Bool {
  start = number * value.size
  @model == before.model and @has_same_core(before) and every other: RegisterSet {
    every at in 0..@model.size_of(other) {
      @byte(other, at)
        == if other == set and start <= at < start + value.size {
          value[at - start]
        } else {
          before.byte(other, at)
        }
    }
  }
}
