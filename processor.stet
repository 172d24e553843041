// The invented processor: its register sets, and how they vary between models.

must not panic

pub const general_count = 16
pub const set_count = 5
pub const widest_register = 256

// A task may change only the low byte of its status word, which holds its condition flags and its
// rounding mode. The other bits, such as supervisor mode and the interrupt mask, are privileged.
pub const privileged_mask: u64 = 0xffff_ffff_ffff_ff00

// The optional sets. A set is in its initial state when each of its bytes is `initial_byte`. The
// order is part of the frame's format, and it puts the strictest alignment first so that a new
// frame needs no padding.
pub table RegisterSet | alignment: Int | initial_byte: u8 {
  matrix              | 64             | 0x00
  vector              | 64             | 0x00
  float               | 16             | 0x00
  counter             | 16             | 0x00
  mask                | 16             | 0xff
}

// Both are in bytes.
pub type VectorWidth = Int where 16 <= it <= widest_register and it % 16 == 0
pub type MatrixWidth = Int where 8 <= it <= widest_register and it % 8 == 0

// Says which sets a processor has, and how wide they are. `Model {}` has only the core registers.
pub data Model {
  has_float: Bool = false,
  has_counter: Bool = false,
  vector_width: VectorWidth? = none,  // A model with vectors has masks too.
  matrix_width: MatrixWidth? = none,
}

pub type Width = Int where 0 <= it <= widest_register
pub type SetSize = Int where 0 <= it <= widest_register * widest_register

pub fn Model.has(self, set: RegisterSet) -> Bool { @width_of(set) > 0 }

// The size in bytes of each register in a set, or 0 if this model lacks the set.
pub fn Model.width_of(self, set: RegisterSet) -> Width {
  match set {
    :matrix => @matrix_width else 0
    :vector => @vector_width else 0
    :float => if @has_float { 8 } else { 0 }
    :counter => if @has_counter { 8 } else { 0 }
    :mask => (@vector_width else 0) / 8  // A mask has a bit for each byte of a vector.
  }
}

// How many registers a set has, or 0 if this model lacks the set.
pub fn Model.count_of(self, set: RegisterSet) -> Width {
  if not @has(set) { return 0 }
  match set {
    :matrix => @width_of(set)  // The matrix is square, and each row is a register.
    :vector | :float => 16
    :counter => 4
    :mask => 8
  }
}

// The size in bytes of a whole set.
pub fn Model.size_of(self, set: RegisterSet) -> SetSize {
  claim (result > 0) == @has(set)
  claim result % set.alignment == 0

  @count_of(set) * @width_of(set)
}

const zeros = [u8(0x00); widest_register]
const ones = [u8(0xff); widest_register]

// The value that each register of a set has in its initial state.
pub fn Model.initial_value(self, set: RegisterSet) -> [u8] {
  from constants

  claim result.size == @width_of(set) and every byte in result { byte == set.initial_byte }

  if set.initial_byte == 0 { zeros[..@width_of(set)] } else { ones[..@width_of(set)] }
}
