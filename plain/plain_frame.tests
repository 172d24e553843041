// A slow, plain version of the format. It shares no code or constants with the package, so that one
// slip can't change both.
import regframe { Frame, Malformed, Model, NoRoom, NoSuchLevel, Overrun, RegisterSet, Registers }

pub data PlainSet { id: Int, width: Int, alignment: Int, initial: u8, bytes: List<u8> }

// Sets one byte, and returns the number and the new value of the register that it's in.
pub fn PlainSet.poke(edit self, pick: u16, byte: u8) -> (Size, List<u8>) {
  at = Int(pick) % @bytes.size
  @bytes[at] = byte
  (at / @width, copy @bytes[at / @width * @width..][..@width])
}

// The core registers are pc, status and then the general ones. `order` is the sets in the frame.
pub data Plain { core: List<u64>, sets: Map<RegisterSet, PlainSet>, order: List<RegisterSet> = [] }

pub fn Plain.new(model: Model) -> Plain {
  matrix = model.matrix_width else 0
  vector = model.vector_width else 0
  rows: List<(RegisterSet, Int, Int, Int, Int, u8)> = [
    (:matrix, 1, matrix, matrix, 64, 0),
    (:vector, 2, 16, vector, 64, 0),
    (:float, 3, 16, if model.has_float { 8 } else { 0 }, 16, 0),
    (:counter, 4, 4, if model.has_counter { 8 } else { 0 }, 16, 0),
    (:mask, 5, 8, vector / 8, 16, 0xff),
  ]

  var sets = Map<RegisterSet, PlainSet>()
  for (set, id, count, width, alignment, initial) in rows {
    if width == 0 { continue }
    sets[set] = PlainSet {
      id,
      width,
      alignment,
      initial,
      bytes: List.filled(count * width, initial),
    }
  }

  Plain { core: List.filled(18, u64(0)), sets }
}

// What a byte of a frame is for.
pub type Use = structure | core(Int) | register(RegisterSet, Int)

// Returns the frame's bytes, lowest address first, each with its use.
pub fn Plain.frame(self) -> List<(u8, Use)> {
  zero: (u8, Use) = (0, :structure)
  var spare = List<(u8, Use)>(), overflow = List<(u8, Use)>(), directory = List<u8>()
  for name in @order {
    set = @sets[name]
    var block = List<(u8, Use)>()
    for at, byte in set.bytes { block.push((byte, :register(name, at))) }
    is_small = spare.size + block.size <= 192
    edit area = if is_small { spare } else { overflow }
    while (block.size + area.size) % set.alignment != 0 { block.push(zero) }
    area = block + area
    directory.push(u8(set.id))
    directory.extend(u32(set.bytes.size).le_bytes()[..3])
    directory.put_le32(u32.wrap(if is_small { 384 - area.size } else { -area.size }))
  }

  var frame = copy overflow
  for byte in concat(["FRAM", u32(overflow.size).le_bytes()]) { frame.push((byte, :structure)) }
  for number, value in @core {
    for at, byte in value.le_bytes() { frame.push((byte, :core(8 * number + at))) }
  }

  for byte in directory { frame.push((byte, :structure)) }
  frame.grow_to(overflow.size + 384 - spare.size, zero)
  frame + spare
}

// The frame's lowest address.
pub fn Plain.start(self, header: Int) -> Int { header + 384 - @frame().size }

pub const old_byte: u8 = 0xaa

pub fn Plain.stack(self, size: Int, header: Int) -> List<u8> {
  frame = @frame().map(pair => pair.0)
  List.filled(header + 384 - frame.size, old_byte)
    + frame
    + List.filled(size - header - 384, old_byte)
}

// How far below the frame's end a set starts, or none if it's omitted.
pub fn Plain.depth_of(self, name: RegisterSet) -> Int? {
  frame = @frame()
  frame.size - try frame.find_where(pair => pair.1 == :register(name, 0))
}

pub fn Plain.with_set(self, name: RegisterSet) -> Plain {
  Plain { ..self, order: if @order.has(name) { @order } else { @order + [name] } }
}

// The rest of this file runs the package beside the plain version, and compares them.

pub type CoreNumber = Int where 0 <= it < 18
pub type Step = set_core(CoreNumber, u64) | poke(RegisterSet, u16, u8) | add(RegisterSet)

// Takes the steps in both, as the task would before it's interrupted.
pub fn run_task(model: Model, steps: [Step]) -> (Registers, Plain) {
  var task = Registers.new(model), plain = Plain.new(model)
  for step in steps {
    match step {
      :set_core(number, value) => {
        plain.core[number] = value
        match number {
          0 => task.pc = value
          1 => task.status = value
          else => task.general[number - 2] = value
        }
      }
      :poke(name, pick, byte) => if edit plain.sets.get(name) is some(set) {
        (number, value) = set.poke(pick, byte)
        task.write(name, number, value)
      }
      :add(_) => {}
    }
  }

  for name, set in plain.sets {
    if set.bytes.any(byte => byte != set.initial) { plain.order.push(name) }
  }

  (task, plain)
}

pub fn Plain.matches(self, registers: Registers) -> Bool {
  var core: List<u64> = [registers.pc, registers.status]
  core.extend(registers.general)
  core == @core and @sets.all((name, set) => {
    var bytes = List<u8>()
    for number in 0..set.bytes.size / set.width { bytes.extend(registers.read(name, number)) }
    bytes == set.bytes
  })
}

pub fn Plain.is_read_by(self, frame: Frame, stack: [u8]) -> Bool {
  frame.read_core(stack, :pc) == @core[0] and @sets.all((name, set) => {
    var bytes = List<u8>()
    for number in 0..set.bytes.size / set.width { bytes.extend(frame.read(stack, name, number)) }
    bytes == set.bytes
  })
}

// Adds a set if there's room above the floor, and returns whether there was. `add` makes the
// package's call, which has to succeed too, or else be refused by the right number of bytes.
pub fn Plain.add_beside(
  edit self,
  name: RegisterSet,
  header: Int,
  floor: Int,
  add: fn() fails NoSuchLevel | Malformed | Overrun | NoRoom,
) -> Bool {
  grown = @with_set(name)
  start = grown.start(header)
  if (0 <= start and floor <= start) or start == @start(header) {
    add()
    self = grown
    return true
  }

  expect add() fails NoRoom(short)
    and short.missing == (max(floor, 0).checked_sub(start) else Int.max_value())
  false
}
