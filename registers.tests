const model = Model { has_float: true, vector_width: 16 }

test "new registers hold their initial state" {
  registers = Registers.new(model)
  expect RegisterSet.all.all(set => not registers.is_in_use(set))
  expect registers.read(:float, 15) == [0; 8] and registers.read(:mask, 7) == [0xff, 0xff]
}

test "a write changes one register" {
  var registers = Registers.new(model)
  registers.write(:mask, 3, [1, 2])
  expect registers.read(:mask, 3) == [1, 2]
  expect registers.read(:mask, 2) == [0xff, 0xff] and registers.read(:mask, 4) == [0xff, 0xff]
  expect RegisterSet.all.filter(set => registers.is_in_use(set)) == [:mask]
  expect registers != Registers.new(model) and Registers.new(model) != registers
}

test "a set that's back in its initial state isn't in use, however it got there" {
  var registers = Registers.new(model)
  registers.edit_set(:vector)[255] = 9
  expect registers.is_in_use(:vector)
  if each(true, false) { registers.reset(:vector) } else { registers.write(:vector, 15, [0; 16]) }
  expect not registers.is_in_use(:vector)
  expect registers == Registers.new(model) and Registers.new(model) == registers
}

test "resetting or lending a set changes no other register" {
  var registers = Registers.new(model)
  registers.pc = 7
  registers.write(:mask, 3, [1, 2])
  before = registers
  expect registers.edit_set(:mask)[4..10] == [0xff, 0xff, 1, 2, 0xff, 0xff]
  expect registers.edit_set(:matrix).is_empty()
  registers.edit_set(:float).fill(9)
  registers.reset(:float)
  expect registers == before
}

test "registers differ if their models or any core register do" {
  var other = Registers.new(model)
  match each(0..4) {
    0 => other.pc = 1
    1 => other.status = 1
    2 => other.general[15] = 1
    else => other = Registers.new(Model {})
  }

  expect other != Registers.new(model)
}
