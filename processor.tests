test "the sizes of the sets, on the smallest and largest models" {
  small = Model { has_counter: true, vector_width: 16, matrix_width: 8 }
  large = Model { has_float: true, vector_width: 256, matrix_width: 256 }
  expect RegisterSet.all.map(set => Int(small.size_of(set))) == [64, 256, 0, 32, 16]
  expect RegisterSet.all.map(set => Int(large.size_of(set))) == [65536, 4096, 128, 0, 256]
}

test "the plainest model has no optional registers" {
  set = each(RegisterSet.all)
  expect not Model {}.has(set) and Model {}.count_of(set) == 0
}

test "an initial value is the set's initial byte, repeated" (model: Model, set: RegisterSet) {
  expect RegisterSet.all.size == set_count
  expect model.initial_value(set) == List.filled(model.width_of(set), set.initial_byte)
}
