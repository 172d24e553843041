fn laid_out(model: Model, sets: [RegisterSet]) -> Layout {
  var layout = Layout.new(model)
  for set in sets {
    if model.has(set) and not layout.has(set) { layout.place(set) }
  }

  layout
}

const full = Model { has_float: true, has_counter: true, vector_width: 48, matrix_width: 8 }

test "small sets go in the header, and the rest below it" {
  layout = laid_out(full, RegisterSet.all)
  expect RegisterSet.all.map(set => Int(layout.slot(set).start)) == [320, -768, 192, -800, -848]
  expect layout.spare_start == 192 and layout.overflow_start == -848 and layout.count == 5
}

test "a set with a stricter alignment is padded, in either area" {
  expect laid_out(full, [:counter, :matrix]).slot(:matrix)
    == Slot { start: 256, end: 320, padded_end: 352, entry: 1 }

  expect laid_out(full, [:float, :counter, :mask, :vector]).slot(:vector)
    == Slot { start: -832, end: -64, padded_end: -48, entry: 3 }
}

test "sets are aligned, apart, and clear of the older fields" (model: Model, sets: [RegisterSet]) {
  layout = laid_out(model, sets)
  for set in sets.filter(set => model.has(set)) {
    slot = layout.slot(set)
    expect slot.start % set.alignment == 0 and slot.end - slot.start == model.size_of(set)
    expect layout.overflow_start <= slot.start and slot.padded_end <= 0
      or spare_offset <= slot.start and slot.padded_end <= header_size

    for other in sets.filter(other => other != set and model.has(other)) {
      expect layout.slot(other).padded_end <= slot.start
        or slot.padded_end <= layout.slot(other).start
    }
  }
}

test "sets that are placed in their own order need no padding" (model: Model, sets: [RegisterSet]) {
  layout = laid_out(model, RegisterSet.all.filter(set => sets.has(set)))
  expect sets.all(set => layout.slot(set).end == layout.slot(set).padded_end)
}
