// The least that a kernel does. test/release_kernels.sh releases it with the package added.
import regframe { Model, Registers }

must not panic

fn main() {
  var stack = List.filled(2048, u8(0))
  receipt = regframe.save(Registers.new(Model {}), edit stack, 2048)
  _ = regframe.restore(receipt, stack)
}
