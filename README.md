# regframe
Saves an interrupted task's registers in a compact frame on its stack, with only the register sets that are in use. A handler can read and edit them where they lie, and add a set that was omitted. Restoring checks the whole frame first. It's for a kernel or an emulator of the invented processor below.

Add it to a project with `stet add PATH_TO_THIS_FOLDER cpu/regframe`.

```stet
import cpu/regframe { Frame, Model, Registers }

fn main() {
  model = Model { has_float: true, vector_width: 16 }
  var task = Registers.new(model), stack = List.filled(4096, u8(0))
  task.write(:vector, 3, "sixteen bytes...")

  // The kernel saves the task, and keeps the receipt out of the handler's reach.
  receipt = regframe.save(task, edit stack, top: stack.size)

  // The handler skips an instruction, and sets a register that the task hadn't used.
  var frame = Frame.open(model, stack, receipt.header)
  frame.write_core(edit stack, :pc, frame.read_core(stack, :pc) +% 4)
  frame.add(edit stack, :float, floor: frame.start())
  frame.write(edit stack, :float, 0, F64(1.5).bits().le_bytes())

  // This fails if the frame is malformed, or changes a privileged bit.
  task = regframe.restore(receipt, stack)
  Console.print("{task.pc} {F64.from_bits(task.read(:float, 0).load_le64(0))}")  // 4 1.5
}
```

demo/main.stet goes further, with two frames that are refused. Build it with `stet build demo/main.stet -o tmp/demo`, and run `tmp/demo`.

| Call | What it does |
|-|-|
| `Registers.new(model)` | Makes a task's registers, with the fields `pc`, `status` and `general`. For the optional sets there are `read`, `write`, `edit_set`, `reset` and `is_in_use`. |
| `save(task, edit stack, top)` | Writes a frame below `top`, and returns a `Receipt`. Fails with `NoRoom` or `OutsideStack`. |
| `restore(receipt, stack)` | Returns the new registers. Fails with `Malformed` or `PrivilegedChange`. |
| `restore_into(edit task, receipt, stack)` | Does the same in place, reusing the task's memory. |
| `Frame.open(model, stack, header)` | Checks a frame, for a handler. Fails with `Malformed`. |
| `frame.read_core`, `write_core` | Read and write `:pc`, `:status` or `:general(n)`. |
| `frame.read`, `write`, `address_of` | Reach a register of a set. An omitted one reads as its initial value, and writing it fails with `Omitted`, or with `Malformed` if the frame has been damaged. |
| `frame.add(edit stack, set, floor)` | Adds an omitted set in its initial state, growing the frame no lower than `floor`. Fails with `NoRoom` or `Malformed`. |
| `max_frame_size(model)` | Says how much stack is enough for any frame. |

An address is an index into `stack`, so that slice should start at a multiple of 64. A handler that runs on the same stack has to keep its own data below `floor`, and a nested frame has to go there too. `receipt.start` is too high for one once a set has been added below it. Naming a register that the model lacks, or giving a value of the wrong width, is the caller's mistake and panics. `model.count_of(set)` and `model.width_of(set)` say what's there.

## The processor
Every model has `pc`, `status` and 16 general registers, of 64 bits each. The low byte of `status` is the task's own, and the other 56 bits are privileged. A `Model` says which of these sets it has as well.

| Set | Id | Registers | Bytes in each | Alignment | Initial state |
|-|-|-|-|-|-|
| `:matrix` | 1 | as many as its width | 8 to 256, in steps of 8 | 64 | zeros |
| `:vector` | 2 | 16 | 16 to 256, in steps of 16 | 64 | zeros |
| `:float` | 3 | 16 | 8 | 16 | zeros |
| `:counter` | 4 | 4 | 8 | 16 | zeros |
| `:mask` | 5 | 8, on a model with vectors | an eighth of a vector's | 16 | all bits set |

## The frame
The header is aligned to 64 bytes, and offsets count from its start. Numbers are little-endian.

| Offset | Size | What's there | In the older header |
|-:|-:|-|-|
| below 0 | varies | The overflow area, for sets that don't fit in the spare area | |
| 0 | 4 | `FRAM` | the same |
| 4 | 4 | The size of the overflow area | zeros |
| 8 | 144 | `pc`, `status` and the general registers | the same |
| 152 | 40 | A directory of up to five sets. An entry is an id (1 byte), a size (3) and a signed offset (4) | zeros |
| 192 | 192 | The spare area, for small sets | zeros |

So a handler that knows only the older header still works, if it leaves alone what used to be zeros, and a task that uses no set gets exactly that header. Sets are placed in the directory's order, each at the highest aligned place below those already in its area. Both areas grow down, so adding a set moves nothing. A frame is well formed only if it follows that rule, names no set twice or that the model lacks, and has zeros wherever it's unused. There's no checksum, since handlers may edit the registers.

A frame that has lost a set can still be well formed. So the receipt says where each set was saved, and restoring fails with `Malformed.lost_set` if one is no longer there.

## What's proved
- An unedited frame restores every register exactly.
- A set is omitted exactly when it holds its initial state, and an omitted set is restored to that state.
- Restoring succeeds exactly when the frame is well formed, still has the sets that were saved, and has the receipt's privileged bits. It then gives the registers that the frame holds. Otherwise it changes nothing, and fails with `Malformed` exactly when one of the first two is at fault.
- Whatever bytes a handler leaves on the stack, the task resumes with its own privileged bits or not at all.
- Whatever bytes a handler leaves on the stack, each set that the task was using is restored from where it was saved, or nothing is restored.
- Sets are aligned, and overlap neither each other nor the older header's fields.
- Whichever sets are saved or added, the header keeps the older one's size and fields. A task that uses no set gets exactly the older header. If an older handler writes straight to the core registers' bytes and leaves the privileged bits alone, what it wrote is restored, and so is every set.
- `save` succeeds exactly when `top` is in the stack and the frame fits below it. If it doesn't fit, `NoRoom` says exactly how much higher `top` has to be.
- `add` succeeds exactly when the frame is well formed, and the set is already there, fits in the spare area, or fits at or above `floor`. No set moves, and no other is added.
- `save` and `add` write only inside the frame, `add` doesn't grow it below `floor`, and neither writes anything if it fails.
- With `max_frame_size` bytes between `floor` and `top`, any task can be saved, and any sets can then be added in any order.
- A handler reads the values that would be restored, even in a set that was added through another `Frame`. A write to a set succeeds exactly when the set is in the frame, whichever `Frame` added it. A write to a set, `pc`, `status` or a general register changes that register alone, and is restored unless it changes a privileged bit. Adding a set changes no register.
- In `Registers`, `write` changes one register, `reset` changes one set, and writing a register through `edit_set` is the same as `write`.
- The sets' sizes, their places and what counts as well formed match the two tables above. documented.stet and older_header.stet state those in numbers of their own.
- No bytes on the stack can cause a panic. `save`, `Frame.open`, `read` and `add` never allocate, in a native build.

### Where the proofs stop
- What a `Frame` reads and writes is proved while its frame is still well formed, and has only had registers edited and sets added. If the frame is damaged or another is saved over it, open it again. Only `Frame.open`, `add` and restoring always check for damage.
- `has`, `start` and `address_of` go by the sets that were there when that `Frame` was opened, or when its `add` last succeeded. If another `Frame` may have added one since, open it again.
- The caller has to keep the receipt from the handler, give a `floor` above its own data and any nested frame, and start `stack` at a multiple of 64. Nothing checks those.
- Restoring has no floor. A handler that writes an entry by hand can make its set out of the bytes below the frame, so `stack` should hold nothing there that the task mustn't see.
- Damage to a register's bytes can't be told from an edit. Nor can damage to the entry of a set that a handler added, if it leaves a well-formed frame, since the receipt doesn't know of that set. NOTES.md has examples.

### Checked at run time
A call panics if it names a register that the model lacks, adds a set that it lacks, or gives a value of the wrong width. So does a `Frame`'s read or write on a stack that ends before the frame does, and `restore_into` with registers of another model.

### Only tested
- Which kind of `Malformed` a refusal gives, the bits in a `PrivilegedChange`, and the words of each message.

The tests also compare the package with hand-worked frames, and with a separate plain version of the format, under one handler and under two that take turns. They flip each bit of three frames, and a script runs every model with every choice of sets.

## Speed
These are from bench/main.stet, for the largest model on one x86-64 server. A plain copy of all its sets took 1,400 ns there.

| Sets in use | Frame's bytes | `save` | `restore` | `restore_into` |
|-|-:|-:|-:|-:|
| none | 384 | 11 ns | 20 ns | 13 ns |
| float and counter | 384 | 21 ns | 45 ns | 31 ns |
| vector and mask | 4,736 | 56 ns | 90 ns | 59 ns |
| all | 70,272 | 1,400 ns | 1,500 ns | 1,400 ns |

A set that was never written costs nothing. One that was written back to its initial state is scanned on each save, at about the speed of a copy, until it's `reset` or restored.
