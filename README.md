# regframe
Saves an interrupted task's registers in a compact frame on its stack, with only the register sets that are in use. A handler can read and edit them where they lie, and add a set that was omitted. Restoring checks the whole frame first. A nest keeps the frames of nested interrupts apart. It's for a kernel or an emulator of the invented processor below.

Add it to a project with `stet add PATH_TO_THIS_FOLDER cpu/regframe`. A program that says `must not panic` can be released with it, if its own code shows that its arguments are valid, as those in test/kernels do.

```stet
import cpu/regframe { Model, Registers }

fn main() {
  model = Model { has_float: true, vector_width: 16 }
  var task = Registers.new(model), stack = List.filled(4096, u8(0))
  task.write(:vector, 3, "sixteen bytes...")

  // The kernel saves the task and opens its frame. It hands that over, and keeps the receipt.
  receipt = regframe.save(task, edit stack, top: stack.size)
  var frame = regframe.open(receipt, stack)

  // The handler skips an instruction, and sets a register that the task hadn't used.
  frame.write_core(edit stack, :pc, frame.read_core(stack, :pc) +% 4)
  frame.add(edit stack, :float, floor: frame.start())
  frame.write(edit stack, :float, 0, F64(1.5).bits().le_bytes())

  // This fails if the frame is malformed, or changes a privileged bit.
  task = regframe.restore(receipt, stack)
  Console.print("{task.pc} {F64.from_bits(task.read(:float, 0).load_le64(0))}")  // 4 1.5
}
```

demo/main.stet goes further, with two frames that are refused. Build it with `stet build demo/main.stet -o tmp/demo`, and run `tmp/demo`.

| Call | What it does |
|-|-|
| `Registers.new(model)` | Makes a task's registers, with the fields `pc`, `status` and `general`. For the optional sets there are `read`, `write`, `edit_set`, `reset` and `is_in_use`. |
| `save(task, edit stack, top)` | Writes a frame below `top`, and returns a `Receipt`. Fails with `NoRoom` or `OutsideStack`. |
| `restore(receipt, stack)` | Returns the new registers. Fails with `Malformed` or `PrivilegedChange`. |
| `restore_into(edit task, receipt, stack)` | Does the same in place, reusing the task's memory. |
| `open(receipt, stack)` | Checks a frame, and returns a `Frame` to hand to a handler, which can't alter the receipt through it. Fails with `Malformed`. |
| `Frame.open(model, stack, header)` | Does the same by the address alone. It can't know what was saved, so its `add` can hide the loss of a set. |
| `frame.read_core`, `write_core` | Read and write `:pc`, `:status` or `:general(n)`. |
| `frame.read`, `write`, `address_of` | Reach a register of a set. An omitted one reads as its initial value, and writing it fails with `Omitted`, or with `Malformed` if the frame has been damaged. |
| `frame.add(edit stack, set, floor)` | Adds an omitted set in its initial state, growing the frame no lower than `floor`. Fails with `Malformed`, then `Malformed.lost_set` if that set was saved and is gone, then `NoRoom`. |
| `max_frame_size(model)` | Says how much stack is enough for any frame. |

An address is an index into `stack`, so that slice should start at a multiple of 64. A handler that runs on the same stack has to keep its own data below `floor`. A floor below 0 counts as 0, here and in a nest, and `NoRoom` then counts from 0 too. If handlers can be interrupted, use a nest, since `receipt.start` is too high for a nested frame once a set has been added below it. Naming a register that the model lacks, or giving a value of the wrong width, is the caller's mistake and panics. `model.count_of(set)` and `model.width_of(set)` say what's there.

## Nesting interrupts
A `Nest` saves each interrupt as a *level*, counting from 1, outermost first. The kernel keeps it out of the handlers' reach, and it can't be copied. Each level has a *limit*, which is the lowest address that its frame may grow to. Its handler's data and any inner level lie below that.

```stet
import cpu/regframe { Model, Nest, Registers }

fn main() {
  model = Model { has_float: true, vector_width: 16 }
  var live = Registers.new(model), stack = List.filled(2048, u8(0))
  var nest = Nest.new(model, floor: 256, top: stack.size, max_depth: 3)

  // A task is interrupted. It hasn't used its vectors, but a handler may need to give it some.
  live.pc = 0x1000
  outer = nest.enter(live, edit stack, room_for: [:vector])

  // Its handler keeps 100 bytes of its own below that level's limit, and is interrupted too.
  live.pc = 0x2000
  _ = nest.enter(live, edit stack, lowest_used: nest.limit(outer) - 100)

  // The inner handler edits the task's frame. Sets are added through the nest, and not the Frame.
  nest.add(edit stack, outer, :vector)
  nest.open(stack, outer).write(edit stack, :vector, 0, "sixteen bytes...")

  // The first handler resumes, and then the task.
  nest.leave_into(edit live, stack)
  Console.print("0x{live.pc.hex(4)}")  // 0x2000
  nest.leave_into(edit live, stack)
  vector = live.read(:vector, 0).utf8_lossy()
  Console.print("0x{live.pc.hex(4)} {vector}")  // 0x1000 sixteen bytes...
}
```

That's demo/nesting.stet. Run it with `stet run demo/nesting.stet`.

| Call | What it does | Why it's refused, in order |
|-|-|-|
| `Nest.new(model, floor, top, max_depth)` | Makes an empty nest, with all the memory that it will need. | |
| `nest.depth`, `header(level)`, `limit(level)` | Say how many levels there are, and where one lies. | `NoSuchLevel` |
| `enter(task, edit stack, room_for, lowest_used)` | Saves a new innermost level, and returns its number. The last two arguments are optional. | `NestFull`, `OutsideStack`, `NoRoom` |
| `open(stack, level)` | Returns a `Frame` for any level. | `NoSuchLevel`, `Malformed`, `Overrun` |
| `add(edit stack, level, set)` | Adds a set, with the level's limit as the floor. A set that no room was kept for is added if it fits. | As for `open`, then `lost_set` if that set was saved and is gone, then `NoRoom` |
| `leave(stack)`, `leave_into(edit task, stack)` | Restore the innermost level, and remove it. | `NestEmpty`, `Malformed` (or `lost_set`), `Overrun`, `PrivilegedChange` |
| `unwind(depth)` | Drops the deeper levels. It restores and writes nothing. | `NoSuchDepth` |

- A frame is saved below the lowest of the nest's top, the innermost level's limit, and `lowest_used`, which is the lowest address that the running handler uses. What's on the stack makes no difference.
- Its limit is its start rounded down to 64, less the size, rounded up to 64, of each set in `room_for` that it omits and that isn't *small*. A set is small if it fits in what the saved sets have left of the header's spare area. A set that's named twice counts once. The limit never changes, and entering is refused if it would be under the floor.
- If the small sets that are named and omitted could push one another out of the spare area, they all lower the limit too. That's when their sizes add up to more than is left of it. If the matrix is one of them, each size is first rounded up to 64, to allow for padding. So for a task that uses no set, naming float and counter costs nothing, but naming them and a matrix that's 8 wide costs 256 bytes.
- Keeping room changes neither a frame's bytes nor where a set goes in it.
- The named sets can be added in any order. Adding one that wasn't named can use up their room, in the spare area or below the header.
- A level *overruns* if its header gives an overflow size that reaches below its limit. `open` and `add` check their own level. Leaving checks them all, so its time grows with the depth, and it names the outermost. Other damage to an outer frame doesn't stop an inner one from leaving.
- `open` gives a `Frame` whose own `add` refuses a lost set too. But that goes by the floor that it's given, so add sets through the nest. Stop using it when its level is left or dropped.

## The processor
Every model has `pc`, `status` and 16 general registers, of 64 bits each. The low byte of `status` is the task's own, and the other 56 bits are privileged. A `Model` says which of these sets it has as well.

| Set | Id | Registers | Bytes in each | Alignment | Initial state |
|-|-|-|-|-|-|
| `:matrix` | 1 | as many as its width | 8 to 256, in steps of 8 | 64 | zeros |
| `:vector` | 2 | 16 | 16 to 256, in steps of 16 | 64 | zeros |
| `:float` | 3 | 16 | 8 | 16 | zeros |
| `:counter` | 4 | 4 | 8 | 16 | zeros |
| `:mask` | 5 | 8, on a model with vectors | an eighth of a vector's | 16 | all bits set |

## The frame
The header is aligned to 64 bytes, and offsets count from its start. Numbers are little-endian.

| Offset | Size | What's there | In the older header |
|-:|-:|-|-|
| below 0 | varies | The overflow area, for sets that don't fit in the spare area | |
| 0 | 4 | `FRAM` | the same |
| 4 | 4 | The size of the overflow area | zeros |
| 8 | 144 | `pc`, `status` and the general registers | the same |
| 152 | 40 | A directory of up to five sets. An entry is an id (1 byte), a size (3) and a signed offset (4) | zeros |
| 192 | 192 | The spare area, for small sets | zeros |

So a handler that knows only the older header still works, if it leaves alone the overflow area and what used to be zeros. A task that uses no set gets exactly that header. Saving lists the sets in the order of their ids, and an added set goes last. Sets are placed in the directory's order, each at the highest aligned place below those already in its area. Both areas grow down, so adding a set moves nothing. A frame is well formed only if it follows that rule, names no set twice or that the model lacks, and has zeros wherever it's unused. There's no checksum, since handlers may edit the registers.

A frame that has lost a set can still be well formed. So the receipt says where each set was saved, and restoring fails with `Malformed.lost_set` if one is no longer there. A `Frame` that was opened with the receipt, or by a nest, refuses to add such a set back, whether it was lost before or after the opening.

## What's proved
- An unedited frame restores every register exactly.
- A set is omitted exactly when it holds its initial state, and an omitted set is restored to that state.
- Restoring succeeds exactly when the frame is well formed, still has the sets that were saved, and has the receipt's privileged bits. It then gives the registers that the frame holds. Otherwise it changes nothing, and fails with `Malformed`, or with `PrivilegedChange` if only the privileged bits are wrong.
- Whatever bytes a handler leaves on the stack, the task resumes with its own privileged bits or not at all.
- Whatever bytes a handler leaves on the stack, each set that the task was using is restored from where it was saved, or nothing is restored.
- Sets are aligned, and overlap neither each other nor the older header's fields.
- Whichever sets are saved or added, the header keeps the older one's size and fields. A task that uses no set gets exactly the older header. If an older handler writes only to `pc`, the low byte of `status` and the general registers, what it wrote is restored, and so is every set.
- `save` succeeds exactly when `top` is in the stack and the frame fits below it. If it doesn't fit, `NoRoom` says exactly how much higher `top` has to be.
- `add` succeeds exactly when the frame is well formed, and the set is either already there, or isn't known to have been saved and fits in the spare area or at or above `floor`. A set that's known to have been saved, and is gone, is refused with `lost_set`, whatever the floor. No set moves, and no other is added.
- If a frame is damaged or has lost a saved set, no adds through a `Frame` that was opened with its receipt let it be restored.
- `save` and `add` write only inside the frame, `add` doesn't grow it below `floor`, and neither writes anything if it fails.
- With `max_frame_size` bytes between `floor` and `top`, any task can be saved, and any sets can then be added in any order.
- A handler reads the values that would be restored, even in a set that was added through another `Frame`. A write to a set succeeds exactly when the set is in the frame, whichever `Frame` added it.
- A write to a set, `pc`, `status` or a general register changes that register alone, and is restored unless it changes a privileged bit. Adding a set changes no register.
- In `Registers`, `write` changes one register, `reset` changes one set, and writing a register through `edit_set` is the same as `write`.
- The sets' sizes, their places and what counts as well formed match the two tables above. laws/tables.stet and laws/older_header.stet state those in numbers of their own.
- No bytes on the stack, and no floor, can cause a panic. `save`, `open`, `Frame.open`, `read` and `add` never allocate, in a native build.

These are proved of a nest. Here a *call* is one of the nest's own, or opening a level and at once writing a register in it.
- Whatever is on the stack, no call changes another level's bytes, or any outside the floor and the top. No call moves a level, and neither the floor nor any bytes on the stack make one panic. If no level overran before a call, none does after it.
- Whatever calls are made before it's left, a level comes back with exactly its registers and the edits made to them, unless an edit changed a privileged bit or an outer level had already overrun.
- If a level is damaged or has lost a saved set, no adds through the nest, or through a `Frame` that it opened, let it be restored.
- Leaving removes just the innermost level, and unwinding just the deeper ones, so none comes back twice.
- If only sets that room was kept for are added to a level, each is added, in any order and at any depth.
- Whatever is on the stack, no level resumes with other privileged bits than it was entered with, or while any level overruns its limit.
- A level's header and limit are where "Nesting interrupts" puts them. The room that's kept below its frame is at most the sizes of the named sets that it omits, each rounded up to 64. If it names no set, its limit is its frame's start, rounded down to 64.
- Each call succeeds exactly when none of the causes in its row of that section's table applies, and a refusal leaves the nest, the stack and the registers as they were.
- `enter`, `open`, `add` and `leave_into` report the first cause, and `NoRoom` and `Overrun` give exact numbers, up to the greatest Int.
- `enter`, `open` and `add` never allocate, in a native build.

### Where the proofs stop
- What a `Frame` reads and writes is proved while its frame is still well formed, and has only had registers edited and sets added. If the frame is damaged or another is saved over it, open it again. Only opening, `add` and restoring always check for damage.
- `has`, `start` and `address_of` go by the sets that were there when that `Frame` was opened, or when its `add` last succeeded. If another `Frame` may have added one since, open it again, or a frame that's saved at that start can overwrite the added set.
- The caller has to keep the receipt from the handler, give a `floor` above its own data and any nested frame, and start `stack` at a multiple of 64. Nothing checks those.
- A receipt doesn't identify its frame. If another task is saved in the same place, with the same privileged bits and with the receipt's sets at the same offsets, the old receipt restores that task. So drop a receipt once its frame is gone.
- The caller has to keep a nest from the handlers, always give it the same stack, and say where a running handler's data ends. That a level comes back exactly, and that its room is there, is proved while the stack's frames are only changed through the nest. A `Frame`'s own `add` isn't a call of the nest's, and nor is a write through a `Frame` whose level has since overrun or gone.
- Only a nest gives restoring a floor. With `restore`, a handler that writes an entry by hand can make its set out of the bytes below the frame, so `stack` should hold nothing there that the task mustn't see.
- Restoring, leaving, unwinding and entering don't clear the stack, so a task's registers stay there after it resumes or is dropped. In a nest too, the room that's kept for a level can hold an earlier task's registers. If a handler writes a set's entry by hand, the level resumes with them, since that can't be told from an add and an edit. A kernel has to clear those bytes itself if they're secret.
- Damage to a register's bytes can't be told from an edit. So an older handler's stack has to start below the whole frame, and not just below the header, or it will overwrite a set unnoticed.
- Damage to an added set's entry goes unnoticed if it leaves a well-formed frame, since the receipt doesn't know of that set. NOTES.md has examples.
- A `Frame` from `Frame.open` can't know what was saved. If damage removes a saved set, its `add` can put that back in the same place, and the frame is then restored with the set's values reset. So open a frame with its receipt, or through a nest.

### Checked at run time
A call panics if it names a register that the model lacks, adds or keeps room for a set that it lacks, or gives a value of the wrong width. So does a `Frame`'s read or write on a stack that ends before the frame does, and `restore_into`, `enter` or `leave_into` with registers of another model. So does `Nest.new` with a `max_depth` below 0 or above 2^56.

### Only tested
- Which kind of `Malformed` a refusal gives, apart from a `Frame`'s `add` of a lost set, the bits in a `PrivilegedChange`, and the words of each message.
- That sets are saved in the order of their ids. That order decides which of them get the spare area, and so a frame's size and a level's limit.
- That `leave` reports the same cause as `leave_into`, which it calls.
- That small sets lower a limit only when some order of adding the named sets would otherwise be refused. A script tries every order, for every model and every choice of saved and named sets.

The tests also compare the package with hand-worked frames, and with a separate plain version of the format, under one handler, under two that take turns, as saved sets are lost, and in a nest. They flip each bit of three frames. One script runs every model with every choice of sets, another fills nests that are up to 10,000 levels deep, and a third releases programs that add the package and say `must not panic`.

## Speed
These are from bench/main.stet, for the largest model on one x86-64 server. A plain copy of all its sets took 880 ns there.

| Sets in use | Frame's bytes | `save`, at best | `save`, at worst | `restore` | `restore_into` |
|-|-:|-:|-:|-:|-:|
| none | 384 | 15 ns | 15 ns | 22 ns | 15 ns |
| float and counter | 384 | 25 ns | 29 ns | 49 ns | 32 ns |
| vector and mask | 4,736 | 59 ns | 120 ns | 100 ns | 68 ns |
| all | 70,272 | 960 ns | 2,000 ns | 1,100 ns | 980 ns |

`save` looks through each set until it finds a changed byte. So it's at its best if each set's first byte was changed, and at its worst if only the last was. Budget an interrupt's time by the worst, on your own machine. On another, the last row's two were 1,700 ns and 4,200 ns.

A set that was never written costs nothing. One that was written back to its initial state is scanned on each save, at about the speed of a copy, until it's `reset` or restored. The table leaves that out.

## Changing the package
No `proved require` in the code that users run may call a function. If one does, a user's release can't show that the code around it never panics, and a kernel that says `must not panic` is rejected. So a helper that needs such a fact makes it a condition of its claims instead, as in `claim if is_ready { … }`. test/release_kernels.sh checks this.
