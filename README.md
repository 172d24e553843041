# regframe
When a task is interrupted, this package saves its registers in a compact *frame* on its stack, and leaves out the optional register sets that it isn't using. A handler can read and edit the registers where they lie. Restoring checks the whole frame before it gives them back. The package is for a kernel or an emulator of [an invented processor](#the-processor).

## Saving, editing and restoring a task
Add the package to a project with `stet add PATH_TO_THIS_FOLDER cpu/regframe`. This program then prints `4 1.5`.

```stet
import cpu/regframe { Model, Registers }

fn main() {
  model = Model { has_float: true, vector_width: 16 }
  var task = Registers.new(model), stack = List.filled(4096, u8(0))
  task.write(:vector, 3, "sixteen bytes...")

  // The kernel saves the task and opens its frame. It hands that over, and keeps the receipt.
  receipt = regframe.save(task, edit stack, top: stack.size)
  var frame = regframe.open(receipt, stack)

  // The handler skips an instruction, and sets a register that the task hadn't used.
  frame.write_core(edit stack, :pc, frame.read_core(stack, :pc) +% 4)
  frame.add(edit stack, :float, floor: frame.start())
  frame.write(edit stack, :float, 0, F64(1.5).bits().le_bytes())

  // This fails if the frame is malformed, or changes a privileged bit.
  task = regframe.restore(receipt, stack)
  Console.print("{task.pc} {F64.from_bits(task.read(:float, 0).load_le64(0))}")  // 4 1.5
}
```

The *receipt* records what a handler mustn't be able to change, which is where the frame and its sets were saved, and the task's privileged bits. An address is an index into `stack`. Adding a set may grow the frame downward, and the *floor* says how far it may go.

If handlers can be interrupted too, use a *nest*, which holds each interrupt's frame as a *level*, keeps room for the sets that may be added to it, and stops it growing past its *limit*. See [Nesting interrupts](#nesting-interrupts). For an example with two frames that are refused, run `stet run demo/main.stet`.

## What's proved
Each group names the files that hold its claims. [What's left to the caller](#whats-left-to-the-caller) says where the proofs stop.

**A task comes back as it was.** See regframe.stet, transfer.stet and laws/frames.stet.
- An unedited frame restores every register exactly.
- A set is omitted exactly when it holds its initial state, and an omitted set is restored to that state.

**A bad frame restores nothing.** See regframe.stet, format.stet and laws/frames.stet.
- Whatever bytes a handler leaves, restoring succeeds exactly when the frame is well formed, has each saved set where it was saved, and has the task's own privileged bits. It then gives the registers that the frame holds.
- Otherwise it changes nothing. It fails with `PrivilegedChange` if only those bits are wrong, and with `Malformed` if anything else is.
- If a frame is damaged or has lost a saved set, no adds let it be restored, so long as they go through a nest, or through a `Frame` that was opened by a nest or with the receipt.

**An edit changes only what it names.** See frame.stet, registers.stet and laws/frames.stet.
- A handler reads the values that would be restored, and can write to a set exactly when it's in the frame. Both hold even if another `Frame` added the set.
- A write changes one register, and is restored unless it changes a privileged bit. Adding a set changes no register, moves no set and adds no other.
- In `Registers`, `write` changes one register, `reset` changes one set, and writing a register through `edit_set` is the same as `write`.

**A frame stays in the space that it's given.** See regframe.stet, frame.stet and laws/frames.stet.
- `save` succeeds exactly when `top` is in the stack and the frame fits below it.
- `add` succeeds exactly when the frame is well formed, and the set is either already there, or fits and isn't known to be lost. A set fits if it goes in the header's spare area, or at or above the floor. A lost one is refused with `lost_set`, whatever the floor.
- Both write only inside the frame, and write nothing if they fail. `NoRoom` gives the exact number of bytes that are missing, up to the greatest Int.
- With `max_frame_size` bytes between the floor and the top, any task can be saved, and any sets can then be added in any order.

**The format is the one below, and older handlers still work.** See layout.stet, laws/tables.stet and laws/older_header.stet. An *older handler* knows only the older fixed header, which had no sets.
- The sets' sizes, their places and what counts as well formed match [The processor](#the-processor) and [The frame](#the-frame). Sets are aligned, and overlap neither each other nor the older header's fields.
- Whichever sets are saved or added, the header keeps the older one's size and fields. A task that uses no set gets exactly the older header.
- If an older handler writes only to `pc`, the low byte of `status` and the general registers, what it wrote is restored, and so is every set.

**A nest keeps its levels apart.** See nest.stet, kept_room.stet and laws/nests.stet. Here a *call* is one of the nest's own, or opening a level and at once writing a register in it.
- Whatever is on the stack, no call moves a level, changes another level's bytes or any outside the floor and the top, or makes a level overrun its limit if none did before.
- A level comes back with exactly its registers and the edits made to them, unless an edit changed a privileged bit or an outer level had already overrun. If only sets that room was kept for are added to it, each is added, in any order and at any depth. Both hold while the frames are changed only by such calls.
- Whatever is on the stack, no level resumes with other privileged bits than it was entered with, or while any level overruns.
- Leaving removes just the innermost level, and unwinding just the deeper ones, so none comes back twice.
- A level's header and limit are where [Where a level goes](#where-a-level-goes) puts them. The room that's kept for it is at most the sizes of the named sets that it omits, each rounded up to 64.
- Each call succeeds exactly when none of its listed refusals applies, and a refusal leaves the nest, the stack and the registers as they were. `enter`, `open`, `add` and `leave_into` report the first that applies, with exact numbers in `NoRoom` and `Overrun`.

**A handler's bytes cause no panic, and saving doesn't allocate.** See the claims on each call, laws/frames.stet and laws/nests.stet.
- No bytes on the stack, and no floor, can cause a panic, in a nest or outside one.
- In a native build, `save`, `open`, `Frame.open`, a `Frame`'s `read` and `add`, and a nest's `enter`, `open` and `add` never allocate.

## What's only tested
- The kind of `Malformed` that a refusal gives is only tested, except when a `Frame` refuses to add a lost set. So are the bits in a `PrivilegedChange`, the words of each message, and that `leave` gives the same refusal as `leave_into`. The .tests files at the top of this folder check them.
- Sets are saved in the order of their ids. That decides which of them get the spare area, and so a frame's size and a level's limit. regframe.tests and plain/ check it.
- Small sets lower a limit only when some order of adding the named sets would otherwise be refused. test/every_model.stet tries every order, for every model and every choice of sets.
- A program that says `must not panic` can be released with the package, if its own code shows that its arguments are valid. test/release_kernels.sh releases those in test/kernels.

The tests also compare the package with hand-worked frames and with a separate plain version, flip each bit of three frames, and fill nests that are up to 10,000 levels deep.

## What's left to the caller
**Nothing checks these duties.**
- Keep receipts and nests away from the handlers. Start `stack` at a multiple of 64, and always give a nest the same one.
- Keep a handler's own data, and any nested frame, below the floor that `add` is given. In a nest, pass `lowest_used` to say where that data ends.
- Start an older handler's stack below the whole frame, and not just below the header. Otherwise it overwrites a set unnoticed, since damage to a register's bytes can't be told from an edit.
- Drop a receipt once its frame is gone, since it doesn't identify that frame. It restores any other that's saved in the same place, with the same privileged bits and with its sets at the receipt's offsets.

**A `Frame` can go out of date.**
- Its reads and writes are proved only while its frame is well formed, and has only had registers edited and sets added. Only opening, `add` and restoring always check for damage, so open it again if the frame is damaged or saved over. Stop using it once its level has overrun or gone.
- Its `has`, `start` and `address_of` go by the sets that were there when it was opened, or when its `add` last succeeded, so open it again if another `Frame` may have added one. A receipt's `start` is never updated. A frame that's saved at such an old start can overwrite an added set, so nested frames belong in a nest.

**Some damage goes unnoticed.**
- `Frame.open` can't know what was saved. Its `add` can put a lost set back in the same place, and the task then resumes with that set reset. So open a frame with its receipt, or through a nest.
- The receipt doesn't know of an added set, so damage to that set's entry is accepted if it leaves a well-formed frame. NOTES.md has examples.

**A handler that writes an entry by hand can give its task other bytes from the stack.**
- Only a nest gives restoring a floor. With `restore`, such an entry can make a set out of whatever lies below the frame, so keep nothing there that the task mustn't see.
- No call clears the stack, since that would slow each interrupt. So the room that's kept for a level can hold the registers of a task that has resumed or been dropped, and such an entry brings them back. Clear those bytes yourself if they're secret.

**A caller's mistake panics.** These are checked at run time.
- A call panics if it names a register that the model lacks, adds or keeps room for a set that it lacks, or gives a value of the wrong width. `model.count_of(set)` and `model.width_of(set)` say what's there.
- So does a `Frame`'s read or write on a stack that ends before the frame does, and `restore_into`, `enter` or `leave_into` with registers of another model. So does `Nest.new` with a `max_depth` below 0 or above 2^56.

## The calls
| Call | What it does | Its refusals, in order |
|-|-|-|
| `Registers.new(model)` | Makes a task's registers, with the fields `pc`, `status` and `general`. For the sets there are `read`, `write`, `edit_set`, `reset` and `is_in_use`. | |
| `save(task, edit stack, top)` | Writes a frame below `top`, and returns a `Receipt`. | `OutsideStack`, `NoRoom` |
| `open(receipt, stack)` | Checks a frame, and returns a `Frame` to hand to a handler, which can't alter the receipt through it. | `Malformed` |
| `Frame.open(model, stack, header)` | Does the same by the header's address alone. | `Malformed` |
| `frame.read_core`, `write_core` | Read and write `:pc`, `:status` or `:general(n)`. | |
| `frame.read`, `write`, `address_of` | Reach a register of a set. One in an omitted set reads as its initial value. | Writing to an omitted set: `Malformed`, `Omitted` |
| `frame.add(edit stack, set, floor)` | Adds an omitted set in its initial state. | `Malformed`, `Malformed.lost_set`, `NoRoom` |
| `restore(receipt, stack)` | Returns the new registers. | `Malformed`, `PrivilegedChange` |
| `restore_into(edit task, receipt, stack)` | Does the same in place, and reuses the task's memory. | The same |
| `max_frame_size(model)` | Says how much stack is enough for any frame. | |

`NoRoom` says how much higher `save`'s `top` would have to be, or how much lower a floor or a level's limit. A floor below 0 counts as 0, here and in a nest.

## Nesting interrupts
A `Nest` numbers its levels from 1, outermost first, and it can't be copied. A level's handler keeps its data below that level's limit, and any inner level lies below it too. This example is demo/nesting.stet.

```stet
import cpu/regframe { Model, Nest, Registers }

fn main() {
  model = Model { has_float: true, vector_width: 16 }
  var live = Registers.new(model), stack = List.filled(2048, u8(0))
  var nest = Nest.new(model, floor: 256, top: stack.size, max_depth: 3)

  // A task is interrupted. It hasn't used its vectors, but a handler may need to give it some.
  live.pc = 0x1000
  outer = nest.enter(live, edit stack, room_for: [:vector])

  // Its handler keeps 100 bytes of its own below that level's limit, and is interrupted too.
  live.pc = 0x2000
  _ = nest.enter(live, edit stack, lowest_used: nest.limit(outer) - 100)

  // The inner handler edits the task's frame. Sets are added through the nest, and not the Frame.
  nest.add(edit stack, outer, :vector)
  nest.open(stack, outer).write(edit stack, :vector, 0, "sixteen bytes...")

  // The first handler resumes, and then the task.
  nest.leave_into(edit live, stack)
  Console.print("0x{live.pc.hex(4)}")  // 0x2000
  nest.leave_into(edit live, stack)
  vector = live.read(:vector, 0).utf8_lossy()
  Console.print("0x{live.pc.hex(4)} {vector}")  // 0x1000 sixteen bytes...
}
```

| Call | What it does | Its refusals, in order |
|-|-|-|
| `Nest.new(model, floor, top, max_depth)` | Makes an empty nest, with all the memory that it will need. | |
| `nest.depth`, `header(level)`, `limit(level)` | Say how many levels there are, and where one lies. | `NoSuchLevel` |
| `enter(task, edit stack, room_for, lowest_used)` | Saves a new innermost level, and returns its number. The last two arguments are optional. | `NestFull`, `OutsideStack`, `NoRoom` |
| `open(stack, level)` | Returns a `Frame` for any level. | `NoSuchLevel`, `Malformed`, `Overrun` |
| `add(edit stack, level, set)` | Adds a set, with the level's limit as the floor. | As for `open`, then `Malformed.lost_set`, `NoRoom` |
| `leave(stack)`, `leave_into(edit task, stack)` | Restore the innermost level, and remove it. | `NestEmpty`, `Malformed`, `Overrun`, `PrivilegedChange` |
| `unwind(depth)` | Drops the deeper levels. It restores and writes nothing. | `NoSuchDepth` |

Add sets through the nest, since a `Frame`'s own `add` goes by the floor that it's given and knows nothing of the limit. A level *overruns* if its header gives an overflow size that reaches below its limit. `open` and `add` check their own level for that. Leaving checks them all and names the outermost, so its time grows with the depth. Other damage to an outer frame doesn't stop an inner one from leaving.

### Where a level goes
- Its frame is saved below the lowest of the nest's top, the innermost level's limit and `lowest_used`, whatever is on the stack. Keeping room changes neither the frame's bytes nor where a set goes in it.
- Its limit is its start rounded down to 64, less the room that's kept. The limit never changes, and entering is refused if it would be under the floor.
- Room is kept once for each set that `room_for` names and the frame omits, and comes to that set's size rounded up to 64. None is kept for a *small* set, which is one that fits in what the saved sets have left of the spare area.
- But room is kept for all of those small sets if they could push one another out, which is when their sizes add up to more than is left. If the matrix is one of them, each size is first rounded up to 64, to allow for padding. So for a task that uses no set, naming float and counter costs nothing, but naming a matrix that's 8 wide as well costs 256 bytes.
- A set that wasn't named is added if it fits. It can use up a named one's room, in the spare area or below the header, and the named one is then refused.

## The processor
Every model has `pc`, `status` and 16 general registers, of 64 bits each. The low byte of `status` is the task's own, and the other 56 bits are privileged. A `Model` says which of these sets it has as well.

| Set | Id | Registers | Bytes in each | Alignment | Initial state |
|-|-|-|-|-|-|
| `:matrix` | 1 | as many as its width | 8 to 256, in steps of 8 | 64 | zeros |
| `:vector` | 2 | 16 | 16 to 256, in steps of 16 | 64 | zeros |
| `:float` | 3 | 16 | 8 | 16 | zeros |
| `:counter` | 4 | 4 | 8 | 16 | zeros |
| `:mask` | 5 | 8, on a model with vectors | an eighth of a vector's | 16 | all bits set |

## The frame
The header is aligned to 64 bytes, and offsets count from its start. Numbers are little-endian. An older handler has to leave alone the overflow area and what used to be zeros.

| Offset | Size | What's there | In the older header |
|-:|-:|-|-|
| below 0 | varies | The overflow area, for sets that don't fit in the spare area | |
| 0 | 4 | `FRAM` | the same |
| 4 | 4 | The size of the overflow area | zeros |
| 8 | 144 | `pc`, `status` and the general registers | the same |
| 152 | 40 | A directory of up to five sets. An entry is an id (1 byte), a size (3) and a signed offset (4) | zeros |
| 192 | 192 | The spare area, for small sets | zeros |

Saving lists the sets in the order of their ids, and an added set goes last. Sets are placed in the directory's order, each at the highest aligned place below those already in its area. A frame is *well formed* if it follows the table and that rule, names no set twice or that the model lacks, and has zeros wherever it's unused. There's no checksum, since handlers may edit the registers. A frame that has lost a set can still be well formed, so restoring also compares it with the receipt, and fails with `Malformed.lost_set` if a saved set is no longer in its place.

## Speed
These times are from bench/main.stet, for the largest model on one x86-64 server. A plain copy of all its sets took 1,400 ns there.

| Sets in use | Frame's bytes | `save`, at best | `save`, at worst | `restore` | `restore_into` |
|-|-:|-:|-:|-:|-:|
| none | 384 | 12 ns | 12 ns | 21 ns | 14 ns |
| float and counter | 384 | 22 ns | 26 ns | 46 ns | 32 ns |
| vector and mask | 4,736 | 49 ns | 120 ns | 92 ns | 58 ns |
| all | 70,272 | 1,400 ns | 2,800 ns | 1,500 ns | 1,500 ns |

`save` looks through each set until it finds a changed byte. So it's at its best if each set's first byte was changed, and at its worst if only the last was. Budget an interrupt's time by the worst, on your own machine.

A set that was never written costs nothing. One that was written back to its initial state is scanned on each save, at about the speed of a copy, until it's `reset` or restored. The table leaves that out.

## Changing the package
| Where | What's there |
|-|-|
| regframe.stet | The public names and calls, which is where to start reading |
| processor.stet, registers.stet | The register sets, and a task's registers |
| layout.stet, format.stet, runs.stet | Where each set goes in a frame, and checking a frame's bytes |
| space.stet | Where a frame goes on the stack, and whether it fits |
| receipts.stet, transfer.stet | The steps of saving and restoring |
| frame.stet | A handler's reads, writes and adds |
| nest.stet, kept_room.stet | A nest's calls, and the rule for kept room |
| laws/ | Claims about several calls, or in written-out numbers. proved.stet lists the files |
| The .tests files | Tests by subject, which share helpers.tests |
| plain/ | The plain frame and nest, and the tests that compare the package with them |
| test/ | Scripts, which `stet test --scripts` runs |
| NOTES.md | The rules that must always hold, and finer points that aren't given here |

Spec functions, written-out numbers and the plain version check the code, so keep them independent of it.

No `proved require` in the code that users run may call a function. If one does, a user's release can't show that the code around it never panics, and a kernel that says `must not panic` is rejected. So a helper that needs such a fact makes it a condition of its claims instead, as in `claim if is_ready { … }`. test/release_kernels.sh checks this.
