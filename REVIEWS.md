# Reviews

## 2027-01-09, at 78d3a4a
No bug was found.

### What was tried
All of it ran natively, from a separate project that added the package as README.md says.
- A million random calls on 10,000 nests, against a model in Python that follows README.md's rules. They mixed entering, adding, editing, leaving and unwinding with damaged bytes, overruns and privileged edits. They included the widest sets, sets named twice, unaligned tops, and the least and greatest Int as a level or an address. The stacks, registers, limits and refusals all agreed. Of the kinds of `Malformed`, only `lost_set` was told from the rest.
- Five ways to copy a nest, and passing a borrowed register to a write of the same stack or task. The compiler refuses them all.
- README.md's examples and both demos, which print what they should, and the benchmark, which is about as fast as README.md says or faster.
- Deep nests. Leaving all of 10,000 levels takes 0.1 s, and all of 40,000 takes 1.6 s.
- `Nest.new` with the greatest Int as its top and 2^56 as its greatest depth, which runs out of memory. It's fine if either is realistic.

### Gaps for the owner to decide
Each was seen, and none breaks a written rule. The model has float, counter, vectors 16 wide and a matrix 8 wide. The stack is 2,048 bytes, so the first header is at 1664.
1. **`Frame.add` can hide the loss of a saved set.** Save a task whose vector 1 holds "sixteen bytes...". Zero bytes 4 to 7 and 152 to 383 of the header, as an older handler that rebuilds it would. `restore` refuses with `lost_set`. Now open the frame and add `:vector`, as the demo's handler adds its set, without asking whether it's there. `restore` succeeds, and vector 1 is zeros. `nest.add` refuses this, but `nest.open(stack, 1)` and that `Frame`'s `add` get the same zeros from `leave`. Should a `Frame` be able to refuse it too?
2. **An older handler can overwrite a set unnoticed.** Save a task that uses vectors, and write 16 bytes just below the header, where an older frame ended and the stack was free. `restore` succeeds, with those bytes in vector 15. The kernel has to start such a handler's stack below the frame. Is saying so enough?
3. **A set that wasn't named can take a named one's room.** Enter a task that uses no set, keeping room for float. Add counter and matrix, which succeed. Float is then refused as 128 bytes short. The last ticket's case 6 asks for this, but the refusal falls on the handler that planned ahead.

These were seen too, and NOTES.md has the owner's decision on each:
- An added set is reset without warning if its entry and the overflow size are zeroed, even in a nest.
- With `restore`, a hand-written entry puts the bytes below the frame in the task's vectors.
- A `Frame` that's kept after its level is dropped can overwrite another level's general registers, and that level resumes with them.

## 2027-01-09, at 75b5185
No bug was found. This review looked where the one above didn't.

### What was tried
- 550,000 random calls on 8,000 stacks, against a model in Python. Most were outside a nest, with several receipts and `Frame`s at once, frames saved over others, stacks cut short and damaged directories. The stack, the registers and the exact words of each refusal agreed after every call, including all nine kinds of `Malformed` and the bits of a `PrivilegedChange`. README.md doesn't say which kind of `Malformed` comes first, so the model took that order from the code.
- The same calls in a development build, a release, JavaScript and Wasm, which all agreed. The package's own tests pass as JavaScript and as Wasm.
- Shipping. `stet release` and `stet publish` pass, and so does `stet prove deps` in a project that added the package.
- Frames and nests around addresses 2^31 and 2^32, on a stack of 4.4 GB. A frame inside another task's matrix, itself saved and then added to in place. A frame that was moved by 128 bytes, with its receipt. All came back exactly.
- `Registers` as a value. A set that was written with its initial state equals one that was never written, inside a list, an optional, a tuple or a record too. The compiler refuses a caller that changes the model, resizes a lent set, calls an internal method or forges a `Frame`.

### Gaps for the owner to decide
Each was seen, and none breaks a written rule. The model and the stack are as in the review above.
1. **A kernel that says `must not panic` can't be released.** Add the package as README.md says, and run `stet release` on the program below. It's rejected, since "`save` may panic" (regframe.stet:129 and 16 other places) and so may `restore` (format.stet:107 and 14 others). `stet prove` says the same of `Frame.open` and a nest's `enter`, `open`, `add` and `leave_into`. Nothing did panic. The same program is released if it's inside the package's folder, if the package's files are copied into the project, or if it says `must only panic explicitly`. So the fault may be the toolchain's, though a tiny package with a claim on its type had no such trouble. Should README.md warn of it, or should a script test it?
   ```stet
   import cpu/regframe { Model, Registers }
   must not panic
   fn main() {
     var stack = List.filled(2048, u8(0))
     receipt = regframe.save(Registers.new(Model {}), edit stack, 2048)
     _ = regframe.restore(receipt, stack)
   }
   ```
2. **An old receipt restores another task.** Save task A, which uses no set, and then save B, which uses vectors and has the same privileged bits, at the same top. `restore` with A's receipt succeeds, and gives B's pc and vectors. The frame can't be told from one that a handler edited. Should README.md say that a receipt doesn't identify its frame?
3. **A nest's floor doesn't keep an earlier task's registers out.** Enter and leave B, whose vector 0 holds "secret of task B". Enter A, keeping room for vector. B's vectors are still in that room, from 1408. Write the vectors' entry and an overflow size of 256 by hand, and `leave` gives A that secret. README.md warns of such an entry only for `restore`. Should it say that neither leaving nor entering clears those bytes?
4. **A floor below 0 panics.** Save a task at top 512, and call `frame.add(edit stack, :float, floor: frame.start() - 256)`. That floor is -128, which isn't a `Size`, so the caller panics, though float would fit in the header. This would only show when the stack is nearly full. A `top` below 0 is refused instead, and "Checked at run time" doesn't list the floor.
5. **The table of speeds has the best case for `save`.** With all of the largest model's sets in use, it took 1,700 ns if each set's first byte was changed, and 3,500 ns if only its last was. That matters to anyone who budgets an interrupt's time by the table.
