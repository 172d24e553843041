# Reviews

## 2027-01-09, at 78d3a4a
No bug was found.

### What was tried
All of it ran natively, from a separate project that added the package as README.md says.
- A million random calls on 10,000 nests, against a model in Python that follows README.md's rules. They mixed entering, adding, editing, leaving and unwinding with damaged bytes, overruns and privileged edits. They included the widest sets, sets named twice, unaligned tops, and the least and greatest Int as a level or an address. The stacks, registers, limits and refusals all agreed. Of the kinds of `Malformed`, only `lost_set` was told from the rest.
- Five ways to copy a nest, and passing a borrowed register to a write of the same stack or task. The compiler refuses them all.
- README.md's examples and both demos, which print what they should, and the benchmark, which is about as fast as README.md says or faster.
- Deep nests. Leaving all of 10,000 levels takes 0.1 s, and all of 40,000 takes 1.6 s.
- `Nest.new` with the greatest Int as its top and 2^56 as its greatest depth, which runs out of memory. It's fine if either is realistic.

### Gaps for the owner to decide
Each was seen, and none breaks a written rule. The model has float, counter, vectors 16 wide and a matrix 8 wide. The stack is 2,048 bytes, so the first header is at 1664.
1. **`Frame.add` can hide the loss of a saved set.** Save a task whose vector 1 holds "sixteen bytes...". Zero bytes 4 to 7 and 152 to 383 of the header, as an older handler that rebuilds it would. `restore` refuses with `lost_set`. Now open the frame and add `:vector`, as the demo's handler adds its set, without asking whether it's there. `restore` succeeds, and vector 1 is zeros. `nest.add` refuses this, but `nest.open(stack, 1)` and that `Frame`'s `add` get the same zeros from `leave`. Should a `Frame` be able to refuse it too?
2. **An older handler can overwrite a set unnoticed.** Save a task that uses vectors, and write 16 bytes just below the header, where an older frame ended and the stack was free. `restore` succeeds, with those bytes in vector 15. The kernel has to start such a handler's stack below the frame. Is saying so enough?
3. **A set that wasn't named can take a named one's room.** Enter a task that uses no set, keeping room for float. Add counter and matrix, which succeed. Float is then refused as 128 bytes short. The last ticket's case 6 asks for this, but the refusal falls on the handler that planned ahead.

These were seen too, and NOTES.md has the owner's decision on each:
- An added set is reset without warning if its entry and the overflow size are zeroed, even in a nest.
- With `restore`, a hand-written entry puts the bytes below the frame in the task's vectors.
- A `Frame` that's kept after its level is dropped can overwrite another level's general registers, and that level resumes with them.
