# Notes

## Open questions about the spec
SPEC.md is a brief, so these were decided here. README.md has the processor and the format.
- **How short is the stack, if the floor is near the greatest Int?** No floor may cause a panic, but for something that would start below address 0, the number of bytes may not fit in an Int. `NoRoom` then gives the greatest Int.
- **Which processor?** The spec names no registers. The five optional sets, their sizes, their initial states and the privileged bits are all invented here.
- **Where does an added set go?** The overflow area lies below the header and grows down, as the stack does, so nothing that's in the frame moves. The handler says how far down the stack is free.
- **Privileged bits are compared with what?** With their value when the task was interrupted. That's in a receipt that the caller keeps, since a handler can rewrite anything in the frame.
- **Is a frame with stray bytes malformed?** Yes. Padding and unused space have to be zero, so that a lost directory entry is noticed and doesn't silently reset a set.

## Rules that must always hold
1. If my handler edits nothing, my task gets every register back exactly.
2. A set is left out of the frame only if it holds its initial state, and a set that's left out comes back in that state.
3. A malformed frame restores nothing, and no bytes on the stack can crash the code that checks it.
4. No handler can change my task's privileged bits. A frame that tries restores nothing.
5. Saving a frame or adding a set never writes outside the space that I gave it, and writes nothing if that's too small.
6. Editing a register or adding a set changes no other register.
7. The older header's size and fields stay as they were, whichever sets are in use.
8. My handler reads the values that would be restored, whichever `Frame` wrote them.
9. A set is added whenever there's room for it, unless it's known to be lost, and no other set moves.
10. A stack with `max_frame_size` bytes has room for any sets, saved or added in any order.
11. A set that my task was using comes back from where it was saved, or nothing is restored.
12. Nothing done through a nest changes another level's bytes, or any outside its floor and top.
13. Each level comes back at most once, innermost first, with exactly its registers and the edits made to them.
14. If I add only sets that I kept room for, in any order and at any depth, there's always room.
15. No level resumes with other privileged bits, or while any level overruns its limit.
16. A call that a nest refuses leaves the nest, the stack and the registers as they were. A level or depth that isn't there is refused, and doesn't panic.
17. Below its frame's start, rounded down to 64, a level takes no more of my stack than the sizes of the named sets that it omits, each rounded up to 64. One that names no set takes nothing there.
18. Keeping room changes neither a frame's bytes nor where in it a saved or added set goes.
19. No add through a nest, or through a frame opened by a nest or with a receipt, lets a frame that has lost a saved set be restored.
20. No floor makes a call panic, or write outside my stack.

## Other rules
- A handler's write to a privileged bit is let into the frame, and is refused only when the frame is restored.
- If a frame is malformed and changes privileged bits too, it's reported as malformed.
- Any value of `pc` or of another register is restored. Whether the task can run there is the caller's concern.
- `NoRoom` says how much higher `save`'s `top` would have to be, or how much lower `add`'s `floor`, a nest's floor or a level's limit.
- Adding a set that's already in the frame keeps its values. A set can't be removed.
- `floor` doesn't matter to a set that fits in the header's spare area.
- If a set is added through one `Frame`, another's `read` and `write` find it at once. Its `has`, `start` and `address_of` don't until it's opened again, or an `add` on it succeeds.
- `read` doesn't report damage that was done after the `Frame` was opened. `add` and `restore` do, and so does a `write` to a set that the `Frame` doesn't know of.
- Opening never reports `lost_set`, and `add` reports it only for the set that it's asked to add.
- Adding a saved set that damage has moved elsewhere in a well-formed frame succeeds, and changes nothing. Restoring still refuses the frame.
- A receipt can be used more than once, and its `start` isn't updated when a set is added.
- A nest whose floor is above its top, or whose greatest depth is 0, can be made, and refuses every entry.

### Decided by the owner
- A handler can't drop a set that was saved. The frame is refused, even if it's otherwise well formed, since damage looks just the same. To reset a set, a handler writes its initial values.
- The format doesn't guard an added set's entry, so damage to it goes unnoticed if it leaves a well-formed frame. If the last entry is lost, and was for all-zero masks in the spare area, they come back with all bits set. And where two sets have the same size, one flipped bit can turn the added one into the other.
- `has`, `start` and `address_of` don't look at the stack, and report a frame as that `Frame` last knew it. A frame that's saved by hand at such a start can overwrite an added set, so nested frames belong in a nest.
- Only a nest gives restoring a floor. With `restore`, a hand-written entry can put the bytes that lie below the frame in the task's registers.
- Nothing clears the stack, since that would slow each interrupt. So in a nest, a hand-written entry can give a task an earlier one's registers, from the room that was kept for it.
- A level that has lost a saved set can be opened and added to, but adding that set back is refused with `lost_set`. It could land where it was saved, and the level would then come back with that set silently reset, against rule 13.
- Opening a level gives a `Frame` that isn't bound by the limit. Its `add` goes by the floor that it's given, and an overrun is noticed on leaving. It mustn't be used once its level is gone.
- Leaving is refused with `outside_stack` if the stack ends before an outer level's header does, since that level can't be checked for an overrun.
- Small named sets that could push one another out of the spare area all lower the limit, and not just by what the worst order of adding needs.
- A set that wasn't named may take a named one's room, and the named one is then refused.
- An older handler's stack has to start below the whole frame. Nothing notices if it overwrites a set.
- A receipt doesn't identify its frame. It restores any other that's been saved in the same place, with the same privileged bits, and with the receipt's sets at the same offsets.
