# Notes
No question about the spec is open.

## Rules that must always hold
1. If my handler edits nothing, my task gets every register back exactly.
2. A set is left out of the frame only if it holds its initial state, and a set that's left out comes back in that state.
3. A malformed frame restores nothing, and no bytes on the stack can crash the code that checks it.
4. No handler can change my task's privileged bits, in a nest or outside one. A frame that tries restores nothing.
5. A set that my task was using comes back from where it was saved, or nothing is restored. No add through a nest, or through a frame opened by a nest or with a receipt, can hide its loss.
6. Whatever floor I give, no call panics because of it, or writes outside my stack or the space that I gave it. If that space is too small, nothing is written.
7. The header has the older header's size and fields, whichever sets are in use.
8. My handler reads the values that would be restored, whichever `Frame` wrote them.
9. Editing a register or adding a set changes no other register, and moves no set.
10. A set is added whenever there's room for it, unless it's known to be lost. A stack with `max_frame_size` bytes has room for any sets, saved or added in any order.

These hold of a nest as well.

11. Nothing done through a nest changes another level's bytes, or any outside its floor and top.
12. Each level comes back at most once, innermost first, with exactly its registers and the edits made to them. None comes back while any level overruns its limit.
13. If I add only sets that I kept room for, in any order and at any depth, there's always room.
14. Below its frame's start, rounded down to 64, a level takes no more of my stack than the sizes of the named sets that it omits, each rounded up to 64. One that names no set takes nothing there.
15. A call that a nest refuses leaves the nest, the stack and the registers as they were. A level or depth that isn't there is refused, and doesn't panic.

## Other rules
- A handler's write to a privileged bit is let into the frame, and is refused only when the frame is restored.
- Any value of `pc` or of another register is restored. Whether the task can run there is the caller's concern.
- A receipt can be used more than once.
- A handler can't remove a set, since dropping a saved one looks just like damage. To reset a set, it writes the initial values.
- A frame or a level that has lost a saved set can still be opened, and other sets can be added to it. Opening never reports `lost_set`, and `add` reports it only for the set that it's asked to add.
- Adding a saved set that damage has moved elsewhere in a well-formed frame succeeds, and changes nothing. Restoring still refuses the frame.
- Damage to an added set's entry can change what's restored. If the last entry is lost, and was for all-zero masks in the spare area, they come back with all bits set. Where two sets have the same size, one flipped bit can turn the added one into the other.
- A nest whose floor is above its top, or whose greatest depth is 0, can be made, and refuses every entry.
- Leaving is refused with `outside_stack` if the stack ends before an outer level's header does, since that level can't be checked for an overrun.
