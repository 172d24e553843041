# Notes

## Open questions about the spec
SPEC.md is a brief, so these were decided here. README.md has the processor and the format.
- **Which processor?** The spec names no registers. The five optional sets, their sizes, their initial states and the privileged bits are all invented here.
- **Where does an added set go?** The overflow area lies below the header and grows down, as the stack does, so nothing that's in the frame moves. The handler says how far down the stack is free.
- **Privileged bits are compared with what?** With their value when the task was interrupted. That's in a receipt that the caller keeps, since a handler can rewrite anything in the frame.
- **Is a frame with stray bytes malformed?** Yes. Padding and unused space have to be zero, so that a lost directory entry is noticed and doesn't silently reset a set.
- **May a handler drop a set that was saved?** No. The frame is refused, even if it's otherwise well formed, since damage looks just the same. To reset a set, a handler writes its initial values. The alternative is to take a dropped set as a request to reset it.
- **Should damage to an added set's entry always be noticed?** It isn't, if it leaves a well-formed frame, since the receipt knows only the sets that were saved. If the last entry is lost, and was for all-zero masks in the spare area, they come back with all bits set. And where two sets have the same size, one flipped bit can turn the added one into the other. Noticing those would take a change to the format, such as a byte that says again which sets are there.
- **Should `has`, `start` and `address_of` look at the stack?** They aren't given it, so they miss a set that another `Frame` has added, as a receipt's `start` does. A nested frame that's saved at such a start overwrites that set, and restoring can't tell that from an edit. The alternative is to pass them the stack, which changes each call and lets it fail.
- **Should restoring have a floor?** It has none, since a handler is taken to have all of `stack`. So a hand-written entry can put the bytes that lie below the frame in the task's registers. If a handler is to be kept from those, the receipt would have to hold a floor that `save` is given.

## Rules that must always hold
1. If my handler edits nothing, my task gets every register back exactly.
2. A set is left out of the frame only if it holds its initial state, and a set that's left out comes back in that state.
3. A malformed frame restores nothing, and no bytes on the stack can crash the code that checks it.
4. No handler can change my task's privileged bits. A frame that tries restores nothing.
5. Saving a frame or adding a set never writes outside the space that I gave it, and writes nothing if that's too small.
6. Editing a register or adding a set changes no other register.
7. The older header's size and fields stay as they were, whichever sets are in use.
8. My handler reads the values that would be restored, whichever `Frame` wrote them.
9. A set is added whenever there's room for it, and no other set moves.
10. A stack with `max_frame_size` bytes has room for any sets, saved or added in any order.
11. A set that my task was using comes back from where it was saved, or nothing is restored.

## Other rules
- A handler's write to a privileged bit is let into the frame, and is refused only when the frame is restored.
- If a frame is malformed and changes privileged bits too, it's reported as malformed.
- Any value of `pc` or of another register is restored. Whether the task can run there is the caller's concern.
- `NoRoom` says how much higher `save`'s `top` would have to be, or how much lower `add`'s `floor`.
- Adding a set that's already in the frame keeps its values. A set can't be removed.
- `floor` doesn't matter to a set that fits in the header's spare area.
- If a set is added through one `Frame`, another's `read` and `write` find it at once. Its `has`, `start` and `address_of` don't until it's opened again, or an `add` on it succeeds.
- `read` doesn't report damage that was done after the `Frame` was opened. `add` and `restore` do, and so does a `write` to a set that the `Frame` doesn't know of.
- `Frame.open` and `add` have no receipt, so only restoring reports `lost_set`.
- A receipt can be used more than once, and its `start` isn't updated when a set is added.
