# Notes

## Open questions
- **Should a handle from another list be refused?** SPEC.md speaks only of removed items, and a
  handle isn't tied to its list. The first items of any two lists have equal handles, so
  `b.remove(handle_from_a)` removes one of b's items with no warning, even if a's has been removed.
  Telling lists apart would take a larger handle, and an id for each list: either a random one,
  which every user would have to grant, or one that the user passes to `new`.
- **Should a handle be refused after an undo?** Copy a list, insert "sun", go back to the copy and
  insert "moon": the sun's handle now names the moon. An id for each list wouldn't help, since a
  copy has the same one. It would take a random number in each handle, or a call that restores a
  copy and expires the handles made since.
- **Should a refused insert give its value back?** It drops it, so a value that can't be copied is
  lost. The failure could carry the value, but every caller's `catch` would then have to change.
- **Should a program that says `must not panic` be able to use the list?** It's rejected today. The
  package could say that line itself, once a few more guards are proved, but its users' builds
  might then have to prove more for their own types.

## Rules that must always hold
1. Comparing two items gives the order in which I meet them when I walk the list from the front.
2. An item goes exactly where I insert or move it, and no other item changes its place.
3. My handle names the same item, with the same value, through every move and relabelling.
4. Once I remove an item, every call with its handle is refused, for good.
5. A call that's refused changes nothing.
6. Comparing takes constant time, however long the list is.
7. Inserting and moving take amortised logarithmic time, wherever I choose to put the items.
8. A list asks for no more than about twice the memory that its items have needed.

## Other rules
- An insert that's refused drops the value that it was given. To keep a value that can't be copied,
  ask `has` of the neighbour first.
- An insert beside a removed item fails with `StaleHandle` even if the list is also full.
- A slot that has held 2^31 - 1 items in turn is never used again, so that no old handle comes back
  to life. Each such slot lowers the list's capacity by one.
- A copy of a list answers to the handles made before the copy. A later handle belongs to one of
  the two, and may name an unrelated item in the other.
