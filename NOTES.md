# Notes

## Open questions
- **Is it all right that undo and redo take longer for a value that's itself very large?** They
  move a value between the list and its step, so that a snapshot doesn't get it. That's a few words
  for a List, a Text or a Box, whatever it holds. But a bare array of 4 MB takes over a millisecond,
  where it used to stay in place. Avoiding that would mean boxing every value.

## Rules that must always hold
1. Comparing two items gives the order in which I meet them when I walk the list from the front,
   after any undo or redo too.
2. An item goes exactly where I insert or move it, and no other item changes its place.
3. My handle names the same item, with the same value, through every move and relabelling.
   Whatever I undo, redo or forget, and however often I start afresh, it never names any other item
   of its list.
4. While an item is out of the list, every call with its handle is refused. That's for good, unless
   a step that the list's history keeps can bring the item back.
5. A call that's refused changes nothing.
6. Comparing takes constant time, however long the list is, and after any undo or redo.
7. Inserting and moving take amortised logarithmic time, wherever I choose to put the items. So do
   undo and redo, for each edit in the step.
8. A list's room goes by the most items that it has held at once, counting those that a step could
   bring back. It's at most about twice what those need, and only starting afresh gives it back.
   Besides that room, a history takes memory for the edits that it keeps and the values that they
   can bring back, and none for the list's length.
9. Undoing a step gives exactly the items, order and handles that the list had before it, and
   redoing gives those that it had after it. Neither fails for lack of room.
10. An item comes back with the value that it had when it last left, and items that stay keep their
    present values.
11. A list, however I came by it, keeps a value only while its item is in that list, or a step that
    the same list keeps can bring it back. After that its room can be reused, unless the list is a
    snapshot that was taken while the item was out.
12. A list that I start afresh has no items, and nothing to undo or redo.
13. The memory that it then needs doesn't depend on how large it was before.
14. A snapshot, which is a copy of a list's plain items, is an ordinary list without a history. Its
    items keep their handles, and taking or changing it doesn't affect the original.
15. Undo and redo copy no value.

## Other rules
- An insert beside a removed item fails with `StaleHandle` even if the list is also full.
- A slot that has held 2^31 - 1 items in turn isn't used again, so that no old handle comes back to
  life. Each such slot lowers the list's capacity by one, until the list is started afresh. From
  then on, a slot lasts for at least 2^30 items. An item that comes back by an undo or a redo
  doesn't count again.
- A step whose edits cancel out, such as a move there and back, is still a step.
- A redo that finds no step changes nothing, so it doesn't end the step that has begun.
- Clearing the history forgets the step that has begun too, so the next edit begins a new one.
