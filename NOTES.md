# Notes

## Open questions
There are none.

## Rules that must always hold
1. Whatever a list has been through, comparing two items gives the order in which I meet them when
   I walk it from the front.
2. An item goes exactly where I insert or move it, and no other item changes its place.
3. My handle names the same item, with the same value, through every move and relabelling, and never
   names any other item of its list. While the item is out of the list, every call with its handle
   is refused. That's for good, unless a step that the list keeps can bring the item back.
4. A call that's refused changes nothing.
5. Comparing takes constant time, whatever the list's length or past. Inserting and moving take
   amortised logarithmic time, wherever I put the items. So do undo and redo, for each edit in the
   step.
6. Undoing a step gives exactly the items, order and handles that the list had before it, and
   redoing gives those that it had after it. An item comes back with the value that it had when it
   last left, and items that stay keep their present values. Neither call fails for lack of room.
7. Undo and redo move values, and never copy what a value owns. Values needn't be boxed, so one
   that's itself a large bare array may add time in proportion to its size.
8. A list's room goes by the most items that it has held at once since it was new or last started
   afresh, counting those that a step could bring back. It's at most about twice what those need,
   and only starting afresh gives it back. Besides that room, a history takes memory for the edits
   that it keeps and the values that they can bring back, and none for the list's length.
9. A list, however I came by it, keeps a value only while its item is in that list, or a step that
   the same list keeps can bring it back. After that its room can be reused, unless the list is a
   snapshot that was taken while the item was out.
10. A list that I start afresh has no items, and nothing to undo or redo.
11. A snapshot is an ordinary list without a history. Its items keep their handles, and taking or
    changing it doesn't affect the original.

## Other rules
- An insert beside a removed item fails with `StaleHandle` even if the list is also full.
- An item that comes back by an undo or a redo doesn't use up another of its room's handles.
- Room that has run out of handles lowers the list's capacity by one item, until the list is
  started afresh.
- A step whose edits cancel out, such as a move there and back, is still a step.
- Clearing the history forgets the step that has begun too, so the next edit begins a new one.
