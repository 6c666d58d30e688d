# Notes

## Open questions
- **Should a handle from another list be refused?** SPEC.md speaks only of removed items. Telling
  lists apart would take a random id, which every user would have to grant, so a handle isn't tied
  to its list. In another list of the same type it's refused, or else names some item of that list.

## Rules that must always hold
1. Comparing two items gives the order in which I meet them when I walk the list from the front.
2. An item goes exactly where I insert or move it, and no other item changes its place.
3. My handle names the same item, with the same value, through every move and relabelling.
4. Once I remove an item, every call with its handle is refused, for good.
5. A call that's refused changes nothing.
6. Comparing takes constant time, however long the list is.
7. Inserting and moving take amortised logarithmic time, wherever I choose to put the items.

## Other rules
- An insert that's refused drops the value that it was given. To keep a value that can't be copied,
  ask `has` of the neighbour first.
- An insert beside a removed item fails with `StaleHandle` even if the list is also full.
- A slot that has held 2^31 - 1 items in turn is never used again, so that no old handle comes back
  to life. Each such slot lowers the list's capacity by one.
- A copy of a list answers to the handles made before the copy. Later handles belong to one list.
