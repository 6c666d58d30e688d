# Notes

## Open questions
- **Should a handle from another list be refused?** SPEC.md speaks only of removed items. Telling
  lists apart would take a random id, which every user would have to grant, so a handle isn't tied
  to its list. In another list of the same type it's refused, or else names some item of that list.

## Rules that must always hold
1. Comparing two items gives the order in which I meet them when I walk the list from the front.
2. An item goes exactly where I insert or move it, and no other item changes its place.
3. My handle names the same item, with the same value, through every move and relabelling.
4. Once I remove an item, every call with its handle is refused, for good.
5. A call that's refused changes nothing.
6. Comparing takes constant time, however long the list is.
7. Inserting and moving take amortised logarithmic time, wherever I choose to put the items.
