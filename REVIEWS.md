# Reviews

## 2027-01-07, at 29c5f89
One bug was found, and it's about memory. No call gave a wrong order, value or refusal.

### Bug: a copy of an UndoList's `list` keeps the values of items that are out, for good
**Input.**

```stet
fn snapshot() -> OrderList<List<u8>> {
  var drawing = UndoList<List<u8>>.new(100)
  for _ in 0..10 { _ = drawing.insert(List.filled(4 << 20, u8(1)), :back) }
  drawing.end_step()
  while drawing.first() is some(handle) { _ = drawing.remove(handle) }
  copy drawing.list
}
```

Read `runtime.read(:memory_left)` before and after the call, as test/clear.stet does.

**The right answer.** An empty `OrderList` that takes a few KB. The `UndoList` has gone, so no step
can bring a picture back, and rule 11 of NOTES.md says that its value is then released. README.md
calls `list` "the items", and says that an `OrderList` "keeps no history, and pays nothing for it".

**What it did.** The list's size is 0, and it takes 41,956,928 bytes, since it has all ten
pictures. It takes the same after 1,000 more inserts and removals. If the original is kept, its
`clear_history` frees only its own ten. Only `clear` on the copy frees them, and that removes the
copy's real items too. So a program that keeps a snapshot, to save or to draw, pays in each one for
everything that the history could have brought back.

### For the owner to decide
- **Is it enough that `clear` gives the memory back to Stet's runtime, and not always to the
  system?** Fill an `OrderList<Int>` with 2,000,000 numbers and clear it, three times. The list is
  then within 5 KB of a new one, by the runtime's count. But the process's resident memory was 0.6,
  40 and 51 MB, where it began at 0.3 MB. It doesn't grow with the list: it was 33 MB after
  80,000,000 numbers. Four plain Lists that are filled and dropped leave as much, so it isn't
  counted as a bug here. But `top` won't show the 64 KB that the ticket asks for.
- NOTES.md's two open questions stand. Wearing a list out takes too many calls to try, and the 4%
  wasn't measured again.

The owner has already accepted these two gaps, which still behave as README.md says. Another list's
handle removes an unrelated item, and after going back to an earlier copy, a dropped item's handle
names the next one inserted.

### What was tried
- 300 random runs of an `UndoList` against a plain model. They made bursts of up to 400 edits at
  one spot or one end, among undos, redos and both kinds of clearing, with limits of 1 to 6 steps.
  Order, values, comparisons, counts and every old handle agreed.
- Times at 250,000, 1,000,000 and 4,000,000 calls: undoing and redoing every step, an edit after
  each undo, a history at its limit, one slot reused within a step, a list shrunk to three items,
  and handles as a Set's keys. All grew about in proportion.
- More than 2^30 clearings in a row, and then inserts, undos and redos. No old handle came back.
- Values that are empty records, none, NaN or 64 KB arrays, and lists nested a million deep.
- README.md's two examples, from a program that used `stet add`. With a record type of its own,
  such a program's claims were proved and it was released, and `must not panic` was rejected.
- Two slips at once in a scratch copy, which `stet prove` passed: `floor_limit` raised to
  0xffff_0000, and `Arena.clear` counting every address up to its limit as used. So neither a
  slot's 2^30 items nor a cleared list's room is proved in the way that README.md said.

## 2027-01-07, a second review, at 49a387d
No new bug was found. The bug above is still open: its snapshot again took 42 MB.

### For the owner to decide
- **May a list keep the room that its forgotten steps needed?** In an `UndoList<Int>` of 100 steps,
  insert 50,000 numbers in one step and remove them in the next. Do that 50 times, and call
  `clear_history`. The list is empty, has no steps and never had over 50,000 items, but takes
  126 MB. The same edits leave 2 MB in an `OrderList`, or with a limit of one step. Only `clear`
  frees it, and that would remove a drawing's shapes too. Rule 8 of NOTES.md says that a history
  adds no memory for forgotten steps. It isn't counted as a bug, since the room is that of items
  that could once come back, and README.md says that a list only shrinks when it's cleared. If that
  stands, rule 8 should say that its "items" include those.
- **Does "values of any type" include a type that says `must finish`?** With
  `unique type Hold { n: Int } must finish`, `OrderList<Hold>.new()` doesn't compile. That fits a
  list whose `clear` and refused inserts drop values, and nothing is lost. But SPEC.md and
  README.md give no exception.

### What was tried
- Lists of just over 2^29 and 2^30 items, built at both ends and at one crowded spot. A walk met
  every item, and each compared rightly with the next. The larger took 95 s and 15 GB, and
  `max_size` itself needs more memory than there was.
- 3,000 random runs that copied an `UndoList` at any moment, even within a step or after an undo,
  and held each of about 48,000 lists to its own model. Copies of `list` were edited and cleared
  too. Order, values, counts and old handles agreed.
- Crowding just inside an end and then going past it, in 30 ways at each of six sizes up to 2^19.
  A move wrote at most 17 labels on average, where the bound is 76. Undoing and redoing those
  moves, whose labels no test counts, wrote at most 9.
- The calls that README.md calls constant and no test times. They were as fast with a million
  items, or with values of 4 MB, as with 16 small ones.
- Times for inserts and removals within a step at 440 sizes, around those at which a Set may grow,
  for removing items at fixed strides, and for limits of 1 to 2^63 - 1 steps. None took over 250 ns
  on average.
- A step's memory, for 1 to 33 edits of each kind. It was at most 1.6 times README.md's usual
  figure, just after its room had doubled.
- Values with a cleanup, which ran once and at the right call. Also borrowed values in an
  `UndoList`, values that hold handles, arrays of 4 MB, removing a group nested a million deep, and
  a list that's a constant.
- Changing an `UndoList` through `list` or `size`, using the internal calls, and editing during a
  walk. The compiler refused each.
- The package's tests as JavaScript and as Wasm, which passed. In a program that used `stet add`,
  `stet prove deps` passed without the saved proofs. So did `must only panic explicitly`, and
  `claim never panics` on calls to an `UndoList` of records and an `OrderList` of unique values.
