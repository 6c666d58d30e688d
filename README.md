# orderlist
A list that tells which of two items comes first without walking between them. It holds values of any type that can be dropped, and returns a handle for each, which you pass back to insert beside that item, move it, remove it or compare it with another. It suits the stacking order of a drawing's shapes, or a build's tasks in dependency order. It can keep its own history, to undo and redo.

Add it to your program with `stet add PATH/TO/THIS/FOLDER local/orderlist`, and then:

```stet
import local/orderlist { OrderList, StaleHandle }

fn main() {
  var shapes = OrderList<Text>.new()
  sky = shapes.insert("sky", :back)
  cloud = shapes.insert("cloud", :back)
  sun = shapes.insert("sun", :after(sky))
  Console.print("{shapes.is_before(sun, cloud)}")  // true

  shapes.move(cloud, :before(sun))
  for name in shapes.values() { Console.print(name) }  // sky, cloud, sun

  _ = shapes.remove(sun)
  shapes.move(sun, :front) catch StaleHandle(_) { Console.print("the sun has gone") }
}
```

demo/main.stet is a longer example.

## Calls
A *place* is `:front`, `:back`, `:before(handle)` or `:after(handle)`.

| Call | What it does | Time |
|-|-|-|
| `insert(value, place)` | Adds an item and returns its handle | amortised log n |
| `move(handle, place)` | Moves an item. Before or after itself, it stays where it is | amortised log n |
| `remove(handle)` | Removes an item and returns its value | amortised constant |
| `clear()` | Starts the list afresh: removes every item, and gives the memory back | in proportion to what it has held since it was new or last cleared |
| `is_before(a, b)` | Says whether a is nearer the front than b | constant |
| `compare(a, b)` | Says whether a is `:earlier` than b, the `:same` or `:later` | constant |
| `get(handle)` | Returns the value, which you can change in place | constant |
| `has(handle)` | Says whether the item is still in the list | constant |
| `first()`, `last()`, `next(handle)`, `previous(handle)` | Return a handle, or none past the end | constant |
| `handles()`, `values()` | Iterate from the front | constant for each item |
| `size`, `is_empty()` | Count the items | constant |

- Given the handle of an item that was removed or cleared away, `has` returns false, and every other call fails with `StaleHandle` and changes nothing.
- A handle takes eight bytes, and can be copied, compared with `==` and used as a Map's key. **Use it only with the list that it came from,** or a later copy of that list. In any other, it may name an unrelated item, and the call isn't refused. That includes an earlier copy, so to undo, keep a history (see Undo and redo) and don't go back to a copy.
- A list holds up to `max_size` items, which is 2^31 - 1. Beyond that, `insert` fails with `Full`.
- A list drops values, so one of a type that says `must finish` doesn't compile.
- An insert that's refused drops the value that it was given. To keep a value that can't be copied, ask `has` of the neighbour first.
- An item takes 14 bytes besides its optional value, or 18 once any item has been removed. The first `remove` adds those four bytes to every item, so that one call takes time in proportion to the list.
- A list's room goes by the most items that it has held at once, counting those that a step could bring back. It doubles as it grows, so it's up to twice what those need. A removed item's room is reused, but only `clear` gives it back.
- `clear` is never refused. It drops every value, and leaves the list within 64 KB of a new one, however large it has been. The memory goes back to Stet's runtime, which may keep some for reuse, so the process may not shrink as far. About 50 MB has been seen to stay. An earlier copy is unaffected.
- A cleared list never reuses a handle, so in the end it could run out of them. If it never holds more than n items, it keeps its whole capacity for at least about 2^61 / n calls, which is 10^12 for two million items. After that, inserts may fail with `Full` before `max_size`.

## Undo and redo
An `UndoList` has all of those calls, and keeps a history of as many steps as you say, which is at least one. Its values have to be ones that can be copied. An `OrderList` keeps no history, and pays nothing for it.

```stet
import local/orderlist { UndoList }

fn main() {
  var shapes = UndoList<Text>.new(100)
  sun = shapes.insert("sun", :back)
  shapes.end_step()

  _ = shapes.remove(sun)
  moon = shapes.insert("moon", :back)
  _ = shapes.undo()
  Console.print("{shapes.get(sun)} {shapes.has(moon)}")  // sun false
}
```

An *edit* is an insert, a removal, or a move that changes the order. A refused call isn't one, and nor is changing a value in place. A *step* begins with an edit, and gathers edits until you end it or undo.

| Call | What it does | Time |
|-|-|-|
| `end_step()` | Ends the step that has begun, if any | constant |
| `undo()` | Takes back the latest step that isn't undone, ended or not, and says whether there was one | amortised log n for each edit |
| `redo()` | Repeats the step most recently undone, and says whether there was one | amortised log n for each edit |
| `undo_count()`, `redo_count()` | Count the steps that can be undone, and redone | constant |
| `clear_history()` | Forgets every step, and leaves the items as they are | amortised constant |
| `clear()` | Removes every item and forgets every step. It isn't an edit, and can't be undone. The limit on steps stays | in proportion to the items and edits since it was new or last cleared |
| `list` | The items as a read-only `OrderList`, to pass to code that takes one, or to copy | constant |

- An edit forgets every step that could have been redone. If it begins a step beyond your limit, the oldest is forgotten too. Forgetting a step takes time in proportion to its edits, which those edits pay for.
- While an item is out of the list, its handle is refused. It comes back under that handle, with the value that it had when it last left. Items that stay keep their present values.
- An item that's out keeps its value, and counts toward `max_size`, until no kept step can bring it back. So `remove` returns a copy of the value, unless the item was inserted in the same step, and undo and redo never fail for lack of room.
- A full list refuses an insert and forgets nothing, even if forgetting steps would have made room. `clear_history` frees that room.
- Forgetting a step drops the values that it held, but the list keeps their room for new items, even after `clear_history`. With 100 steps that insert and remove 50,000 numbers by turns, that's room for 2,500,000 items, or 126 MB.
- Undo and redo move values in and out of the list, and never copy what they own. Moving a bare array takes time in proportion to it, so keep a large one in a List or a Box.
- A kept step takes about 350 bytes, and each of its edits about 50 more, besides the items that it can bring back. Undoing an insert counts as a removal, so it may be the call that adds four bytes to every item.
- A copy of a list has its own copy of the history, with the values that it can bring back.
- `copy shapes.list` takes a *snapshot*, which is an ordinary `OrderList` where the items keep their handles. It has their values and no others. The handle of an item that was out is refused there for good.
- A snapshot has the original's room, and doesn't reuse that of the items that were out. That room stays empty, and counts toward `max_size`, until the snapshot is cleared.

## How it works
Items carry rising 48-bit labels. A comparison reads the top 16 bits of each, and the rest only if those are equal (labels.stet). A new item takes a label between its neighbours', leaving most of the gap free if it continues a run. When there's none left, the smallest surrounding block of 8^k labels that has at most about n^(k/16) items is relabelled evenly, where n is the most items that the list has held since it was last cleared. That comes to at most about 4 log2(n) labels for each insert or move on average, though one call can relabel the whole list. chain.stet has the argument.

Each item links to the one before it and the second one after it, so a walk loads two items at a time (ring.stet). A handle is a slot and that slot's generation, which no other item ever has. Both are counted from a base, and clearing raises that past every handle so far, so it needn't keep anything about the old slots (arena.stet).

An item that can come back is hidden. It keeps its slot, and its value moves to the step that would bring it back (contents.stet). A step records each link and unlink, to repeat them in either direction, and which items it added and removed overall (step.stet). When a step is forgotten, the items that it would have brought back are released (history.stet).

## Speed
Build a benchmark with `stet build bench/drawing.stet -o tmp/drawing`, and run it. These times are from one shared machine, where they vary up to twofold with its load. On another, the builds took 12 to 17 s, and a move to a random place 400 ns.

| Program | What it does | Time | Memory |
|-|-|-|-|
| bench/drawing.stet | 20 million edits to 50,000 shapes, with comparisons and walks. It runs twice, with the comparisons in an `if` and in a sum | 2.2 to 4.3 s for either | 2.6 MB |
| bench/build.stet | Ten builds of 2,000,000 tasks, with comparisons | 2.5 to 4.9 s | 110 MB |
| test/scale.stet | An insert or a move among a million items, depending on where they go | 10 to 200 ns | |
| test/scale.stet | A comparison of two random items among those | 8 to 20 ns | |
| test/undo_scale.stet | Undoing or redoing a step of 500,000 moves among a million items | 4 to 20 ms | |
| test/undo_scale.stet | A move and its undo among those | 70 ns | |

To walk a whole list, `values()` and `handles()` are faster than calling `next`. Refusing a cleared list's old handles takes about 4% of both benchmarks' time.

## What's proved
Of an `OrderList`:
- A walk by `first` and `next` meets every item once, and comparing two items agrees with their positions in it. `last`, `previous` and `handles` follow the same order, `values` gives each item's value in that order, and `size` and `is_empty` count the same items.
- An item goes exactly where it's inserted or moved, and all the others keep their order.
- A handle finds its value through any inserts, moves, relabellings and changes to other items. Writing through `get` changes that value and nothing else.
- Once an item is removed, its handle never names an item again. A call fails with `StaleHandle` exactly when it's given a handle that names none, and a call that fails changes nothing.
- It keeps the values of its items and no others, even if it's a snapshot.
- `clear` leaves no items and no values, and no handle from before it ever names an item again.
- `insert` fails with `Full` exactly when there's no room. A new list has room for `max_size` items, and an insert takes one item's room. A removal gives it back, unless that room has run out of handles. Room that has been given back is used first.
- Inserting, moving, comparing, removing, clearing, `get` and the steps of a walk never panic. The first three always finish.

Of an `UndoList`:
- `insert`, `move` and `remove` give the same order and values as an `OrderList`'s. They're refused just for a stale handle or, for `insert`, a lack of room, and then change nothing. They never panic, and nor do `clear` and `clear_history`.
- Undoing a step gives exactly the handles that the list had before it, in the same order, and redoing gives those that it had after it. Each returns false just when there's no such step, and then changes nothing. Neither changes any item's value, whether it stays, leaves or comes back. They always finish, and never fail or panic.
- Whatever is removed, undone, redone, forgotten or cleared, a handle finds its own item's value or is refused, and no insert returns a handle that the list has returned before.
- After any call, comparing two items agrees with a walk by `handles`.
- An edit joins the step that has begun, or else begins one. Beginning a step forgets those that could be redone, and the oldest if there would be too many, and no others. A move that leaves the order alone leaves the history alone. `clear_history` forgets every step, and keeps the items and their values.
- `clear` leaves no items, no values and nothing to undo or redo, and keeps the limit on steps.
- An item that's out keeps its value for as long as a kept step can bring it back, and no longer.
- A snapshot refuses the handle of an item that was out, however it's changed or cleared.

Where the proofs stop:
- They set no limit on a call's time.
- They don't say how much room a list has once it's been cleared, how much an `UndoList` has once it's been edited, or how soon an item's room runs out of handles.
- They assume that memory doesn't run out.
- Each call is proved only for the types of value that this package's own programs give it, such as Int and Text. To have it proved for yours, put a claim on your own function that makes the call. proved.stet has the proofs that span several calls.
- A program that says `must not panic` is rejected if it uses the list. `must only panic explicitly` is accepted, and so is `claim never panics` on a function of yours.
- They say nothing about a handle that's used with the wrong list, except that it's refused or names one of that list's items.

## What's only tested
- That a comparison takes constant time. test/comparison_time.stet fails if one takes over four times as long among a million items as among 16, whether they're spread out, crowded, half removed or just put back by an undo or a redo. The other calls that the table calls constant aren't timed.
- That inserts and moves write only a logarithmic number of labels on average. chain.stet argues for it, and proves only its premise, that a block's limit at most quadruples from one level to the next. The list counts each label as it writes it, and test/relabelling.sh holds the average so far to about 4 log2(n) + 3 labels a call, under nine ways of crowding one spot or one end. It does so on lists of up to 2^22 items, and on one that has shrunk from that size, where n is its size now. Other tests count them for runs. The labels that are only read, in the search for a block, aren't counted.
- That a list asks for at most twice the memory that its items have needed. test/memory.stet checks that after every insert and removal, on lists of up to 2^22 items.
- That `clear` gives the memory back, and how long it takes. test/clear.stet measures both on lists of two million items.
- That a cleared list has room for `max_size` items again, and that one item's room has handles for 2^31 - 1 items in turn, or at least 2^30 once the list has been cleared. arena.tests tries the limits, and slow/wear.stet, which the gate doesn't run, uses up one room's handles and then clears the list. The figure of 2^61 / n calls is only worked out by hand.
- That undo and redo take amortised logarithmic time. They place each item with the code that a move uses, but their labels aren't counted. test/undo_scale.stet only limits the time of some large cases.
- That a history's memory goes by the edits that it keeps. test/undo_memory.stet checks that over five million steps, on short and long lists, and for each way of forgetting a step. It also checks that the room which forgotten steps leave is reused.
- That a value's memory goes when the value does. test/kept_values.stet makes random calls, and counts by their memory the values in a list, in a whole copy and in a snapshot. test/snapshot.stet measures snapshots of large pictures.
- That undo and redo copy no value. test/snapshot.stet times them on a large picture.
- That an `UndoList` is only full when its items, and those that can come back, have taken all of its room. undolist.tests checks that on lists with little room.
- That changing a value in place isn't an edit, and that an `UndoList`'s other ways of reading match an `OrderList`'s. tests/undo_model.tests runs those and every other call of an `UndoList` against a list that saves its whole order for each step.
- Values of other types. Generated steps also run every call against a plain list, and test/loads.stet checks the answers of both benchmarks on lists of their full size.

The times under Speed are measured by hand, and no test holds the code to them. If you change how labels are compared, run bench/drawing.stet and check that its two times still agree.
