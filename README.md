# orderlist
This Stet package is a list that tells which of two items comes first without walking between them. It suits the stacking order of a drawing's shapes, or a build's tasks in dependency order.

Inserting a value returns a *handle*, which you pass back to insert beside that item, move it, remove it or compare it with another. `OrderList` is the plain list, and `UndoList` can also undo and redo.

## An example
Make a program, and add this package to it:

```sh
stet new shapes tool empty
cd shapes
stet add PATH/TO/THIS/FOLDER local/orderlist
```

Replace src/main.stet with this:

```stet
import local/orderlist { OrderList, StaleHandle, UndoList }

fn main() {
  var shapes = OrderList<Text>.new()
  sky = shapes.insert("sky", :back)
  cloud = shapes.insert("cloud", :back)
  sun = shapes.insert("sun", :after(sky))
  Console.print("the sun is before the cloud: {shapes.is_before(sun, cloud)}")

  shapes.move(cloud, :before(sun))
  for name in shapes.values() { Console.print(name) }

  _ = shapes.remove(sun)
  shapes.move(sun, :front) catch StaleHandle(_) { Console.print("the sun has gone") }

  // This list keeps its last 100 steps.
  var drawing = UndoList<Text>.new(100)
  moon = drawing.insert("moon", :back)
  drawing.end_step()
  _ = drawing.remove(moon)
  _ = drawing.undo()
  Console.print("the {drawing.get(moon)} is back")
}
```

Then `stet run` prints:

```text
the sun is before the cloud: true
sky
cloud
sun
the sun has gone
the moon is back
```

There's another example in this folder, which `stet run demo/main.stet` runs.

## Calls
Both lists have these calls. A *place* is `:front`, `:back`, `:before(handle)` or `:after(handle)`.

| Call | What it does | Time |
|-|-|-|
| `insert(value, place)` | Adds an item and returns its handle | amortised log n |
| `move(handle, place)` | Moves an item. Before or after itself, it stays where it is | amortised log n |
| `remove(handle)` | Removes an item and returns its value | amortised constant |
| `is_before(a, b)` | Says whether a is nearer the front than b | constant |
| `compare(a, b)` | Says whether a is `:earlier` than b, the `:same` or `:later` | constant |
| `get(handle)` | Returns the value, which you can change in place | constant |
| `has(handle)` | Says whether the item is in the list | constant |
| `first()`, `last()`, `next(handle)`, `previous(handle)` | Return a handle, or none past the end | constant |
| `handles()`, `values()` | Iterate from the front, faster than `next` does | constant for each item |
| `size`, `is_empty()` | Count the items | constant |
| `clear()` | Starts the list afresh, with no items and no steps. It's never refused | in proportion to the items and edits since it was new or last cleared |

A handle can be copied, compared with `==` and used as a Map's key. If its item isn't in the list, `has` returns false, and every other call fails with `StaleHandle` and changes nothing.

## Undo and redo
An *edit* is an insert, a removal, or a move that changes the order. A refused call isn't one, and nor is changing a value in place. A *step* begins with an edit, and gathers edits until you end it or undo.

| Call | What it does | Time |
|-|-|-|
| `end_step()` | Ends the step that has begun, if any | constant |
| `undo()` | Takes back the latest step that isn't undone, ended or not, and says whether there was one | amortised log n for each edit |
| `redo()` | Repeats the step most recently undone, and says whether there was one | amortised log n for each edit |
| `undo_count()`, `redo_count()` | Count the steps that can be undone, and redone | constant |
| `clear_history()` | Forgets every step, and leaves the items as they are | amortised constant |
| `list` | Gives the items as a read-only `OrderList` | constant |

An item comes back under the same handle, with the value that it had when it last left. Items that stay keep their present values. An edit forgets every step that could have been redone, and the oldest step too if it begins one beyond your limit. `clear` can't be undone, and it keeps that limit.

`copy drawing` makes an independent list, with its own copy of the history. `copy drawing.list` takes a *snapshot*, which is an ordinary `OrderList` where the items keep their handles.

## Limits
A list sets memory aside for each item, which this page calls the item's *room*. An item keeps its room while it's in the list, or a step can bring it back. After that, a new item can reuse it.

**Handles**
- **Use a handle only with the list that it came from,** or a later copy of that list. In any other, it may name an unrelated item, and the call isn't refused. That includes an earlier copy, so to undo, use an `UndoList` and don't go back to a copy.
- A list never reuses a handle. One item's room has handles for 2^31 - 1 items in turn, or at least 2^30 once the list has been cleared, and then it isn't reused.
- A list that's cleared again and again could run out of handles too. If it never holds more than n items, it keeps its whole capacity for at least about 2^61 / n calls, which is 10^12 for two million items. After that, it may be full early.

**Capacity**
- A list has room for up to `max_size` items, which is 2^31 - 1, counting those that a step can bring back. Beyond that, `insert` fails with `Full`. Undo and redo never fail for lack of room.
- A full `UndoList` doesn't forget steps to make room, but `clear_history` frees the room that they were keeping. Its limit on steps has to be at least one.
- A snapshot has the original's room. That of the items that were out stays empty, and counts toward `max_size`, until the snapshot is cleared.

**Values**
- A list drops values, so one of a type that says `must finish` doesn't compile.
- An insert that's refused drops its value. To keep a value that can't be copied, ask `has` of the neighbour first.
- An `UndoList` needs values that can be copied. Its `remove` returns the value and keeps a copy, unless the item was inserted in the same step.

**Memory**
- A handle takes eight bytes. An item takes 14 besides its optional value, or 18 once any item has been removed or had its insert undone.
- A kept step takes about 350 bytes, and each of its edits about 50 more, besides the items that it can bring back. An `OrderList` pays none of that.
- A list's room doubles as it grows, so it's up to twice what the most items that it has kept at once would need. Only `clear` gives it back, and `clear_history` doesn't. With 100 steps that insert and remove 50,000 numbers by turns, that's room for 2,500,000 items, or 126 MB.
- `clear` leaves a list within 64 KB of a new one. The memory goes back to Stet's runtime, which may keep some, so the process may not shrink as far. About 50 MB has been seen to stay.

**Time**
- An amortised time is an average, and one call can take longer. An insert or a move can *relabel* the whole list, which means renumbering its items to make a gap. The first removal, or undo of an insert, also takes time in proportion to the list. Forgetting a step takes time in proportion to its edits.
- Undo and redo move values, and never copy what they own. Moving a bare array takes time in proportion to its size, so keep a large one in a List or a Box.

**Panics**
- A program that says `must not panic` is rejected if it uses the list. `must only panic explicitly` is accepted, and so is `claim never panics` on a function of yours.

## What's proved
`stet prove` checks these of an `OrderList`:
- A walk by `first` and `next` meets every item once, and comparing two items agrees with their positions in it. `last`, `previous`, `handles` and `values` follow the same order, and `size` and `is_empty` count the same items.
- An item goes exactly where it's inserted or moved, and all the others keep their order.
- A handle finds its value through any inserts, moves, relabellings and changes to other items. Writing through `get` changes that value and nothing else.
- Once an item is removed or cleared away, its handle never names an item again. A call fails with `StaleHandle` exactly when it's given a handle that names none, and a call that fails changes nothing.
- A list keeps the values of its items and no others, even if it's a snapshot. `clear` leaves no items.
- `insert` fails with `Full` exactly when there's no room. A new list has room for `max_size` items, and an insert takes one item's room. A removal gives it back, unless that room has run out of handles. Room that has been given back is used first.
- Inserting, moving, comparing, removing, clearing, `get` and the steps of a walk never panic. The first three always finish.

It checks these of an `UndoList`:
- `insert`, `move` and `remove` give the same order and values as an `OrderList`'s. They're refused just for a stale handle or, for `insert`, a lack of room, and then change nothing. They never panic, and nor do `clear` and `clear_history`.
- Undoing a step gives exactly the handles that the list had before it, in the same order, and redoing gives those that it had after it. Each returns false just when there's no such step, and then changes nothing. Neither changes any item's value. They always finish, and never fail or panic.
- Whatever is removed, undone, redone, forgotten or cleared, a handle finds its own item's value or is refused, and no insert returns a handle that the list has returned before. Comparing still agrees with a walk by `handles`.
- An edit joins the step that has begun, or else begins one. Beginning a step forgets those that could be redone, and the oldest if there would be too many, and no others. A move that leaves the order alone leaves the history alone.
- `clear_history` forgets every step, and keeps the items and their values. `clear` leaves no items, values or steps, and keeps the limit on steps.
- An item that's out keeps its value for as long as a kept step can bring it back, and no longer. A snapshot that's taken meanwhile refuses its handle, however the snapshot is changed or cleared.

The proofs assume that memory doesn't run out, and set no limit on a call's time. Of a handle from the wrong list, they say only that it's refused or names one of that list's items. They cover the types of value that this package's own programs use, such as Int and Text. To have a call proved for yours, put a claim on your own function that makes it.

## What's only tested
`stet test --scripts` checks these:
- A comparison takes at most four times as long among a million items as among 16 (test/comparison_time.stet). The other calls that the tables call constant aren't timed.
- An insert or a move writes at most about 4 log2(n) + 3 labels on average, under nine ways of crowding lists of up to 2^22 items (test/relabelling.sh). The labels that are only read aren't counted.
- Undo and redo finish some large cases in time (test/undo_scale.stet), and don't copy a large picture (test/snapshot.stet). The labels that they write aren't counted.
- A list asks for at most twice the memory that its items have needed (test/memory.stet), and a history's memory goes by the edits that it keeps (test/undo_memory.stet).
- A value's memory goes when the value does (test/kept_values.stet), and `clear` gives a list's memory back quickly (test/clear.stet).
- A cleared list has all of its room again, and an item's room has as many handles as Limits says (arena.tests). slow/wear.stet, which you run by hand, really uses them up. The figure of 2^61 / n calls is only worked out on paper.
- An `UndoList` is only full when its items, and those that can come back, have taken all of its room (undolist.tests).
- Changing a value in place isn't an edit, and an `UndoList`'s other ways of reading match an `OrderList`'s. Generated calls run both lists against simple models, and a few tests try other types of value (tests/).

## Speed
To run a benchmark, use `stet build bench/drawing.stet -o tmp/drawing && tmp/drawing`. No test holds the code to these times. They're from one shared machine, where they vary up to twofold. On another, the builds took 12 to 17 s, and a move to a random place 400 ns.

| Program | What it does | Time | Memory |
|-|-|-|-|
| bench/drawing.stet | 20 million edits to 50,000 shapes, with comparisons and walks | 2.2 to 4.3 s | 2.6 MB |
| bench/build.stet | Ten builds of 2,000,000 tasks, with comparisons | 2.5 to 4.9 s | 110 MB |
| test/scale.stet | An insert or a move among a million items | 10 to 200 ns | |
| test/scale.stet | A comparison of two random items among those | 8 to 20 ns | |
| test/undo_scale.stet | Undoing or redoing a step of 500,000 moves among those | 4 to 20 ms | |
| test/undo_scale.stet | A move and its undo among those | 70 ns | |

Refusing a cleared list's old handles takes about 4% of both benchmarks' time. bench/drawing.stet times comparisons both in an `if` and in a sum, so if you change how labels are compared, check that its two times still agree.

## Reading the code
Items carry rising 48-bit labels, so comparing two items only compares two numbers. A new item takes a label between its neighbours'. When there's none left, the items around it are relabelled evenly.

| File | What it has |
|-|-|
| orderlist.stet | The plain list's calls. Its parts are iterators.stet, slots.stet and replay.stet |
| arena.stet | Handles, and how a stale one is recognised |
| contents.stet | Where values live, and how they come and go |
| chain.stet, ring.stet, labels.stet | The order, and the argument that relabelling is cheap on average |
| undolist.stet, history.stet, step.stet | Undo and redo |
| proved.stet | The proofs that span several calls |
