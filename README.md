# orderlist
A list that tells which of two items comes first without walking between them. It holds values of any type, and returns a handle for each, which you pass back to insert beside that item, move it, remove it or compare it with another. It suits the stacking order of a drawing's shapes, or a build's tasks in dependency order.

Add it to your program with `stet add PATH/TO/THIS/FOLDER local/orderlist`, and then:

```stet
import local/orderlist { OrderList, StaleHandle }

fn main() {
  var shapes = OrderList<Text>.new()
  sky = shapes.insert("sky", :back)
  cloud = shapes.insert("cloud", :back)
  sun = shapes.insert("sun", :after(sky))
  Console.print("{shapes.is_before(sun, cloud)}")  // true

  shapes.move(cloud, :before(sun))
  for name in shapes.values() { Console.print(name) }  // sky, cloud, sun

  _ = shapes.remove(sun)
  shapes.move(sun, :front) catch StaleHandle(_) { Console.print("the sun has gone") }
}
```

demo/main.stet is a longer example.

## Calls
A *place* is `:front`, `:back`, `:before(handle)` or `:after(handle)`.

| Call | What it does | Time |
|-|-|-|
| `insert(value, place)` | Adds an item and returns its handle | amortised log n |
| `move(handle, place)` | Moves an item. Before or after itself, it stays where it is | amortised log n |
| `remove(handle)` | Removes an item and returns its value | amortised constant |
| `is_before(a, b)` | Says whether a is nearer the front than b | constant |
| `compare(a, b)` | Says whether a is `:earlier` than b, the `:same` or `:later` | constant |
| `get(handle)` | Returns the value, which you can change in place | constant |
| `has(handle)` | Says whether the item is still in the list | constant |
| `first()`, `last()`, `next(handle)`, `previous(handle)` | Return a handle, or none past the end | constant |
| `handles()`, `values()` | Iterate from the front | constant for each item |
| `size`, `is_empty()` | Count the items | constant |

- Given the handle of a removed item, `has` returns false, and every other call fails with `StaleHandle` and changes nothing.
- A handle takes eight bytes, and can be copied, compared with `==` and used as a Map's key. **Use it only with the list that it came from,** or a later copy of that list. In any other, it may name an unrelated item, and the call isn't refused. That includes an earlier copy, so if you undo by going back to one, drop the handles that were made since.
- A list holds up to `max_size` items, which is 2^31 - 1. Beyond that, `insert` fails with `Full`.
- An insert that's refused drops the value that it was given. To keep a value that can't be copied, ask `has` of the neighbour first.
- An item takes 14 bytes besides its optional value, or 18 once any item has been removed. The first `remove` adds those four bytes to every item, so that one call takes time in proportion to the list. A removed item's memory is reused, but the list never shrinks.
- A list's room doubles as it grows, so it asks for up to twice the memory that its items need.

## How it works
Items carry rising 48-bit labels. A comparison reads the top 16 bits of each, and the rest only if those are equal (labels.stet). A new item takes a label between its neighbours', leaving most of the gap free if it continues a run. When there's none left, the smallest surrounding block of 8^k labels that has at most about n^(k/16) items is relabelled evenly, where n is the most items that the list has held. That comes to at most about 4 log2(n) labels for each insert or move on average, though one call can relabel the whole list. chain.stet has the argument.

Each item links to the one before it and the second one after it, so a walk loads two items at a time (ring.stet). A handle is a slot and that slot's generation, which never repeats (arena.stet).

## Speed
Build a benchmark with `stet build bench/drawing.stet -o tmp/drawing`, and run it. These times are from one shared machine, where they vary up to twofold with its load. On another, the builds took 12 to 17 s, and a move to a random place 400 ns.

| Program | What it does | Time | Memory |
|-|-|-|-|
| bench/drawing.stet | 20 million edits to 50,000 shapes, with comparisons and walks. It runs twice, with the comparisons in an `if` and in a sum | 2.2 to 4.3 s for either | 2.6 MB |
| bench/build.stet | Ten builds of 2,000,000 tasks, with comparisons | 2.5 to 4.9 s | 110 MB |
| test/scale.stet | An insert or a move among a million items, depending on where they go | 10 to 200 ns | |
| test/scale.stet | A comparison of two random items among those | 8 to 20 ns | |

To walk a whole list, `values()` and `handles()` are faster than calling `next`.

## What's proved
- A walk by `first` and `next` meets every item once, and comparing two items agrees with their positions in it. `last`, `previous` and `handles` follow the same order, `values` gives each item's value in that order, and `size` and `is_empty` count the same items.
- An item goes exactly where it's inserted or moved, and all the others keep their order.
- A handle finds its value through any inserts, moves, relabellings and changes to other items. Writing through `get` changes that value and nothing else.
- Once an item is removed, its handle never names an item again. A call fails with `StaleHandle` exactly when it's given a handle that names none, and a call that fails changes nothing.
- `insert` fails with `Full` exactly when there's no room. A new list has room for `max_size` items, an insert takes one item's room, and a removal gives it back, unless 2^31 - 1 items have had that room in turn. A removed item's slot is reused before a new one is made.
- `insert`, `move` and the comparisons always finish. They, `remove`, `get` and the steps of a walk never panic.

Where the proofs stop:
- They set no limit on a call's time.
- They assume that memory doesn't run out.
- Each call is proved only for the types of value that this package's own programs give it, such as Int and Text. To have it proved for yours, put a claim on your own function that makes the call. proved.stet has the proofs that span several calls.
- A program that says `must not panic` is rejected if it uses the list. `must only panic explicitly` is accepted, and so is `claim never panics` on a function of yours.
- They say nothing about a handle that's used with the wrong list, except that it's refused or names one of that list's items.

## What's only tested
- That a comparison takes constant time. test/comparison_time.stet fails if one takes over four times as long among a million items as among 16, whether they're spread out, crowded or half removed. The other calls that the table calls constant aren't timed.
- That inserts and moves write only a logarithmic number of labels on average. chain.stet argues for it, and proves only its premise, that a block's limit at most quadruples from one level to the next. The list counts each label as it writes it, and test/relabelling.sh holds the average so far to about 4 log2(n) + 3 labels a call, under nine ways of crowding one spot or one end. It does so on lists of up to 2^22 items, and on one that has shrunk from that size, where n is its size now. Other tests count them for runs. The labels that are only read, in the search for a block, aren't counted.
- That a list asks for at most twice the memory that its items have needed. test/memory.stet checks that after every insert and removal, on lists of up to 2^22 items.
- Values of other types. Generated steps also run every call against a plain list, and test/loads.stet checks the answers of both benchmarks on lists of their full size.

The times under Speed are measured by hand, and no test limits them. If you change how labels are compared, run bench/drawing.stet and check that its two times still agree.
