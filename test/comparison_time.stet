// Holds a comparison to constant time, by timing it in a tiny list and in a huge one. It repeats a
// few pairs, so that memory doesn't come into it, and takes the best of many short rounds, so that
// the machine's load doesn't either.
import orderlist { Handle, OrderList, UndoList }

const small_size = 16
const large_size = 1 << 20
const round_count = 50
const repeats_per_round = 2000

// This leaves room for labels that share a high part, which take a second look.
const max_slowdown = 4

type Shape = spread_out | crowded | half_removed | undone | redone

// A list, and pairs of its items in which the first comes before the second.
type Sample { list: OrderList<Int>, pairs: List<(Handle<Int>, Handle<Int>)> }

data WrongOrder {}
data TooSlow { shape: Shape, small: Duration, large: Duration }

fn edited_list(shape: Shape, size: Int) -> OrderList<Int> {
  var list = OrderList<Int>.new()
  oldest = list.insert(0, :back)
  for n in 1..size {
    _ = list.insert(n, if shape == :crowded { :after(oldest) } else { :back })
  }

  if shape == :half_removed {
    all = list.handles().list()
    for at in 0..size by 2 { _ = list.remove(all[at]) }
  }

  list
}

// A list whose items have just been crowded into one spot by an undo or a redo.
fn replayed_list(shape: Shape, size: Int) -> OrderList<Int> {
  var undoable = UndoList<Int>.new(2)
  oldest = undoable.insert(0, :back)
  for n in 1..size { _ = undoable.insert(n, :after(oldest)) }
  undoable.end_step()
  while shape == :undone and undoable.next(oldest) is some(next) { _ = undoable.remove(next) }
  _ = undoable.undo()
  if shape == :redone { _ = undoable.redo() }
  undoable.list
}

fn Sample.new(shape: Shape, size: Int) -> Sample {
  list = if shape is :undone | :redone {
    replayed_list(shape, size)
  } else {
    edited_list(shape, size)
  }

  // The pairs are near and far apart, at both ends and in the middle.
  handles = list.handles().list()
  middle = handles.size / 2
  spots = [0, 1, middle - 1, middle, handles.size - 2, handles.size - 1]
  var pairs = List<(Handle<Int>, Handle<Int>)>()
  for j, later in spots {
    for earlier in spots[..j] { pairs.push((handles[earlier], handles[later])) }
  }

  Sample { list, pairs }
}

fn Sample.time_round(self) -> Duration {
  start = Clock.monotonic()
  for _ in 0..repeats_per_round {
    for (a, b) in @pairs {
      if not @list.is_before(a, b) or @list.compare(b, a) != :later { fail WrongOrder {} }
    }
  }

  Clock.monotonic() - start
}

fn main() {
  for shape in Shape.all {
    small_sample = Sample.new(shape, small_size)
    large_sample = Sample.new(shape, large_size)
    var small = 1h, large = 1h
    for _ in 0..round_count {
      small = min(small, small_sample.time_round())
      large = min(large, large_sample.time_round())
    }

    Console.print("{shape}: {small} for a round in the small list, and {large} in the large one")
    if large > small * max_slowdown { fail TooSlow { shape, small, large } }
  }
}
