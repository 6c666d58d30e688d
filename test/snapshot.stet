// Holds a snapshot, which is a copy of an UndoList's `list`, to the memory of the items in it. The
// values of those that are out have to stay with the history, and come back without being copied.
import orderlist { Handle, OrderList, UndoList }
import ./metering { check_growth, memory_left, slack_bytes, with_memory_counted }

const picture_bytes = 4_000_000

type Picture = List<u8>

data TooSlow { time: Duration }
data WrongItems {}

fn new_picture(shade: u8) -> Picture { List.filled(picture_bytes, shade) }

fn check_items(list: OrderList<Picture>, expected: [(Handle<Picture>, u8)]) {
  if list.handles().list() != expected.map(item => item.0) { fail WrongItems {} }
  for (handle, shade) in expected {
    if list.get(handle) != new_picture(shade) { fail WrongItems {} }
  }
}

fn snapshot_after_removals() -> OrderList<Picture> {
  var drawing = UndoList<Picture>.new(100)
  handles = List.filled_by(10, n => drawing.insert(new_picture(u8(n)), :back))
  drawing.end_step()
  for handle in handles { _ = drawing.remove(handle) }
  copy drawing.list
}

fn check_removed() {
  left_before = memory_left()
  snapshot = snapshot_after_removals()
  check_growth(snapshot, "a snapshot after removing ten pictures", left_before, slack_bytes)
  check_items(snapshot, [])
}

fn check_undone() {
  var drawing = UndoList<Picture>.new(100)
  a = drawing.insert(new_picture(1), :back)
  drawing.end_step()
  b = drawing.insert(new_picture(2), :back)
  _ = drawing.undo()

  left_before = memory_left()
  snapshot = copy drawing.list
  limit = picture_bytes + slack_bytes
  check_growth(snapshot, "a snapshot after undoing the second picture", left_before, limit)

  _ = drawing.redo()
  check_items(drawing.list, [(a, 1), (b, 2)])
  check_items(snapshot, [(a, 1)])
  if snapshot.has(b) { fail WrongItems {} }
}

fn check_whole_copy() {
  var drawing = UndoList<Picture>.new(100)
  items = List.filled_by(10, n => (drawing.insert(new_picture(u8(n)), :back), u8(n)))
  drawing.end_step()
  for (handle, _) in items { _ = drawing.remove(handle) }

  var duplicate = copy drawing
  drawing.clear()
  _ = duplicate.undo()
  check_items(duplicate.list, items)
  check_items(drawing.list, [])
}

// This takes milliseconds. Copying the picture each time would take minutes.
fn check_undo_time() {
  var drawing = UndoList<Picture>.new(100)
  picture = drawing.insert(new_picture(1), :back)
  drawing.end_step()
  _ = drawing.remove(picture)

  start = Clock.monotonic()
  for _ in 0..100_000 {
    if not (drawing.undo() and drawing.redo()) { fail WrongItems {} }
  }

  time = Clock.monotonic() - start
  Console.print("undoing and redoing a picture's removal 100,000 times: {time.ms()} ms")
  if time >= 1s { fail TooSlow { time } }
  _ = drawing.undo()
  check_items(drawing.list, [(picture, 1)])
}

fn main() {
  with_memory_counted(() => {
    check_removed()
    check_undone()
    check_whole_copy()
    check_undo_time()
  })
}
