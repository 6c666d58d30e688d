// Holds a snapshot, which is a copy of an UndoList's `list`, to the memory of the items in it. The
// values of those that are out have to stay with the history, and come back without being copied.
import orderlist { Handle, OrderList, UndoList }
import runtime
import tasks

const slack_bytes = 64 << 10
const picture_bytes = 4_000_000

type Picture = List<u8>

data TooMuchMemory { of: Text, bytes: Int, allowed: Int }
data TooSlow { time: Duration }
data WrongItems {}

fn new_picture(shade: u8) -> Picture { List.filled(picture_bytes, shade) }

fn memory_left() -> Int {
  runtime.read(:memory_left) else panic("the task has a memory limit")
}

fn check_growth(of: Str, left_before: Int, allowed: Int) {
  bytes = left_before - memory_left()
  Console.print("{of}: {bytes} bytes")
  if bytes > allowed + slack_bytes { fail TooMuchMemory { of, bytes, allowed } }
}

// Each reading of the memory is followed by this, since the list would otherwise be freed by then.
fn check_items(list: OrderList<Picture>, expected: [(Handle<Picture>, u8)]) {
  if list.handles().list() != expected.map(item => item.0) { fail WrongItems {} }
  for (handle, shade) in expected {
    if list.get(handle) != new_picture(shade) { fail WrongItems {} }
  }
}

fn snapshot_after_removals() -> OrderList<Picture> {
  var drawing = UndoList<Picture>.new(100)
  handles = List.filled_by(10, n => drawing.insert(new_picture(u8(n)), :back))
  drawing.end_step()
  for handle in handles { _ = drawing.remove(handle) }
  copy drawing.list
}

fn check_removed() {
  left_before = memory_left()
  snapshot = snapshot_after_removals()
  check_growth("a snapshot after removing ten pictures", left_before, 0)
  check_items(snapshot, [])
}

fn check_undone() {
  var drawing = UndoList<Picture>.new(100)
  a = drawing.insert(new_picture(1), :back)
  drawing.end_step()
  b = drawing.insert(new_picture(2), :back)
  _ = drawing.undo()

  left_before = memory_left()
  snapshot = copy drawing.list
  check_growth("a snapshot after undoing the second picture", left_before, picture_bytes)

  _ = drawing.redo()
  check_items(drawing.list, [(a, 1), (b, 2)])
  check_items(snapshot, [(a, 1)])
  if snapshot.has(b) { fail WrongItems {} }
}

fn check_whole_copy() {
  var drawing = UndoList<Picture>.new(100)
  items = List.filled_by(10, n => (drawing.insert(new_picture(u8(n)), :back), u8(n)))
  drawing.end_step()
  for (handle, _) in items { _ = drawing.remove(handle) }

  var duplicate = copy drawing
  drawing.clear()
  _ = duplicate.undo()
  check_items(duplicate.list, items)
  check_items(drawing.list, [])
}

// This takes milliseconds. Copying the picture each time would take minutes.
fn check_undo_time() {
  var drawing = UndoList<Picture>.new(100)
  picture = drawing.insert(new_picture(1), :back)
  drawing.end_step()
  _ = drawing.remove(picture)

  start = Clock.monotonic()
  for _ in 0..100_000 {
    if not (drawing.undo() and drawing.redo()) { fail WrongItems {} }
  }

  time = Clock.monotonic() - start
  Console.print("undoing and redoing a picture's removal 100,000 times: {time.ms()} ms")
  if time >= 1s { fail TooSlow { time } }
  _ = drawing.undo()
  check_items(drawing.list, [(picture, 1)])
}

fn main() {
  // A task's memory is only counted if it has a limit. This one is far above what's checked.
  tasks.isolated(limits: tasks.Limits { memory: 4 << 30 }, () => {
    check_removed()
    check_undone()
    check_whole_copy()
    check_undo_time()
  })
}
