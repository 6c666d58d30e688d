// Undoes and redoes huge steps, and a great many small ones, in a list of a million items. Each
// part takes under a second. If an edit took time in proportion to the list, it would take many
// minutes.
import orderlist { Handle, UndoList }

const size = 1_000_000
const half = size / 2
const time_limit = 10s

data WrongOrder {}
data NoStep {}
data TooSlow { title: Text, time: Duration }

fn timed<E>(title: Str, run: fn() fails E) {
  start = Clock.monotonic()
  run()
  time = Clock.monotonic() - start
  Console.print("{title}: {time.ms()} ms")
  if time > time_limit { fail TooSlow { title, time } }
}

fn undo(edit list: UndoList<Int>) {
  if not list.undo() { fail NoStep {} }
}

fn redo(edit list: UndoList<Int>) {
  if not list.redo() { fail NoStep {} }
}

fn numbers(from: Int, to: Int) -> List<Int> { List.filled_by(to - from, i => from + i) }

fn check_order(list: UndoList<Int>, handles: [Handle<Int>], expected: [Int]) {
  walked = list.handles().list()
  if walked != expected.map(n => handles[n]) or list.values().map(n => copy n) != expected {
    fail WrongOrder {}
  }

  for i in 1..walked.size {
    if not list.is_before(walked[i - 1], walked[i]) { fail WrongOrder {} }
  }
}

fn main() {
  var list = UndoList<Int>.new(100)
  handles = List.filled_by(size, n => list.insert(n, :back))
  list.clear_history()
  crowded = [0] + numbers(half, size) + numbers(1, half)

  timed("Moving half of the items to one spot", () => {
    for n in reverse half..size { list.move(handles[n], :after(handles[0])) }
  })

  check_order(list, handles, crowded)
  timed("Undoing that", () => undo(edit list))
  check_order(list, handles, numbers(0, size))

  var redone = copy list
  timed("Moving the first item to the back and undoing it, a million times", () => {
    for _ in 0..size {
      list.move(handles[0], :back)
      undo(edit list)
    }
  })

  check_order(list, handles, numbers(0, size))

  timed("Redoing the large step", () => redo(edit redone))
  check_order(redone, handles, crowded)

  redone.move(handles[1], :after(handles[0]))
  timed("Undoing and redoing a move to the crowded spot, a million times", () => {
    for _ in 0..size {
      undo(edit redone)
      redo(edit redone)
    }
  })

  undo(edit redone)
  timed("Removing every item, and undoing that", () => {
    for handle in handles { _ = redone.remove(handle) }
    undo(edit redone)
  })

  check_order(redone, handles, crowded)
}
