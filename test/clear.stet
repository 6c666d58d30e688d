// Holds a cleared list to a new list's memory, and a clearing's time to what the list has held
// since the last one.
import orderlist { Handle, OrderList, UndoList }
import ./metering { check_growth, memory_left, slack_bytes, with_memory_counted }

const size = 2_000_000
const picture_bytes = 4 << 20
const time_limit = 10s

data TooSlow { time: Duration }
data WrongItems {}

// The two kinds of list, so that each case is written once.
type Numbers = plain(OrderList<Int>) | undoable(UndoList<Int>)

fn Numbers.new(has_history: Bool) -> Numbers {
  if has_history { :undoable(UndoList.new(100)) } else { :plain(OrderList.new()) }
}

fn Numbers.list(self) -> read OrderList<Int> {
  match self {
    :plain(list) => list
    :undoable(undoable) => undoable.list
  }
}

// Inserts the numbers in a range at the back, as one step.
fn Numbers.append(edit self, from: Int, to: Int) {
  match edit self {
    :plain(list) => for n in from..to { _ = list.insert(n, :back) }
    :undoable(list) => {
      for n in from..to { _ = list.insert(n, :back) }
      list.end_step()
    }
  }
}

fn Numbers.remove_evens(edit self) {
  evens = @list().handles().filter(handle => @list().get(handle) % 2 == 0)
  match edit self {
    :plain(list) => for handle in evens { _ = list.remove(handle) }
    :undoable(list) => for handle in evens { _ = list.remove(handle) }
  }
}

fn Numbers.clear(edit self) {
  match edit self {
    :plain(list) => list.clear()
    :undoable(list) => list.clear()
  }
}

fn Numbers.check_items(self, from: Int, to: Int) {
  if @list().values().map(n => copy n) != List.filled_by(to - from, i => from + i) {
    fail WrongItems {}
  }
}

fn check_pictures() {
  var list = UndoList<List<u8>>.new(100)
  left_when_new = memory_left()
  first = list.insert(List.filled(picture_bytes, u8(1)), :back)
  _ = list.insert(List.filled(picture_bytes, u8(2)), :back)
  list.end_step()
  _ = list.remove(first)
  list.clear()
  check_growth(list, "clearing two pictures", left_when_new, slack_bytes)
  if list.has(first) or list.undo() { fail WrongItems {} }
}

fn check_half_removed(has_history: Bool) {
  left_before = memory_left()
  var numbers = Numbers.new(has_history)
  left_when_new = memory_left()
  numbers.append(0, size)
  numbers.remove_evens()
  numbers.clear()
  check_growth(numbers, "clearing a list that's half removed", left_when_new, slack_bytes)
  numbers.check_items(0, 0)

  numbers.append(0, 1000)
  check_growth(numbers, "refilling it with 1,000", left_before, 256 << 10)
  numbers.check_items(0, 1000)
}

fn check_many_clearings(has_history: Bool) {
  start = Clock.monotonic()
  var numbers = Numbers.new(has_history)
  left_when_new = memory_left()
  numbers.append(0, size)
  for _ in 0..1_000_000 {
    numbers.clear()
    numbers.append(1, 4)
  }

  time = Clock.monotonic() - start
  check_growth(numbers, "a million clearings, in {time.ms()} ms", left_when_new, slack_bytes)
  numbers.check_items(1, 4)
  if time > time_limit { fail TooSlow { time } }
}

// The room for the steps themselves has to go too.
fn check_many_steps() {
  var numbers = Numbers.undoable(UndoList.new(1_000_000))
  left_when_new = memory_left()
  for n in 0..200_000 { numbers.append(n, n + 1) }
  numbers.clear()
  check_growth(numbers, "clearing 200,000 steps", left_when_new, slack_bytes)
  numbers.check_items(0, 0)
}

fn main() {
  with_memory_counted(() => {
    check_pictures()
    check_many_steps()
    for has_history in [false, true] {
      check_half_removed(has_history)
      check_many_clearings(has_history)
    }
  })
}
