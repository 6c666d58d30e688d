// Holds a history's memory to the edits that it keeps.
import orderlist { Handle, UndoList }
import ./metering { check_growth, memory_left, slack_bytes, with_memory_counted }

// These allow for room that has just doubled. README.md has the usual amounts.
const bytes_per_step = 600
const bytes_per_edit = 100

const picture_bytes = 4 << 20

// The ways in which an item that's out of the list loses the last step that could bring it back.
type Loss = same_step | oldest_forgotten | redo_forgotten | undo_cleared | redo_cleared

data WrongItems {}

fn first<T: Copy>(list: UndoList<T>) -> Handle<T> {
  list.first() else panic("the list has an item")
}

fn numbers_below(size: Int, step_limit: Int) -> UndoList<Int> {
  var list = UndoList<Int>.new(step_limit)
  for n in 0..size { _ = list.insert(n, :back) }
  list.clear_history()
  list
}

fn replace_first_with(edit list: UndoList<Int>, n: Int) {
  _ = list.remove(first(list))
  _ = list.insert(n, :back)
  list.end_step()
}

fn check_turnover() {
  var list = numbers_below(1000, 100)
  for n in 1000..11_000 { replace_first_with(edit list, n) }
  left_before = memory_left()
  for n in 11_000..5_000_000 { replace_first_with(edit list, n) }
  check_growth(list, "five million steps", left_before, slack_bytes)

  var undone = 0
  while list.undo() { undone += 1 }
  if undone != 100 or list.values().map(n => copy n) != List.filled_by(1000, i => 4_998_900 + i) {
    fail WrongItems {}
  }
}

fn check_kept_steps(size: Int, step_count: Int, edits_per_step: Int) {
  // The items that the steps hold get their room first. test/memory.stet checks how that grows.
  var list = numbers_below(size + step_count * edits_per_step / 3 + 1, step_count)
  while list.size > size { _ = list.remove(first(list)) }
  list.clear_history()

  left_before = memory_left()
  for n in 1..=step_count * edits_per_step {
    match n % 3 {
      0 => _ = list.insert(n, :back)
      1 => list.move(first(list), :back)
      else => _ = list.remove(first(list))
    }

    if n % edits_per_step == 0 { list.end_step() }
  }

  limit = step_count * (bytes_per_step + edits_per_step * bytes_per_edit) + slack_bytes
  title = "{step_count} steps of {edits_per_step} edits among {size} items"
  check_growth(list, title, left_before, limit)
}

fn check_forgotten_steps(should_clear: Bool) {
  var list = numbers_below(10, 1_000_000)
  left_before = memory_left()
  for _ in 0..200_000 {
    list.move(first(list), :back)
    list.end_step()
  }

  while list.undo_count() > 10 { _ = list.undo() }
  if should_clear { list.clear_history() } else { list.move(first(list), :back) }
  check_growth(list, "forgetting 200,000 steps", left_before, slack_bytes)
}

fn fill_and_empty(edit list: UndoList<Int>, round_count: Int) {
  for _ in 0..round_count {
    for n in 0..5000 { _ = list.insert(n, :back) }
    list.end_step()
    while not list.is_empty() { _ = list.remove(first(list)) }
    list.end_step()
  }

  list.clear_history()
}

// A list keeps the room of the items that its forgotten steps held, but uses it again.
fn check_reused_room() {
  var list = UndoList<Int>.new(100)
  fill_and_empty(edit list, 60)
  left_before = memory_left()
  fill_and_empty(edit list, 600)
  check_growth(list, "600 more rounds of filling and emptying", left_before, slack_bytes)
}

fn check_released_value(loss: Loss) {
  var list = UndoList<List<u8>>.new(1)
  left_before = memory_left()
  picture = list.insert(List.filled(picture_bytes, u8(1)), :back)
  if loss != :same_step { list.end_step() }
  if loss is :redo_forgotten | :redo_cleared { _ = list.undo() } else { _ = list.remove(picture) }
  list.end_step()
  match loss {
    :same_step => {}
    :oldest_forgotten | :redo_forgotten => _ = list.insert([], :back)
    :undo_cleared | :redo_cleared => list.clear_history()
  }

  check_growth(list, "a picture that's gone ({loss})", left_before, slack_bytes)
  if list.has(picture) { fail WrongItems {} }
}

fn main() {
  with_memory_counted(() => {
    check_turnover()
    for size in [1000, 700_000] { check_kept_steps(size, 100, 3) }
    check_kept_steps(700_000, 70_000, 1)
    check_kept_steps(700_000, 1, 200_000)
    check_reused_room()
    for loss in Loss.all { check_released_value(loss) }
    for should_clear in [false, true] { check_forgotten_steps(should_clear) }
  })
}
