// Builds large lists in several ways, checks their order, and prints what each call took on
// average. An argument sets the number of items.
import orderlist { Handle, OrderList, Place }
import random

const default_size = 1_000_000

type Pattern = at_back | at_front | at_random | after_one_item | closing_in

data WrongOrder { pattern: Pattern }
data BadSize {}

// Where to put the item with this number. It only names items with lower numbers.
fn place_for(
  pattern: Pattern,
  handles: [Handle<Int>],
  number: Int,
  edit rng: random.Rng,
) -> Place<Int> {
  newest = handles[number - 1]
  match pattern {
    :at_back => :back
    :at_front => :front
    :at_random => :after(handles[rng.below(number)])
    :after_one_item => :after(handles[0])
    :closing_in => if number % 2 == 0 { :after(newest) } else { :before(newest) }
  }
}

fn nanoseconds_each(start: MonotonicTime, calls: Int) -> Text {
  "{(Clock.monotonic() - start).micros() * 1000 / calls}".pad_start(9)
}

fn measure(pattern: Pattern, size: Int) {
  var list = OrderList<Int>.new(), rng = random.new(1), row = pattern.name.pad_end(15)
  var handles: List<Handle<Int>> = [list.insert(0, :back)]

  var start = Clock.monotonic()
  for number in 1..size {
    handles.push(list.insert(number, place_for(pattern, handles, number, edit rng)))
  }

  row.add(nanoseconds_each(start, size))

  start = Clock.monotonic()
  for number in 1..size {
    list.move(handles[number], place_for(pattern, handles, number, edit rng))
  }

  row.add(nanoseconds_each(start, size))

  var positions = List.filled(size, -1), walked = 0, previous: Handle<Int>? = none
  for handle in list.handles() {
    if previous is some(earlier) and not list.is_before(earlier, handle) {
      fail WrongOrder { pattern }
    }

    positions[list.get(handle)] = walked
    walked += 1
    previous = handle
  }

  if walked != size or positions.has(-1) { fail WrongOrder { pattern } }

  pairs = List.filled_by(size, _ => (rng.below(size), rng.below(size)))
  asked = pairs.map(((a, b)) => (handles[a], handles[b]))
  start = Clock.monotonic()
  answers = asked.map(((a, b)) => list.is_before(a, b))
  row.add(nanoseconds_each(start, size))
  if answers != pairs.map(((a, b)) => positions[a] < positions[b]) { fail WrongOrder { pattern } }

  Console.print(row)
}

fn main() {
  size = if Env.args().first() is some(arg) {
    arg.to_int() else fail BadSize {}
  } else {
    default_size
  }

  if not 1 <= size <= orderlist.max_size { fail BadSize {} }

  Console.print("Nanoseconds for each call, with {size.with_commas()} items")
  Console.print("                  insert     move  compare")
  for pattern in Pattern.all { measure(pattern, size) }
}
