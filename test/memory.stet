// Holds a list to twice the memory that its items need, after every call and at every size on the
// way to millions. What counts is the memory that it has asked for, touched or not, since that's
// what a task's limit and the system go by.
import orderlist { Handle, OrderList }
import runtime
import tasks

// README.md's 18 bytes for an item, and 4 more once it's removed.
const bytes_per_item = 22

// The allocator's own overhead was seen to reach 18 KB, and doesn't grow with the list.
const slack_bytes = 32 << 10

type History = grown | with_removals | refilled | copied

type Polygon { corners: [(F64, F64); 8] }

data TooMuchMemory { history: History, value_bytes: Int, most_items: Int, bytes: Int }

// Watches the memory that the task has asked for since the meter was made.
type Meter { history: History, value_bytes: Int, left_at_start: Int, most_items: Int = 0 }

fn memory_left() -> Int {
  runtime.read(:memory_left) else panic("the task has a memory limit")
}

fn Meter.check(edit self, size: Int) {
  @most_items = max(@most_items, size)
  bytes = @left_at_start - memory_left()

  if bytes > 2 * @most_items * (bytes_per_item + @value_bytes) + slack_bytes {
    fail TooMuchMemory {
      history: @history,
      value_bytes: @value_bytes,
      most_items: @most_items,
      bytes,
    }
  }
}

fn grow<T: Copy + Owned>(edit list: OrderList<T>, value: T, size: Int, edit meter: Meter) {
  while list.size < size {
    _ = list.insert(value, :back)
    meter.check(list.size)
    if meter.history == :with_removals and list.size % 3 == 0 {
      _ = list.remove(oldest(list))
      meter.check(list.size)
      _ = list.insert(value, :back)
    }
  }
}

fn oldest<T>(list: OrderList<T>) -> Handle<T> { list.first() else panic("the list has an item") }

// What an optional value takes in a plain List, which depends on how the program was built.
fn optional_bytes<T: Copy + Owned>(value: T) -> Int {
  left_before = memory_left()
  plain = List.filled(1 << 16, some(value))
  (left_before - memory_left() + plain.size / 2) / plain.size  // This rounds off the overhead.
}

fn measure<T: Copy + Owned>(history: History, value: T, size: Int) {
  value_bytes = optional_bytes(value)
  var meter = Meter { history, value_bytes, left_at_start: memory_left() }
  var list = OrderList<T>.new()
  grow(edit list, value, size / 3, edit meter)
  while history == :refilled and not list.is_empty() {
    _ = list.remove(oldest(list))
    meter.check(list.size)
  }

  if history == :copied {
    // The original is still there, so the copy is measured from here.
    var copy_meter = Meter { history, value_bytes, left_at_start: memory_left() }
    var duplicate = copy list
    grow(edit duplicate, value, size, edit copy_meter)
  }

  grow(edit list, value, size, edit meter)
}

fn main() {
  // A task's memory is only counted if it has a limit. This one is far above what's checked.
  limits = tasks.Limits { memory: 4 << 30 }
  for history in History.all {
    tasks.isolated(limits: limits, () => {
      measure(history, u8(0), 1 << 22)
      measure(history, 0, 1 << 22)
      measure(history, Polygon { corners: [(0.0, 0.0); 8] }, 1 << 19)
    })
  }
}
