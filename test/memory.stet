// Holds a list to twice the memory that its items need, after every call and at every size on the
// way to millions.
import orderlist { Handle, OrderList }
import ./metering { memory_left, with_memory_counted }

// README.md's 18 bytes for an item, and 4 more once it's removed.
const bytes_per_item = 22

// The allocator's own overhead was seen to reach 18 KB, and doesn't grow with the list.
const overhead_bytes = 32 << 10

// How a list gets to its size.
type Growth = steady | with_removals | refilled | copied

type Polygon { corners: [(F64, F64); 8] }

data TooMuchMemory { growth: Growth, value_bytes: Int, most_items: Int, bytes: Int }

// Watches the memory that the task has asked for since the meter was made.
type Meter { growth: Growth, value_bytes: Int, left_at_start: Int, most_items: Int = 0 }

fn Meter.check(edit self, size: Int) {
  @most_items = max(@most_items, size)
  bytes = @left_at_start - memory_left()

  if bytes > 2 * @most_items * (bytes_per_item + @value_bytes) + overhead_bytes {
    fail TooMuchMemory {
      growth: @growth,
      value_bytes: @value_bytes,
      most_items: @most_items,
      bytes,
    }
  }
}

fn grow<T: Copy + Owned>(edit list: OrderList<T>, value: T, size: Int, edit meter: Meter) {
  while list.size < size {
    _ = list.insert(value, :back)
    meter.check(list.size)
    if meter.growth == :with_removals and list.size % 3 == 0 {
      _ = list.remove(oldest(list))
      meter.check(list.size)
      _ = list.insert(value, :back)
    }
  }
}

fn oldest<T>(list: OrderList<T>) -> Handle<T> { list.first() else panic("the list has an item") }

// What an optional value takes in a plain List, which depends on how the program was built.
fn optional_bytes<T: Copy + Owned>(value: T) -> Int {
  left_before = memory_left()
  plain = List.filled(1 << 16, some(value))
  (left_before - memory_left() + plain.size / 2) / plain.size  // This rounds off the overhead.
}

fn measure<T: Copy + Owned>(growth: Growth, value: T, size: Int) {
  value_bytes = optional_bytes(value)
  var meter = Meter { growth, value_bytes, left_at_start: memory_left() }
  var list = OrderList<T>.new()
  grow(edit list, value, size / 3, edit meter)
  while growth == :refilled and not list.is_empty() {
    _ = list.remove(oldest(list))
    meter.check(list.size)
  }

  if growth == :copied {
    // The original is still there, so the copy is measured from here.
    var copy_meter = Meter { growth, value_bytes, left_at_start: memory_left() }
    var duplicate = copy list
    grow(edit duplicate, value, size, edit copy_meter)
  }

  grow(edit list, value, size, edit meter)
}

fn main() {
  for growth in Growth.all {
    with_memory_counted(() => {
      measure(growth, u8(0), 1 << 22)
      measure(growth, 0, 1 << 22)
      measure(growth, Polygon { corners: [(0.0, 0.0); 8] }, 1 << 19)
    })
  }
}
