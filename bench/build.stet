// A build whose tasks gain new tasks that have to run before them. Its arguments are the numbers
// of tasks and of builds.
import orderlist { Handle, OrderList }
import random

const max_gain = 300
const comparisons_per_task = 5

data BadArgument {}

// Returns a checksum of every answer.
pub fn run_build(task_count: Int, edit rng: random.Rng) -> Int {
  var order = OrderList<Int>.new(), earlier_count = 0
  var tasks: List<Handle<Int>> = [order.insert(0, :back)]
  while tasks.size < task_count {
    parent = tasks[rng.below(tasks.size)]
    for _ in 0..min(1 + rng.below(max_gain), task_count - tasks.size) {
      older_count = tasks.size
      task = order.insert(older_count, :before(parent))
      tasks.push(task)
      for _ in 0..comparisons_per_task {
        earlier_count += Int(order.is_before(tasks[rng.below(older_count)], task))
      }

      if rng.below(10) == 0 { order.move(tasks[rng.below(older_count)], :before(task)) }
    }
  }

  var checksum = earlier_count
  for id in order.values() { checksum = checksum *% 31 +% id }
  checksum
}

fn argument(at: Size, default: Int) -> Int {
  text = Env.args().get(at) else return default
  number = text.to_int() else fail BadArgument {}
  if number < 1 { fail BadArgument {} }
  number
}

fn main() {
  task_count = argument(0, 2_000_000)
  build_count = argument(1, 10)

  var rng = random.new(1), checksum = 0
  for _ in 0..build_count { checksum ^= run_build(task_count, edit rng) }
  Console.print("{checksum}")
}
