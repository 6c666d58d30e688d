// A drawing whose shapes are restacked at random. Its arguments are the numbers of shapes and of
// edits. It's timed once for each way of using a comparison's answer.
import orderlist { Full, Handle, OrderList, StaleHandle }
import random

const comparisons_per_edit = 10
const edits_per_walk = 10_000

data BadArgument {}

// Whether a comparison is the condition of an `if`, or is added up as a number. The two compile to
// different code, so a change can slow one and not the other.
pub type Usage = in_if | in_sum

type Drawing { stack: OrderList<Int>, shapes: List<Handle<Int>> }

fn Drawing.edit_at_random(edit self, new_id: Int, edit rng: random.Rng) {
  picked = rng.below(@shapes.size)
  shape = @shapes[picked]
  match rng.below(5) {
    0 => @stack.move(shape, :back)
    1 => @stack.move(shape, :front)
    2 => if @stack.next(shape) is some(next) { @stack.move(shape, :after(next)) }
    3 => {
      other = @shapes[rng.below(@shapes.size)]
      @stack.move(shape, if rng.below(2) == 0 { :before(other) } else { :after(other) })
    }
    else => {
      other = @shapes[(picked + 1 + rng.below(@shapes.size - 1)) % @shapes.size]
      _ = @stack.remove(shape)
      @shapes[picked] = @stack.insert(new_id, :after(other))
    }
  }
}

// Returns a checksum of every answer. It's inlined so that each usage gets a loop of its own.
pub inline fn run_drawing(shape_count: Int, edit_count: Int, usage: Usage) -> Int {
  var drawing = Drawing { stack: OrderList.new(), shapes: [] }
  for id in 0..shape_count { drawing.shapes.push(drawing.stack.insert(id, :back)) }

  var rng = random.new(1), below_count = 0, checksum = 0
  for done in 1..=edit_count {
    drawing.edit_at_random(shape_count + done, edit rng)
    for _ in 0..comparisons_per_edit {
      a = drawing.shapes[rng.below(shape_count)]
      b = drawing.shapes[rng.below(shape_count)]
      match usage {
        :in_if => if drawing.stack.is_before(a, b) { below_count += 1 }
        :in_sum => below_count += Int(drawing.stack.is_before(a, b))
      }
    }

    if done % edits_per_walk == 0 {
      for id in drawing.stack.values() { checksum = checksum *% 31 +% id }
    }
  }

  checksum +% below_count
}

fn argument(at: Size, default: Int) -> Int {
  text = Env.args().get(at) else return default
  number = text.to_int() else fail BadArgument {}
  if number < 2 { fail BadArgument {} }
  number
}

fn print_time(title: Str, run: fn() -> Int fails StaleHandle | Full) {
  start = Clock.monotonic()
  checksum = run()
  Console.print("{title}: {(Clock.monotonic() - start).ms()} ms, checksum {checksum}")
}

fn main() {
  shape_count = argument(0, 50_000)
  edit_count = argument(1, 20_000_000)
  print_time("In an if", () => run_drawing(shape_count, edit_count, :in_if))
  print_time("In a sum", () => run_drawing(shape_count, edit_count, :in_sum))
}
