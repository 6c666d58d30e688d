// The first load in TICKET.md: a drawing whose shapes are restacked at random. Its arguments are
// the numbers of shapes and of edits.
import orderlist { Handle, OrderList }
import random

const comparisons_per_edit = 10
const edits_per_walk = 10_000

data BadArgument {}

type Drawing { stack: OrderList<Int>, shapes: List<Handle<Int>> }

fn Drawing.edit_at_random(edit self, new_id: Int, edit rng: random.Rng) {
  picked = rng.below(@shapes.size)
  shape = @shapes[picked]
  match rng.below(5) {
    0 => @stack.move(shape, :back)
    1 => @stack.move(shape, :front)
    2 => if @stack.next(shape) is some(next) { @stack.move(shape, :after(next)) }
    3 => {
      other = @shapes[rng.below(@shapes.size)]
      @stack.move(shape, if rng.below(2) == 0 { :before(other) } else { :after(other) })
    }
    else => {
      other = @shapes[(picked + 1 + rng.below(@shapes.size - 1)) % @shapes.size]
      _ = @stack.remove(shape)
      @shapes[picked] = @stack.insert(new_id, :after(other))
    }
  }
}

// Returns a checksum of every answer.
pub fn run_drawing(shape_count: Int, edit_count: Int) -> Int {
  var drawing = Drawing { stack: OrderList.new(), shapes: [] }
  for id in 0..shape_count { drawing.shapes.push(drawing.stack.insert(id, :back)) }

  var rng = random.new(1), below_count = 0, checksum = 0
  for done in 1..=edit_count {
    drawing.edit_at_random(shape_count + done, edit rng)
    for _ in 0..comparisons_per_edit {
      a = drawing.shapes[rng.below(shape_count)]
      b = drawing.shapes[rng.below(shape_count)]
      below_count += Int(drawing.stack.is_before(a, b))
    }

    if done % edits_per_walk == 0 {
      for id in drawing.stack.values() { checksum = checksum *% 31 +% id }
    }
  }

  checksum +% below_count
}

fn argument(at: Size, default: Int) -> Int {
  text = Env.args().get(at) else return default
  number = text.to_int() else fail BadArgument {}
  if number < 2 { fail BadArgument {} }
  number
}

fn main() {
  Console.print("{run_drawing(argument(0, 50_000), argument(1, 20_000_000))}")
}
