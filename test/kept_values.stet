// Makes random calls, and counts after each how many values a list keeps, by the memory that it
// takes. However I came by the list, that has to be one for each item that's in it, and one for
// each that its own steps can bring back.
import orderlist { Handle, UndoList }
import random
import ./metering { memory_left, with_memory_counted }

// One of these outweighs all else that a list takes here.
const picture_bytes = 256 << 10
const call_count = 1000

type Picture = List<u8>
type Drawing = UndoList<Picture>

data WrongCount { of: Text, values: Int, expected: Int }
data WrongValue {}

// The shade is the one that each item's picture was last given.
type Trial { drawing: Drawing, rng: random.Rng, shades: Map<Handle<Picture>, u8> = Map() }

fn new_picture(shade: u8) -> Picture { List.filled(picture_bytes, shade) }

fn check_count(of: Str, left_before: Int, expected: Int) {
  values = (left_before - memory_left() + picture_bytes / 2) / picture_bytes
  if values != expected { fail WrongCount { of, values, expected } }
}

fn Trial.call_at_random(edit self) {
  shade = u8(@rng.below(256))
  handles = @drawing.handles().list()
  picked = @rng.choice(handles)
  match @rng.below(100) {
    0..=24 => @shades[@drawing.insert(new_picture(shade), :back)] = shade
    25..=49 => if picked is some(handle) { _ = @drawing.remove(handle) }
    50..=54 => if picked is some(handle) { @drawing.move(handle, :front) }
    55..=59 => if picked is some(handle) {
      @drawing.get(handle) = new_picture(shade)
      @shades[handle] = shade
    }
    60..=74 => @drawing.end_step()
    75..=84 => for _ in 0..=@rng.below(3) { _ = @drawing.undo() }
    85..=94 => for _ in 0..=@rng.below(3) { _ = @drawing.redo() }
    95..=96 => @drawing = copy @drawing
    97..=98 => @drawing.clear_history()
    else => @drawing.clear()
  }
}

// Goes through the whole of a list's history, and counts the items that it meets.
fn Trial.count_reachable(self, take drawing: Drawing) -> Int {
  var met = Set<Handle<Picture>>()
  while drawing.undo() {}
  loop {
    for handle in drawing.handles() {
      if drawing.get(handle).last() != @shades[handle] { fail WrongValue {} }
      met.add(handle)
    }

    if not drawing.redo() { return met.size }
  }
}

// Each list is used after its reading, since it would otherwise have been freed by then.
fn Trial.check(self, left_at_start: Int) {
  reachable = @count_reachable(copy @drawing)
  check_count("the list", left_at_start, reachable)

  left_before_copy = memory_left()
  var duplicate = copy @drawing
  check_count("a copy of the whole list", left_before_copy, reachable)
  duplicate.clear_history()
  check_count("that copy without its steps", left_before_copy, duplicate.size)
  duplicate.clear()

  left_before_snapshot = memory_left()
  var snapshot = copy @drawing.list
  check_count("a snapshot", left_before_snapshot, @drawing.size)
  if snapshot.first() is some(first) { _ = snapshot.remove(first) }
  _ = snapshot.insert(new_picture(0), :back)
  check_count("an edited snapshot", left_before_snapshot, snapshot.size)
  snapshot.clear()
}

fn main() {
  with_memory_counted(() => {
    for step_limit in [1, 2, 5, 100] {
      left_at_start = memory_left()
      var trial = Trial { drawing: Drawing.new(step_limit), rng: random.new(step_limit) }
      for _ in 0..call_count {
        trial.call_at_random()
        trial.check(left_at_start)
      }
    }
  })
}
