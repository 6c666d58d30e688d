// Uses up one slot's generations for real, where arena.tests only pretends to, and checks that the
// list can still be started afresh. It makes four billion calls, so the gate doesn't run it. Build
// it with `stet build slow/wear.stet -o tmp/wear`, and run that.
import orderlist { Handle, OrderList }

const size = 1000

data OldHandleCameBack {}
data WrongItems {}

// Fills the list, and adds its handles to those that it has given out.
fn refill(edit list: OrderList<Int>, edit issued: Set<Handle<Int>>) {
  handles = List.filled_by(size, n => list.insert(n, :back))
  if issued.any(handle => list.has(handle)) { fail OldHandleCameBack {} }
  if handles.map(handle => list.get(handle)) != List.filled_by(size, n => n) { fail WrongItems {} }
  issued.extend(handles)
}

fn main() {
  var list = OrderList<Int>.new(), issued = Set<Handle<Int>>()
  refill(edit list, edit issued)
  for turn in 0..1 << 31 {
    handle = list.insert(turn, :back)
    if turn < size or turn > (1 << 31) - size { issued.add(handle) }
    _ = list.remove(handle)
  }

  for _ in 0..size {
    list.clear()
    refill(edit list, edit issued)
  }

  Console.print("{issued.size} handles were all different")
}
