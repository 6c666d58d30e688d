// Crowds one spot of a list in several ways, and holds the labels that `insert` and `move` write to
// the bound that chain.stet argues for. It prints how many that was for each call, on average.
//
// Some of a block's limits only grow fourfold in a list of over 2^17 items, which is too many for
// chain.tests. An argument sets the base 2 logarithm of the largest size.
//
// test/relabelling.sh runs this. It's here since only this folder's code can see a list's labels,
// and the package's users can't import it.
import random
import ./orderlist { Handle, OrderList, Place }

const default_log_size = 22
const min_move_count = 1 << 18

type Attack =
  | after_oldest
  | before_oldest
  | after_newest
  | narrower_side
  | either_side
  | near_back
  | near_front
  | to_front
  | to_back

data TooManyWrites { attack: Attack, size: Int, calls: Int, writes: Int }
data WrongOrder { attack: Attack, size: Int }
data BadSize {}

// An attack on a list. The oldest item never moves, and the newest is the one that was placed last.
type Siege {
  attack: Attack,
  list: OrderList<u8>,
  oldest: Handle<u8>,
  newest: Handle<u8>,
  rng: random.Rng = random.new(1),
  calls: Int = 0,
  writes: Int = 0,
}

fn Siege.new(attack: Attack, take list: OrderList<u8>) -> Siege {
  oldest = list.first() else panic("an attack starts with some items")
  Siege { attack, list, oldest, newest: oldest }
}

fn Siege.label(self, handle: Handle<u8>) -> Int { @list.chain.labels.get(@list.slot_of(handle)) }

fn Siege.narrower_side(self) -> Place<u8> {
  previous = @list.previous(@newest) else return :after(@newest)
  next = @list.next(@newest) else return :before(@newest)
  is_before = @label(@newest) - @label(previous) < @label(next) - @label(@newest)
  if is_before { :before(@newest) } else { :after(@newest) }
}

// The two that are near an end sometimes go past it, where a relabelling may have left little room.
fn Siege.next_place(edit self) -> Place<u8> {
  match @attack {
    :after_oldest => :after(@oldest)
    :before_oldest => :before(@oldest)
    :after_newest => :after(@newest)
    :narrower_side => @narrower_side()
    :either_side => if @rng.below(2) == 0 { :before(@newest) } else { :after(@newest) }
    :near_back => if @rng.below(20_000) == 0 { :back } else { :before(@list.last() else @oldest) }
    :near_front => if @rng.below(20_000) == 0 { :front } else { :after(@list.first() else @oldest) }
    :to_front => :front
    :to_back => :back
  }
}

// Counts a call that has just placed an item. The bound has to hold at every point of the attack,
// and goes by the list's size now, however large it once was.
fn Siege.count_call(edit self, placed: Handle<u8>, old_write_count: u64) {
  @newest = placed
  @calls += 1
  @writes += Int(@list.chain.labels.write_count - old_write_count)
  @check_average(4 * @list.size.bit_width() + 3)
}

fn Siege.check_average(self, limit: Int) {
  if @writes > @calls * limit {
    fail TooManyWrites { attack: @attack, size: @list.size, calls: @calls, writes: @writes }
  }
}

fn Siege.insert_up_to(edit self, size: Int) {
  while @list.size < size {
    old_write_count = @list.chain.labels.write_count
    handle = @list.insert(0, @next_place())
    @count_call(handle, old_write_count)
  }
}

// Moves each item but the oldest in turn, starting from the back.
fn Siege.move_all(edit self) {
  movers = @list.handles().filter(handle => handle != @oldest).reversed()
  for done in 0..max(movers.size, min_move_count) {
    handle = movers[done % movers.size]
    old_write_count = @list.chain.labels.write_count
    @list.move(handle, @next_place())
    @count_call(handle, old_write_count)
  }
}

// Checks the order and the whole attack's cost, and returns its column of a row.
fn Siege.finish(self) -> Text {
  labels = @list.handles().map(handle => @label(handle))
  if labels.size != @list.size or not labels.is_sorted() {
    fail WrongOrder { attack: @attack, size: @list.size }
  }

  // These attacks cost about a third of the bound at most, so alone it would let them triple.
  @check_average(@list.size.bit_width() * 3 / 2 + 2)
  (F64(@writes) / F64(@calls)).to_fixed(1).pad_start(@attack.name.size + 1)
}

fn list_of(size: Int) -> OrderList<u8> {
  var list = OrderList<u8>.new()
  for _ in 0..size { _ = list.insert(0, :back) }
  list
}

// Removes items from all along a list, until it has this many.
fn shrink(edit list: OrderList<u8>, size: Int) {
  var handles = list.handles().list(), rng = random.new(1)
  rng.shuffle(edit handles)
  for handle in handles[size..] { _ = list.remove(handle) }
}

// With its head, a list of this many items has just short of 2^log_size slots.
fn size_for(log_size: Int) -> Int { (1 << log_size) - 1 }

fn attack_growing(log_size: Int) {
  var row = "grown to 2^{log_size}".pad_end(15)
  for attack in Attack.all {
    var siege = Siege.new(attack, list_of(2))
    siege.insert_up_to(size_for(log_size))
    siege.move_all()
    row.add(siege.finish())
  }

  Console.print(row)
}

// The calls that built the list aren't counted, so they can't pay for these.
fn attack_shrunk(list: OrderList<u8>) {
  var row = "shrunk to 2^{list.size.bit_width()}".pad_end(15)
  for attack in Attack.all {
    var siege = Siege.new(attack, copy list)
    siege.move_all()
    row.add(siege.finish())
  }

  Console.print(row)
}

fn main() {
  largest = if Env.args().first() is some(arg) {
    arg.to_int() else fail BadSize {}
  } else {
    default_log_size
  }

  if not 18 <= largest <= 31 { fail BadSize {} }

  Console.print("Labels written   {Attack.all.map(attack => attack.name).join(" ")}")
  for log_size in [4, 10, 18, largest] { attack_growing(log_size) }

  var list = list_of(size_for(largest))
  for log_size in [18, 14, 10, 6, 2] {
    shrink(edit list, size_for(log_size))
    attack_shrunk(list)
  }
}
