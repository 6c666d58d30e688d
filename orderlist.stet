// A list that tells which of two items comes first without walking between them.
//
// Inserting a value returns a handle, which names that item until it's removed. After that, every
// call with the handle fails with StaleHandle. A call that fails changes nothing.

pub module

import ./arena { Arena }
import ./chain { Chain, Slot, head, max_slots }

pub type Handle<T> = arena.Handle<T>
pub type StaleHandle = arena.StaleHandle
pub type Full = arena.Full

// The most items that a list can hold, which is 2^31 - 1.
pub const max_size = max_slots - 1

// Where to put an item.
pub type Place<T> = front | back | before(Handle<T>) | after(Handle<T>)

// Where one item stands, compared with another.
pub type Order = earlier | same | later

// An item has the same slot in the arena, which holds its value, and in the chain, which holds its
// position.
pub type OrderList<T> { arena: Arena<T>, chain: Chain, pub readonly size: Size }

pub fn OrderList.new() -> OrderList<T> {
  OrderList { arena: Arena.new(max_slots), chain: Chain.new(), size: 0 }
}

pub fn OrderList.is_empty(self) -> Bool { @size == 0 }

// Whether a handle's item is still in the list.
pub fn OrderList.has(self, handle: Handle<T>) -> Bool { @arena.has(handle) }

// Returns an item's value itself and not a copy, so `list.get(handle).name = "x"` changes it.
pub fn OrderList.get(self, handle: Handle<T>) -> edit T fails StaleHandle {
  @arena.value_at(@arena.slot_of(handle))
}

// Adds an item, in amortised logarithmic time. Its handle is one that this list has never returned
// before.
pub fn OrderList.insert(edit self, take value: T, place: Place<T>) -> Handle<T>
    fails StaleHandle | Full {
  anchor = @slot_before(place)
  handle = @arena.add(value)
  @chain.link_after(anchor, handle.slot)
  @size += 1
  handle
}

// Moves an item, in amortised logarithmic time. An item that's moved before or after itself stays
// where it is.
pub fn OrderList.move(edit self, handle: Handle<T>, place: Place<T>) fails StaleHandle {
  slot = @arena.slot_of(handle)
  anchor = @slot_before(place)
  if anchor == slot { return }

  @chain.unlink(slot)
  @chain.link_after(anchor, slot)
}

// Removes an item and returns its value, in constant time.
pub fn OrderList.remove(edit self, handle: Handle<T>) -> T fails StaleHandle {
  value = @arena.remove(handle)
  @chain.unlink(handle.slot)
  @size -= 1
  value
}

// Whether a is nearer the front than b. It takes constant time.
pub fn OrderList.is_before(self, a: Handle<T>, b: Handle<T>) -> Bool fails StaleHandle {
  @chain.is_before(@arena.slot_of(a), @arena.slot_of(b))
}

// Where a stands, compared with b. It takes constant time.
pub fn OrderList.compare(self, a: Handle<T>, b: Handle<T>) -> Order fails StaleHandle {
  if @is_before(a, b) { :earlier } else if a == b { :same } else { :later }
}

// The item at the front, or none if the list is empty.
pub fn OrderList.first(self) -> Handle<T>? { @arena.handle_at(@chain.next(head)) }

// The item at the back, or none if the list is empty.
pub fn OrderList.last(self) -> Handle<T>? { @arena.handle_at(@chain.previous(head)) }

// The item after this one, or none at the back.
pub fn OrderList.next(self, handle: Handle<T>) -> Handle<T>? fails StaleHandle {
  @arena.handle_at(@chain.next(@arena.slot_of(handle)))
}

// The item before this one, or none at the front.
pub fn OrderList.previous(self, handle: Handle<T>) -> Handle<T>? fails StaleHandle {
  @arena.handle_at(@chain.previous(@arena.slot_of(handle)))
}

// Every item's handle, from the front, as in `for handle in list.handles()`.
pub fn OrderList.handles(self) -> Handles<T> { Handles { list: self, visited: head } }

// Every item's value, from the front. The values aren't copied.
pub fn OrderList.values(self) -> Values<T> { Values { handles: @handles() } }

pub type Handles<T> { list: read OrderList<T>, visited: Slot }

pub Handles<T> is Iterator {
  fn next(edit self) -> Handle<T>? {
    handle = try @list.arena.handle_at(@list.chain.next(@visited))
    @visited = handle.slot
    handle
  }
}

pub type Values<T> { handles: Handles<T> }

pub Values<T> is Iterator {
  fn next(edit self) -> read T? {
    handle = try @handles.next()
    @handles.list.arena.value_at(handle.slot)
  }
}

// The slot that an item follows once it's put in this place.
fn OrderList.slot_before(self, place: Place<T>) -> Slot fails StaleHandle {
  match place {
    :front => head
    :back => @chain.previous(head)
    :before(other) => @chain.previous(@arena.slot_of(other))
    :after(other) => @arena.slot_of(other)
  }
}
