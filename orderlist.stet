// A list that tells which of two items comes first without walking between them.
//
// Inserting a value returns a handle, which names that item until it's removed. After that, every
// call with the handle fails with StaleHandle. A call that fails changes nothing.
//
// An UndoList has the same calls as an OrderList, and can also undo and redo.

pub module

// This file has the plain list's calls. Its parts have the iterators, the private helpers, and what
// only a history needs.
part iterators, slots, replay

import ./arena { Arena }
import ./chain { Chain }
import ./contents { Contents, are_contents_of, value_in }
import ./history
import ./ring { head, max_slots }
import ./undolist

pub type Handle<T> = arena.Handle<T>
pub type StaleHandle = arena.StaleHandle
pub type Full = arena.Full
pub type UndoList<T: Copy> = undolist.UndoList<T>
pub type StepLimit = history.StepLimit

// The most items that a list can hold, which is 2^31 - 1.
pub const max_size = max_slots - 1

// Where to put an item.
pub type Place<T> = front | back | before(Handle<T>) | after(Handle<T>)

// Where one item stands, compared with another.
pub type Order = earlier | same | later

// An item has the same slot in the arena, which checks its handle, in the contents, which hold its
// value, and in the chain, which holds its position.
pub type OrderList<T> {
  arena: Arena<T>,
  contents: Contents<T>,
  internal readonly chain: Chain,  // relabelling.stet reads its labels.
  pub readonly size: Size,
  pub readonly items: ProofOnly<List<Handle<T>>>,  // Every item's handle, from the front.
}
  // The arena, the chain and the contents all have the same number of slots. So once the arena has
  // accepted a handle, reading that item's label or value needs no test of the index.
  //
  // The contents have to be a plain List in a field of their own, and not part of the arena. A type
  // that wraps this one, as UndoList does, lends a value for editing through its own `get`. Stet
  // only allows that if this clause reads nothing of the value's field but that List's size.
  where arena.slot_count == chain.ring.slot_count() and arena.slot_count == contents.size
  claim are_contents_of(@contents, @arena)
  claim @items.size == @size and @chain.ring.order.size == @size + 1
  claim every i, item in @items {
    @arena.has(item) and @arena.slot(item) == @chain.ring.order[i + 1]
  }
  claim every handle: Handle<T> {
    if @arena.has(handle) { @items.has(handle) }
  }

pub fn OrderList.new() -> OrderList<T> {
  claim result.items.is_empty() and result.room() == max_size == (1 << 31) - 1
  claim never panics

  OrderList {
    arena: Arena.new(max_slots),
    contents: contents.empty(),
    chain: Chain.new(),
    size: 0,
    items: proof_only([]),
  }
}

pub fn OrderList.is_empty(self) -> Bool {
  claim result == @items.is_empty()

  @size == 0
}

// Whether a handle's item is still in the list.
pub fn OrderList.has(self, handle: Handle<T>) -> Bool {
  claim result == @items.has(handle)
  claim never panics

  @arena.has(handle)
}

// Returns an item's value itself and not a copy, so `list.get(handle).name = "x"` changes it.
pub fn OrderList.get(self, handle: Handle<T>) -> edit T fails StaleHandle {
  contents.value_at(edit @contents, @arena.slot_of(handle))
}

// Adds an item, in amortised logarithmic time. Its handle is one that this list has never returned
// before.
pub fn OrderList.insert(edit self, take value: T, place: Place<T>) -> Handle<T>
    fails StaleHandle | Full {
  spec at = (old self).index_of(place)

  claim if not (old self).has_place(place) {
    fails StaleHandle
  } else if (old self).is_full() {
    fails Full
  } else {
    succeeds
  }

  claim if fails { identical(self, old self) }
  claim if succeeds { @items == (old @items)[..at] + [result] + (old @items)[at..] }
  claim if succeeds { not (old self).has_issued(result) }

  claim if succeeds { identical(@value_of(result), some(old value)) }
  claim if succeeds {
    @keeps_all_but(result, old self) and @room() == (old self).room() - 1
  }

  claim terminates
  claim never panics

  anchor = @slot_before(place)
  handle = @arena.add()
  contents.store(edit @contents, @arena.slot(handle), value)
  @chain.link_after(anchor, @arena.slot(handle))
  proof pigeonhole_in_range(@chain.ring.order, slot => Int(slot), 0, max_slots)
  @size += 1
  @items = proof_only(@items[..at] + [handle] + @items[at..])
  handle
}

// Moves an item, in amortised logarithmic time. An item that's moved before or after itself stays
// where it is.
pub fn OrderList.move(edit self, handle: Handle<T>, place: Place<T>) fails StaleHandle {
  spec from = (old self).position(handle)
  spec at = (old self).index_of(place)
  spec to = if from < at { at - 1 } else { at }

  claim succeeds == ((old self).has(handle) and (old self).has_place(place))
  claim if fails { identical(self, old self) }
  claim if succeeds {
    @items == (old @items).without(from)[..to] + [handle] + (old @items).without(from)[to..]
  }

  claim identical(@arena, old @arena)
  claim terminates
  claim never panics

  slot = @slot_of(handle)
  anchor = @slot_before(place)
  if anchor == slot { return }

  @chain.unlink(slot)
  prove @chain.ring.order[to] == anchor
  spec others = @items.without(from)
  prove every i, item in others {
    @arena.has(item) and @arena.slot(item) == @chain.ring.order[i + 1]
  }

  @chain.link_after(anchor, slot)
  @items = proof_only(others[..to] + [handle] + others[to..])
  prove every item in others { @items.has(item) }
  prove @items[to] == handle
}

// Removes an item and returns its value, in amortised constant time.
pub fn OrderList.remove(edit self, handle: Handle<T>) -> T fails StaleHandle {
  spec at = (old self).position(handle)

  claim succeeds == (old self).has(handle)
  claim if fails { identical(self, old self) }
  claim if succeeds { @items == (old @items).without(at) }
  claim if succeeds { identical(some(result), (old self).value_of(handle)) }
  claim if succeeds { @has_expired(handle) and @keeps_all_but(handle, old self) }
  claim if succeeds {
    @room() == (old self).room() + Int(not handle.is_last_in_slot())
  }

  claim never panics

  if not @has(handle) { fail StaleHandle {} }
  value = @detach(handle)
  @release(handle)
  value
}

// Starts the list afresh. It removes every item, drops their values and gives the memory back. The
// old handles are refused for good.
pub fn OrderList.clear(edit self) {
  claim @items.is_empty() and @has_left_behind(old self)
  claim never panics

  @arena.clear()
  @contents = contents.empty()
  @chain = Chain.new()
  @size = 0
  @items = proof_only([])
}

// Whether a is nearer the front than b. It takes constant time.
pub fn OrderList.is_before(self, a: Handle<T>, b: Handle<T>) -> Bool fails StaleHandle {
  claim succeeds == (@has(a) and @has(b))
  claim if succeeds { result == (@position(a) < @position(b)) }
  claim terminates
  claim never allocates
  claim never panics

  @chain.is_before(@slot_of(a), @slot_of(b))
}

// Where a stands, compared with b. It takes constant time.
pub fn OrderList.compare(self, a: Handle<T>, b: Handle<T>) -> Order fails StaleHandle {
  claim succeeds == (@has(a) and @has(b))
  claim if succeeds {
    match result {
      :earlier => @position(a) < @position(b)
      :same => @position(a) == @position(b)
      :later => @position(a) > @position(b)
    }
  }

  claim terminates
  claim never allocates
  claim never panics

  if @is_before(a, b) { :earlier } else if a == b { :same } else { :later }
}

// The item at the front, or none if the list is empty.
pub fn OrderList.first(self) -> Handle<T>? {
  claim result == @items.first()
  claim never panics

  @arena.handle_at(@chain.ring.next(head))
}

// The item at the back, or none if the list is empty.
pub fn OrderList.last(self) -> Handle<T>? {
  claim result == @items.last()
  claim never panics

  @arena.handle_at(@chain.ring.previous(head))
}

// The item after this one, or none at the back.
pub fn OrderList.next(self, handle: Handle<T>) -> Handle<T>? fails StaleHandle {
  claim succeeds == @has(handle)
  claim if succeeds { result == @items.get(@position(handle) + 1) }
  claim never panics

  @arena.handle_at(@chain.ring.step(@slot_of(handle)))
}

// The item before this one, or none at the front.
pub fn OrderList.previous(self, handle: Handle<T>) -> Handle<T>? fails StaleHandle {
  claim succeeds == @has(handle)
  claim if succeeds { result == @items.get(@position(handle) - 1) }
  claim never panics

  @arena.handle_at(@chain.ring.previous(@slot_of(handle)))
}

// Every item's handle, from the front, as in `for handle in list.handles()`.
pub fn OrderList.handles(self) -> Handles<T> {
  claim result.remaining() == @items
  claim never panics

  Handles { list: self, cursor: @chain.ring.cursor_at(@chain.ring.next(head)) }
}

// Every item's value, from the front. The values aren't copied.
pub fn OrderList.values(self) -> Values<T> {
  claim result.walks(self) and result.handles_left() == @items
  claim never panics

  Values { handles: @handles() }
}

// The claims above are written in terms of these definitions, which are never compiled.

// How many items come before this one, or -1 if it isn't in the list.
pub spec fn OrderList.position(self, handle: Handle<T>) -> Int { @items.find(handle) else -1 }

pub spec fn OrderList.has_place(self, place: Place<T>) -> Bool {
  match place {
    :front | :back => true
    :before(other) | :after(other) => @has(other)
  }
}

// How many items come before a place.
pub spec fn OrderList.index_of(self, place: Place<T>) -> Int {
  match place {
    :front => 0
    :back => @size
    :before(other) => @position(other)
    :after(other) => @position(other) + 1
  }
}

pub spec fn OrderList.value_of(self, handle: Handle<T>) -> T? {
  value_in(@contents, @arena, handle)
}

// How many more items can be inserted.
pub spec fn OrderList.room(self) -> Int { @arena.room() }

pub spec fn OrderList.is_full(self) -> Bool { @room() == 0 }

// Whether a handle is too old to name an item.
pub spec fn OrderList.has_expired(self, handle: Handle<T>) -> Bool { @arena.has_expired(handle) }

// Whether a handle has been used, so that no insert will return it again.
pub spec fn OrderList.has_issued(self, handle: Handle<T>) -> Bool {
  @arena.has_or_hides(handle) or @has_expired(handle)
}

// No value is kept, and every handle that had been used before has expired.
pub spec fn OrderList.has_left_behind(self, before: OrderList<T>) -> Bool {
  every handle: Handle<T> {
    not @arena.has_or_hides(handle) and (@has_expired(handle) or not before.has_issued(handle))
  }
}

// Every other handle is in the same state as before and finds the same value, and no expired one
// has come back.
pub spec fn OrderList.keeps_all_but(self, changed: Handle<T>, before: OrderList<T>) -> Bool {
  @arena.keeps_state_of_all_but(changed, before.arena) and every other: Handle<T> {
    other == changed or identical(@value_of(other), before.value_of(other))
  }
}
