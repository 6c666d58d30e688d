// Keeps values in numbered slots, and tells a handle to a value from one to a value that's gone.
// It knows nothing of their order.
import ./chain { Slot, head, max_slots }

// Each slot has a generation, which goes up when a value is put in and when it's taken out. So it's
// odd while the slot is in use, and never comes back to that of an old handle. A slot that reaches
// this one is never used again, since its next value couldn't be taken out without an overflow.
const retired: u32 = 0xffff_fffe

// Names one item of a list. It takes eight bytes, and can be copied, compared with == and used as a
// Map's key. Use it only with the list that it came from.
pub type Handle<T> { internal readonly slot: Slot, generation: u32 }

Handle is Equal

// The item that a handle named has been removed.
pub data StaleHandle {}

StaleHandle is Shown {
  fn text(self) -> Text { "the handle's item is no longer in the list" }
}

// The list has no room for another item.
pub data Full {}

Full is Shown {
  fn text(self) -> Text { "the list is full" }
}

// The generations have a list of their own, so that checking a handle doesn't load its value.
pub type Arena<T> {
  slot_limit: Int where 1 <= it <= max_slots,
  generations: List<u32>,
  values: List<T?>,
  vacant: List<Slot>,
}
  claim 1 <= @generations.size <= @slot_limit and @values.size == @generations.size
  claim @generations[head] == 0
  claim every slot, generation in @generations {
    generation <= retired and (@values[slot] is not none) == (generation % 2 == 1)
  }
  // The vacant list has only slots that can take a value, and has none of them twice.
  claim every slot in @vacant {
    head < slot < @generations.size and @generations[slot] % 2 == 0 and @generations[slot] < retired
  }
  claim every j in 0..@vacant.size {
    every i in 0..j { @vacant[i] != @vacant[j] }
  }

// The chain's head counts toward the limit. Its slot never holds a value.
pub fn Arena.new(slot_limit: Int) -> Arena<T> {
  require 1 <= slot_limit <= max_slots
  claim every handle: Handle<T> { not result.has(handle) }

  Arena { slot_limit, generations: [0], values: [none], vacant: [] }
}

pub fn Arena.has(self, handle: Handle<T>) -> Bool {
  handle.slot < @generations.size
    and @generations[handle.slot] == handle.generation
    and handle.generation % 2 == 1
}

pub fn Arena.slot_of(self, handle: Handle<T>) -> Slot fails StaleHandle {
  if not @has(handle) { fail StaleHandle {} }
  handle.slot
}

// Returns the handle of the value in a slot, or none for the chain's head.
pub fn Arena.handle_at(self, slot: Slot) -> Handle<T>? {
  proved require slot == head or @is_in_use(slot)

  if slot == head { none } else { Handle { slot, generation: @generations[slot] } }
}

pub fn Arena.value_at(self, slot: Slot) -> edit T {
  @values[slot] else panic("a slot that's in use has a value")
}

pub fn Arena.add(edit self, take value: T) -> Handle<T> fails Full {
  claim fails == (old self).is_full()
  claim if fails { identical(self, old self) }
  claim if succeeds {
    result.slot != head
      and not (old self).is_in_use(result.slot)
      and not (old self).has_expired(result)
  }

  claim if succeeds { identical(@value_of(result), some(old value)) }
  claim if succeeds { @keeps_all_but(result, old self) }

  if @vacant.is_empty() { @add_slot() }
  slot = @vacant.pop() else panic("a slot is vacant")
  @values[slot] = some(value)
  @generations[slot] += 1
  Handle { slot, generation: @generations[slot] }
}

pub fn Arena.remove(edit self, handle: Handle<T>) -> T fails StaleHandle {
  claim succeeds == (old self).has(handle)
  claim if fails { identical(self, old self) }
  claim if succeeds { identical(some(result), (old self).value_of(handle)) }
  claim if succeeds { @has_expired(handle) and @keeps_all_but(handle, old self) }

  slot = @slot_of(handle)
  @generations[slot] += 1
  if @generations[slot] != retired { @vacant.push(slot) }
  @values[slot].take() else panic("a slot that's in use has a value")
}

fn Arena.add_slot(edit self) fails Full {
  if @generations.size >= @slot_limit { fail Full {} }
  @vacant.push(Slot(@generations.size))
  @generations.push(0)
  @values.push(none)
}

pub spec fn Arena.is_full(self) -> Bool { @vacant.is_empty() and @generations.size == @slot_limit }

pub spec fn Arena.is_in_use(self, slot: Slot) -> Bool {
  slot < @generations.size and @generations[slot] % 2 == 1
}

pub spec fn Arena.value_of(self, handle: Handle<T>) -> T? {
  if @has(handle) { @values[handle.slot] } else { none }
}

// Whether a handle's slot has moved on to a later generation.
pub spec fn Arena.has_expired(self, handle: Handle<T>) -> Bool {
  handle.slot < @generations.size and handle.generation < @generations[handle.slot]
}

// Every other handle has the value that it had before, if any, and no expired one has come back.
pub spec fn Arena.keeps_all_but(self, changed: Handle<T>, before: Arena<T>) -> Bool {
  every other: Handle<T> {
    (other == changed or identical(@value_of(other), before.value_of(other)))
      and (@has_expired(other) or not before.has_expired(other))
  }
}
