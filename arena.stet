// Gives items numbered slots, and tells a handle to an item from one to an item that's gone. It
// knows nothing of their values or their order.
//
// Once a handle has been issued, it's in one of three states, which the claims call by these words
// throughout the package. The arena *has* its item. Or the item is *hidden*, so that its handle is
// refused but it keeps its slot and can be *restored*. Or the handle has *expired*, which is for
// good, and happens when a hidden item is *released* or the arena is cleared.
import ./ring { Slot, head, max_slots }

// Each slot has a generation, which goes up when an item is taken out and when the next is put in.
// So it's even while the slot is in use, and never comes back to that of an old handle. A slot that
// reaches this one, less the floor, has held up to 2^31 - 1 items, and isn't used again.
//
// An item can also be hidden, which raises the generation but doesn't make its slot vacant. No
// other can take that slot meanwhile, so it's safe to lower the generation again to restore it.
const retired: u32 = 0xffff_fffd

// A handle's address is its slot plus the arena's origin, and its stamp is its generation plus the
// arena's floor. So raising either gives the same slots other handles.
pub type Address = u32

const address_count = 1 << 32

// The floor stays below this, so that each slot lasts for at least 2^30 items.
const floor_limit = 1 << 31

// A handle's address is the low half of its bits, and its stamp is the high half.
const per_generation: u64 = 1 << 32

// Names one item of a list. It takes eight bytes, and can be copied, compared with == and used as a
// Map's key. Use it only with the list that it came from.
pub type Handle<T> { bits: u64 } where 0 < bits % per_generation and bits / per_generation % 2 == 0

Handle is Equal

internal fn Handle.address(self) -> Address { u32(@bits % per_generation) }

spec fn Handle.stamp(self) -> u32 { u32(@bits / per_generation) }

// The item that a handle named is out of the list.
pub data StaleHandle {}

StaleHandle is Shown {
  fn text(self) -> Text { "the handle's item is no longer in the list" }
}

// The list has no room for another item.
pub data Full {}

Full is Shown {
  fn text(self) -> Text { "the list is full" }
}

// Until an item is removed or hidden the generations would all be 0, so their list is empty and
// checking a handle has nothing to load.
pub type Arena<T> {
  slot_limit: Int where 1 <= it <= max_slots,
  // How many slots have been made, including the head's.
  pub readonly slot_count: Int where 1 <= it <= max_slots,
  base: u64 = 0,  // The origin is its low half, and the floor its high half.
  // The highest address that had been given out when the arena was last cleared.
  last_address: Address = 0,
  generations: List<u32>,
  vacant: List<Slot>,
  hidden: ProofOnly<SpecSet<Slot>> = proof_only(SpecSet<Slot>()),
} where generations.size <= slot_count
  claim 1 <= @slot_count <= @slot_limit <= address_count - @origin()
  claim @floor() % 2 == 0 and @floor() < floor_limit
  claim @origin() <= @last_address < @origin() + @slot_limit
  claim @generations.is_empty() or (@generations.size == @slot_count and @generations[head] == 1)
  claim every generation in @generations { @floor() + generation <= retired }
  claim every slot: Slot {
    if @hidden.has(slot) {
      head < slot < @generations.size and @generations[slot] % 2 == 1
    }
  }
  // The vacant list has only slots that can take an item, and has none of them twice.
  claim every slot in @vacant {
    head < slot < @generations.size
      and @generations[slot] % 2 == 1
      and @floor() + @generations[slot] < retired
  }
  claim every slot in @vacant { not @hidden.has(slot) }
  claim every j in 0..@vacant.size {
    every i in 0..j { @vacant[i] != @vacant[j] }
  }

// The ring's head counts toward the limit. Its slot never holds an item.
pub fn Arena.new(slot_limit: Int) -> Arena<T> {
  require 1 <= slot_limit <= max_slots
  claim every handle: Handle<T> { not result.has(handle) }
  claim result.room() == slot_limit - 1

  Arena { slot_limit, slot_count: 1, generations: [], vacant: [] }
}

pub fn Arena.has(self, handle: Handle<T>) -> Bool {
  claim if result { @is_in_use(@slot(handle)) and @has_slot_for(handle) }
  claim if result {
    handle.bits == @base + (@generations.get(@slot(handle)) else 0) * per_generation + @slot(handle)
  }

  slot = @slot(handle)
  if slot < @generations.size {
    @generations[slot] == @generation(handle)
  } else {
    // One test covers the slot, that it isn't the head, and that the generation is 0.
    handle.bits -% @base -% 1 < u64(@slot_count - 1)
  }
}

pub fn Arena.origin(self) -> Address { u32(@base % per_generation) }

fn Arena.floor(self) -> u32 { u32(@base / per_generation) }

// A handle from below the origin or the floor wraps around, to beyond every slot or generation.
pub fn Arena.slot(self, handle: Handle<T>) -> u32 { u32((handle.bits -% @base) % per_generation) }

fn Arena.generation(self, handle: Handle<T>) -> u32 { u32((handle.bits -% @base) / per_generation) }

pub fn Arena.slot_of(self, handle: Handle<T>) -> Slot fails StaleHandle {
  if not @has(handle) { fail StaleHandle {} }
  @slot(handle)
}

// Returns the handle of the item in a slot, or none for the ring's head.
pub fn Arena.handle_at(self, slot: Slot) -> Handle<T>? {
  proved require slot == head or @is_in_use(slot)

  if slot == head { none } else { @handle_of(slot, @generations.get(slot) else 0) }
}

pub fn Arena.add(edit self) -> Handle<T> fails Full {
  claim fails == (old self).is_full()
  claim if fails { identical(self, old self) }
  claim if succeeds {
    @slot(result) != head
      and not (old self).is_taken(@slot(result))
      and not (old self).has_expired(result)
  }

  claim if succeeds { @has(result) }
  claim if succeeds { @keeps_state_of_all_but(result, old self) }
  claim if succeeds { @room() == (old self).room() - 1 }

  // A new slot is made only if there's no vacant one.
  claim @slot_count == (old self).slot_count + Int(succeeds and (old @vacant).is_empty())

  slot = @vacant.pop() else return @add_in_new_slot()
  @generations[slot] += 1
  @handle_of(slot, @generations[slot])
}

// Has an item's handle refused, but keeps its slot until it's restored or released.
pub inline fn Arena.hide(edit self, handle: Handle<T>) {
  proved require @has(handle)
  claim @is_hidden(handle)
    and @keeps_state_of_all_but(handle, old self)
    and @adds_and_releases_none(old self)

  slot = @slot(handle)
  if @generations.is_empty() {
    @generations.grow_to(@slot_count, 0)
    @generations[head] = 1  // It's odd, so that no handle names the head.
  }

  @generations[slot] += 1
  @hidden = proof_only(@hidden.with_key(slot))
}

// Brings a hidden item back under the same handle.
pub fn Arena.restore(edit self, handle: Handle<T>) {
  proved require @is_hidden(handle)
  claim @has(handle)
    and @keeps_state_of_all_but(handle, old self)
    and @adds_and_releases_none(old self)

  slot = @slot(handle)
  @generations[slot] -= 1
  @hidden = proof_only(@hidden.without(slot))
}

// Takes a hidden item out for good, and frees its slot.
pub inline fn Arena.release(edit self, handle: Handle<T>) {
  proved require @is_hidden(handle)
  claim @has_expired(handle) and @keeps_state_of_all_but(handle, old self)
  claim @room() == (old self).room() + Int(not handle.is_last_in_slot())
  claim @slot_count == (old self).slot_count
  claim every slot: Slot {
    @is_taken(slot) == ((old self).is_taken(slot) and slot != @slot(handle))
  }

  slot = @slot(handle)
  if @generations[slot] != retired - @floor() { @vacant.push(slot) }
  @hidden = proof_only(@hidden.without(slot))
}

// Takes every item out for good, hidden or not, and gives back the slots' memory.
//
// The floor rises above every generation so far, which leaves every old handle behind. One busy
// slot can use up the generations that way, so then the origin moves past every address so far
// instead, and the floor starts again. There are twice as many addresses as slots, so that costs no
// room until half of them have gone.
pub fn Arena.clear(edit self) {
  claim @slot_count == 1 and @generations.is_empty() and @vacant.is_empty()
  claim every handle: Handle<T> { not @has_or_hides(handle) }
  claim every handle: Handle<T> {
    if (old self).has_or_hides(handle) or (old self).has_expired(handle) { @has_expired(handle) }
  }

  // It has all of its room again, until the upper half of the addresses is in use.
  claim if @last_address <= max_slots { @room() == old @slot_limit - 1 }

  last_address = max(@last_address, @origin() + Slot(@slot_count - 1))
  floor = u64(@floor()) + u64(@generations.max() else 0) / 2 * 2 + 2
  base = if floor < floor_limit { floor * per_generation + @origin() } else { u64(last_address) }
  slot_limit = min(@slot_limit, address_count - Int(base % per_generation))
  self = Arena { slot_limit, slot_count: 1, base, last_address, generations: [], vacant: [] }
}

fn Arena.add_in_new_slot(edit self) -> Handle<T> fails Full {
  if @slot_count >= @slot_limit { fail Full {} }
  slot = Slot(@slot_count)
  @slot_count += 1
  if not @generations.is_empty() { @generations.push(0) }
  @handle_of(slot, 0)
}

fn Arena.handle_of(self, slot: Slot, generation: u32) -> Handle<T> {
  Handle { bits: @base + u64(generation) * per_generation + slot }
}

// How many more items can be added.
pub spec fn Arena.room(self) -> Int { @vacant.size + @slot_limit - @slot_count }

pub spec fn Arena.is_full(self) -> Bool { @room() == 0 }

// Whether a handle is the last of the 2^31 - 1 that its address has.
internal spec fn Handle.is_last_in_slot(self) -> Bool { @stamp() / 2 + 1 == (1 << 31) - 1 }

pub spec fn Arena.is_in_use(self, slot: Slot) -> Bool {
  head < slot < @slot_count and (@generations.get(slot) else 0) % 2 == 0
}

// Whether a handle's address is that of one of the slots that there are now.
pub spec fn Arena.has_slot_for(self, handle: Handle<T>) -> Bool {
  @origin() < handle.address() < @origin() + @slot_count
}

pub spec fn Arena.is_taken(self, slot: Slot) -> Bool { @is_in_use(slot) or @hidden.has(slot) }

pub spec fn Arena.is_hidden(self, handle: Handle<T>) -> Bool {
  @slot(handle) < @generations.size
    and @generations[@slot(handle)] == @generation(handle) + 1
    and @hidden.has(@slot(handle))
}

pub spec fn Arena.has_or_hides(self, handle: Handle<T>) -> Bool {
  @has(handle) or @is_hidden(handle)
}

// Whether a handle was left behind by clearing, or its slot has moved on to a later generation.
// Either is for good.
pub spec fn Arena.has_expired(self, handle: Handle<T>) -> Bool {
  handle.address() <= @origin()
    or (handle.address() <= @last_address and handle.stamp() < @floor())
    or (@slot(handle) < @generations.size
      and @generation(handle) < @generations[@slot(handle)]
      and not @is_hidden(handle))
}

// Every other handle is in the same state as before, and no expired one has come back.
pub spec fn Arena.keeps_state_of_all_but(self, changed: Handle<T>, before: Arena<T>) -> Bool {
  every other: Handle<T> {
    (other == changed
        or (@has(other) == before.has(other)
          and @is_hidden(other) == before.is_hidden(other)
          and @has_expired(other) == before.has_expired(other)))
      and (@has_expired(other) or not before.has_expired(other))
  }
}

// No item has been added or released, though some may have been hidden or restored.
pub spec fn Arena.adds_and_releases_none(self, before: Arena<T>) -> Bool {
  @slot_count == before.slot_count
    and @base == before.base
    and @room() == before.room()
    and (every slot: Slot { @is_taken(slot) == before.is_taken(slot) })
    and every handle: Handle<T> {
      @has_or_hides(handle) == before.has_or_hides(handle)
        and @has_expired(handle) == before.has_expired(handle)
    }
}
