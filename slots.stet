// The helpers that OrderList's calls use to find an item's slot, and to empty and free it.
part of orderlist

import ./ring { Slot }

internal fn OrderList.slot_of(self, handle: Handle<T>) -> Slot fails StaleHandle {
  claim succeeds == @has(handle)
  claim if succeeds {
    result == @arena.slot(handle) and @chain.ring.position(result) == @position(handle) + 1
  }

  @arena.slot_of(handle)
}

// The slot that an item follows once it's put in this place.
fn OrderList.slot_before(self, place: Place<T>) -> Slot fails StaleHandle {
  claim succeeds == @has_place(place)
  claim if succeeds {
    0 <= @index_of(place) <= @size and @chain.ring.position(result) == @index_of(place)
  }

  match place {
    :front => head
    :back => @chain.ring.previous(head)
    :before(other) => @chain.ring.previous(@slot_of(other))
    :after(other) => @slot_of(other)
  }
}

// Takes an item out of the list and returns its value. The item is then hidden, which means that it
// keeps its room until it's released or a step brings it back.
internal inline fn OrderList.detach(edit self, handle: Handle<T>) -> T {
  spec at = (old self).position(handle)

  proved require @has(handle)
  claim @items == (old @items).without(at) and identical(some(result), (old self).value_of(handle))
  claim @is_hidden(handle)
    and @keeps_all_but(handle, old self)
    and @adds_and_releases_none(old self)

  @chain.unlink(@arena.slot(handle))
  spec others = @items.without(at)
  prove every i, item in others {
    @arena.has(item) and @arena.slot(item) == @chain.ring.order[i + 1]
  }

  prove every item in others { item != handle }
  value = contents.take_out(edit @arena, edit @contents, handle)
  prove every item in others { @arena.has(item) }
  @size -= 1
  @items = proof_only(others)
  value
}

// Gives up a hidden item for good, and frees its room.
internal inline fn OrderList.release(edit self, handle: Handle<T>) {
  proved require @is_hidden(handle)
  claim @items == old @items and @has_expired(handle) and @keeps_all_but(handle, old self)
  claim @room() == (old self).room() + Int(not handle.is_last_in_slot())

  @arena.release(handle)
}

// The claims above are written in terms of these definitions, which are never compiled.

// Whether an item is out of the list but has kept its room. Only an UndoList can bring it back.
pub spec fn OrderList.is_hidden(self, handle: Handle<T>) -> Bool { @arena.is_hidden(handle) }

// No item has been added or released, though some may have left or come back.
pub spec fn OrderList.adds_and_releases_none(self, before: OrderList<T>) -> Bool {
  @arena.adds_and_releases_none(before.arena)
}
