// What an OrderList offers to the history that an UndoList keeps. A plain list uses none of it.
part of orderlist

import ./arena { Address }
import ./contents { value_among }
import ./step { Direction, Step, front_anchor, is_anchored }

// The address of the item just before this one, or `front_anchor` if there's none.
internal fn OrderList.anchor_of(self, handle: Handle<T>) -> Address fails StaleHandle {
  claim succeeds == @has(handle)
  claim if succeeds { is_anchored(@items, handle, result) }

  slot = @chain.ring.previous(@slot_of(handle))
  if slot == head { front_anchor } else { @arena.origin() + slot }
}

// Undoes a step that led to the list's present order, or redoes one that began with it. The
// step gives up the values of the items that come back, and gets those of the ones that leave.
internal fn OrderList.replay(edit self, edit step: Step<T>, direction: Direction) {
  proved require @items == step.outcome(direction.opposite())
  proved require every handle in step.returning(direction) { @is_hidden(handle) }
  proved require step.values.size == step.returning(direction).size
  proved require every handle: Handle<T> {
    if step.edited.has(handle) { @has_slot_for(handle) }
  }

  claim @items == step.outcome(direction) and @adds_and_releases_none(old self)
  claim step.values.size == step.leaving(direction).size
  claim every handle: Handle<T> {
    if step.leaving(direction).has(handle) {
      identical(
        value_among(step.values, step.leaving(direction), handle),
        (old self).value_of(handle),
      )
    } else if step.returning(direction).has(handle) {
      identical(@value_of(handle), value_among(old step.values, step.returning(direction), handle))
    } else {
      identical(@value_of(handle), (old self).value_of(handle))
    }
  }

  claim terminates
  claim never panics

  prove every handle: Handle<T> { @arena.has(handle) == @items.has(handle) }
  prove every handle: Handle<T> {
    step.leaving(direction).has(handle)
      == (@items.has(handle) and not step.outcome(direction).has(handle))
  }

  prove every handle: Handle<T> {
    step.returning(direction).has(handle)
      == (step.outcome(direction).has(handle) and not @items.has(handle))
  }

  step.reorder(edit @chain, @arena.origin(), direction)
  leaving_values = contents.take_out_all(edit @arena, edit @contents, step.leaving(direction))
  returning_values = step.exchange_values(leaving_values)
  contents.put_back_all(edit @arena, edit @contents, step.returning(direction), returning_values)
  @items = proof_only(step.outcome(direction))
  prove every handle: Handle<T> { @arena.has(handle) == @items.has(handle) }
  proof pigeonhole_in_range(@chain.ring.order, slot => Int(slot), 0, max_slots)
  @size += step.returning(direction).size - step.leaving(direction).size
}

// The history's claims are written in terms of these definitions, which are never compiled.

pub spec fn OrderList.has_slot_for(self, handle: Handle<T>) -> Bool { @arena.has_slot_for(handle) }

// An item is just as it was before, unless it was hidden and its handle has now expired.
pub spec fn OrderList.keeps_or_releases(self, handle: Handle<T>, before: OrderList<T>) -> Bool {
  if @has_expired(handle) {
    before.has_expired(handle) or before.is_hidden(handle)
  } else {
    not before.has_expired(handle)
      and @arena.has(handle) == before.arena.has(handle)
      and @is_hidden(handle) == before.is_hidden(handle)
      and identical(@value_of(handle), before.value_of(handle))
  }
}

// Nothing has changed, except that hidden items may have been released.
pub spec fn OrderList.has_only_released(self, before: OrderList<T>) -> Bool {
  @items == before.items
    and @room() >= before.room()
    and @arena.origin() == before.arena.origin()
    and @arena.slot_count == before.arena.slot_count
    and every handle: Handle<T> { @keeps_or_releases(handle, before) }
}
