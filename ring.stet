// A doubly linked ring of slot numbers. It knows nothing of labels, values or handles.

// A ring has at most this many slots, including the head.
pub const max_slots = 1 << 31

pub type Slot = u32 where it < max_slots

// The slot that comes before the first item and after the last one. It's always in the ring, so
// linking and unlinking have no special cases.
pub const head: Slot = 0

// A slot links to the one before it, and to the second one after it. A walk can then follow two
// trails at once, and so waits for memory half as often.
type Links { previous: Slot, second: Slot }

// Where a walk has got to: a slot, and the one after it.
pub type Cursor { pub readonly slot: Slot, pub readonly next: Slot }

pub type Ring {
  links: List<Links>,
  pub readonly order: ProofOnly<List<Slot>>,  // The slots in the ring, beginning with the head.
}
  claim @links.size <= max_slots
  claim @order.size >= 1 and @order[0] == head
  claim every slot in @order { slot < @links.size }
  claim every j in 0..@order.size {
    every i in 0..j { @order[i] != @order[j] }
  }
  // The links lead through the order both ways, and then round to the head.
  claim every i in 1..@order.size { @links[@order[i]].previous == @order[i - 1] }
  claim @links[head].previous == @order[@order.size - 1]
  claim every i in 2..@order.size { @links[@order[i - 2]].second == @order[i] }
  claim @order.size < 2 or @links[@order[@order.size - 2]].second == head
  claim @links[@order[@order.size - 1]].second == (@order.get(1) else head)

pub fn Ring.new() -> Ring {
  claim result.order == [head]

  Ring { links: [Links { previous: head, second: head }], order: proof_only([head]) }
}

// How many slots have ever been in the ring, including the head.
pub fn Ring.slot_count(self) -> Size { @links.size }

// How many slots come before this one, or -1 if it isn't in the ring.
pub spec fn Ring.position(self, slot: Slot) -> Int { @order.find(slot) else -1 }

pub fn Ring.next(self, slot: Slot) -> Slot {
  proved require @order.has(slot)
  claim result == (@order.get(@position(slot) + 1) else head)

  @links[@links[slot].previous].second
}

// Like `next`, but it also starts to load the slot after that, for a caller who's likely to go on.
pub fn Ring.step(self, slot: Slot) -> Slot {
  proved require @order.has(slot)
  claim result == @next(slot)

  @links.prefetch(@links[slot].second)
  @next(slot)
}

pub fn Ring.previous(self, slot: Slot) -> Slot {
  proved require @order.has(slot)
  claim result == @order[(if slot == head { @order.size } else { @position(slot) }) - 1]

  @links[slot].previous
}

// Starts a walk at a slot.
pub fn Ring.cursor_at(self, slot: Slot) -> Cursor {
  proved require @order.has(slot)
  claim result.slot == slot and @is_on(result)

  Cursor { slot, next: @next(slot) }
}

// Takes a walk on to the next slot.
pub fn Ring.advance(self, cursor: Cursor) -> Cursor {
  proved require @is_on(cursor)
  claim result.slot == @next(cursor.slot) and @is_on(result)

  Cursor { slot: cursor.next, next: @links[cursor.slot].second }
}

pub spec fn Ring.is_on(self, cursor: Cursor) -> Bool {
  @order.has(cursor.slot) and cursor.next == (@order.get(@position(cursor.slot) + 1) else head)
}

// Puts a slot that isn't in the ring right after one that is. A slot that has never been in the
// ring has to be the lowest such.
pub inline fn Ring.link_after(edit self, anchor: Slot, slot: Slot) {
  spec at = (old self).position(anchor) + 1

  proved require @order.has(anchor) and not @order.has(slot) and slot <= @slot_count()
  claim @order == (old @order)[..at] + [slot] + (old @order)[at..]
  claim @slot_count() == max((old self).slot_count(), Int(slot) + 1)

  if slot == @links.size { @links.push(Links { previous: head, second: head }) }

  // The order matters when the head is alone, since it's then the anchor and both its neighbours.
  previous = @links[anchor].previous
  next = @links[previous].second
  prove previous == @order[if at == 1 { @order.size - 1 } else { at - 2 }]
  prove next == (@order.get(at) else head)
  @links[previous].second = slot
  @links[slot] = Links { previous: anchor, second: @links[anchor].second }
  @links[anchor].second = next
  @links[next].previous = slot
  prove every other in @order {
    other == anchor or other == previous or @links[other].second == (old @links)[other].second
  }

  @order = proof_only(@order[..at] + [slot] + @order[at..])
  prove every i in 2..at { @links[@order[i - 2]].second == @order[i] }
  prove every i in at + 3..@order.size { @links[@order[i - 2]].second == @order[i] }
}

// Takes a slot other than the head out of the ring.
pub inline fn Ring.unlink(edit self, slot: Slot) {
  spec at = (old self).position(slot)

  proved require @order.has(slot) and slot != head
  claim @order == (old @order).without(at)

  // The order matters when this leaves the head alone, since the slot is then its own second.
  previous = @links[slot].previous
  next = @links[previous].second
  @links[@links[previous].previous].second = next
  @links[previous].second = @links[slot].second
  @links[next].previous = previous
  @order = proof_only(@order.without(at))
}
