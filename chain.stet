// A doubly linked list of slot numbers. It knows nothing of values or handles.

// A chain has at most this many slots, including the head.
pub const max_slots = 1 << 31

pub type Slot = u32 where it < max_slots

// The slot that comes before the first item and after the last one. It's always in the chain, so
// linking and unlinking have no special cases.
pub const head: Slot = 0

type Links { previous: Slot, next: Slot }

pub type Chain { links: List<Links> }

pub fn Chain.new() -> Chain { Chain { links: [Links { previous: head, next: head }] } }

pub fn Chain.next(self, slot: Slot) -> Slot { @links[slot].next }

pub fn Chain.previous(self, slot: Slot) -> Slot { @links[slot].previous }

// Puts a slot that isn't in the chain right after one that is.
pub fn Chain.link_after(edit self, anchor: Slot, slot: Slot) {
  @links.grow_to(Int(slot) + 1, Links { previous: head, next: head })

  next = @links[anchor].next
  @links[slot] = Links { previous: anchor, next }
  @links[anchor].next = slot
  @links[next].previous = slot
}

// Takes a slot other than the head out of the chain.
pub fn Chain.unlink(edit self, slot: Slot) {
  Links { previous, next } = @links[slot]
  @links[previous].next = next
  @links[next].previous = previous
}
