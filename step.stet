// A step of a list's history: what its edits did to the chain, and which items came and went.
//
// The two are kept apart so that an item that's inserted and removed in one step needn't be kept.
// Other edits may have been made beside it, but repeating those needs only its slot in the chain.
// That's free whenever they're repeated, even if the arena has since put another value there.
import ./arena { Handle }
import ./chain { Chain }
import ./ring { Slot }

pub type Direction = undo | redo

// A slot was linked right after its anchor, or unlinked from there. A move is one of each.
type Splice { slot: Slot, anchor: Slot, is_link: Bool }

pub type Step<T> {
  splices: List<Splice>,
  pub readonly inserted: Set<Handle<T>>,  // The items that are there after it, but not before.
  pub readonly removed: Set<Handle<T>>,   // The items that are there before it, but not after.
}

pub fn Step.new() -> Step<T> { Step { splices: [], inserted: Set(), removed: Set() } }

// An item's anchor is the slot just before its own.
pub fn Step.record_insert(edit self, handle: Handle<T>, anchor: Slot) {
  @splices.push(Splice { slot: handle.slot(), anchor, is_link: true })
  @inserted.add(handle)
}

pub fn Step.record_move(edit self, handle: Handle<T>, old_anchor: Slot, new_anchor: Slot) {
  @splices.push(Splice { slot: handle.slot(), anchor: old_anchor, is_link: false })
  @splices.push(Splice { slot: handle.slot(), anchor: new_anchor, is_link: true })
}

// Returns whether undoing the step would bring the item back.
pub fn Step.record_removal(edit self, handle: Handle<T>, anchor: Slot) -> Bool {
  @splices.push(Splice { slot: handle.slot(), anchor, is_link: false })
  if @inserted.swap_remove(handle) { return false }
  @removed.add(handle)
  true
}

// The items that leave the list when the step is undone or redone.
pub fn Step.leaving(self, direction: Direction) -> read Set<Handle<T>> {
  match direction {
    :undo => @inserted
    :redo => @removed
  }
}

// The items that come back when the step is undone or redone.
pub fn Step.returning(self, direction: Direction) -> read Set<Handle<T>> {
  match direction {
    :undo => @removed
    :redo => @inserted
  }
}

// Puts a chain in the order that it had before the step, or after it.
pub fn Step.reorder(self, edit chain: Chain, direction: Direction) {
  match direction {
    :undo => for splice in reverse @splices { splice.apply(edit chain, direction) }
    :redo => for splice in @splices { splice.apply(edit chain, direction) }
  }
}

fn Splice.apply(self, edit chain: Chain, direction: Direction) {
  if @is_link == (direction == :redo) {
    chain.link_after(@anchor, @slot)
  } else {
    chain.unlink(@slot)
  }
}
