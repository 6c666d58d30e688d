// A step of a list's history: what its edits did to the chain, and which items came and went. It
// holds the values of those that it would bring back.
//
// The splices and the items are kept apart so that an item that's inserted and removed in one step
// needn't be kept. Other edits may have been made beside it, but repeating those needs only its
// slot in the chain. That's free whenever they're repeated, even if the arena has since put another
// value there.
import ./arena { Address, Handle }
import ./chain { Chain }
import ./contents { value_among }
import ./ring { Slot, head }

pub type Direction = undo | redo

pub spec fn Direction.opposite(self) -> Direction {
  if self == :undo { :redo } else { :undo }
}

// The anchor of the item at the front. No item has this address.
pub const front_anchor: Address = 0

// An item was linked right after its anchor, or unlinked from there. A move is one of each.
type Splice<T> {
  address: Address,
  anchor: Address,
  is_link: Bool,
  handle: ProofOnly<Handle<T>>,
  linked: ProofOnly<List<Handle<T>>>,  // The list's items while this one was linked.
}
  claim @address == @handle.address() and is_anchored(@linked, @handle, @anchor)

// The list's items once a splice has been undone or redone.
spec fn Splice.outcome(self, direction: Direction) -> [Handle<T>] {
  if @is_link == (direction == :redo) { @linked } else { lacking(@linked, @handle) }
}

pub type Step<T> {
  splices: List<Splice<T>>,
  pub readonly inserted: Set<Handle<T>>,  // The items that are there after it, but not before.
  pub readonly removed: Set<Handle<T>>,   // The items that are there before it, but not after.
  // The values of `removed` while the step is done, or else of `inserted`, in that set's order.
  pub readonly values: List<T>,
  pub readonly before: ProofOnly<List<Handle<T>>>,
  pub readonly after: ProofOnly<List<Handle<T>>>,
  pub readonly edited: ProofOnly<SpecSet<Handle<T>>>,
}
  claim every handle: Handle<T> {
    @inserted.has(handle) == (@after.has(handle) and not @before.has(handle))
  }
  claim every handle: Handle<T> {
    @removed.has(handle) == (@before.has(handle) and not @after.has(handle))
  }
  claim @after.size == @before.size + @inserted.size - @removed.size
  // The splices lead from the one order to the other.
  claim @stage(0) == @before
  claim every i, splice in @splices { splice.outcome(:redo) == @stage(i + 1) }
  claim every splice in @splices { @edited.has(splice.handle) }
  claim every handle in @inserted { @edited.has(handle) }

// The list's items after this many of the splices.
spec fn Step.stage(self, count: Int) -> [Handle<T>] {
  if 0 <= count < @splices.size { @splices[count].outcome(:undo) } else { @after }
}

// The list's items once the step has been undone or redone.
pub spec fn Step.outcome(self, direction: Direction) -> [Handle<T>] {
  if direction == :undo { @before } else { @after }
}

pub fn Step.new(items: ProofOnly<List<Handle<T>>>) -> Step<T> {
  claim result.before == items and result.after == items
  claim result.inserted.is_empty() and result.removed.is_empty() and result.edited.is_empty()
  claim result.values.is_empty()

  Step {
    splices: [],
    inserted: Set(),
    removed: Set(),
    values: [],
    before: items,
    after: items,
    edited: proof_only(SpecSet<Handle<T>>()),
  }
}

// An item's anchor is the address of the one before it, and `items` are the list's after the edit.
pub fn Step.record_insert(
  edit self,
  handle: Handle<T>,
  anchor: Address,
  items: ProofOnly<List<Handle<T>>>,
) {
  proved require is_anchored(items, handle, anchor) and lacking(items, handle) == @after
  proved require not @before.has(handle)
  claim @after == items and @extends(old self, handle) and identical(@removed, old @removed)

  proof lacks_only(items, handle, anchor)
  @splices.push(Splice.new(handle, anchor, is_link: true, linked: items))
  @inserted.add(handle)
  @after = items
  @edited = proof_only(@edited.with_key(handle))
}

pub fn Step.record_move(
  edit self,
  handle: Handle<T>,
  old_anchor: Address,
  new_anchor: Address,
  items: ProofOnly<List<Handle<T>>>,
) {
  proved require is_anchored(@after, handle, old_anchor) and is_anchored(items, handle, new_anchor)
  proved require lacking(items, handle) == lacking(@after, handle)
  claim @after == items and @extends(old self, handle)
  claim identical(@inserted, old @inserted) and identical(@removed, old @removed)

  proof lacks_only(@after, handle, old_anchor)
  proof lacks_only(items, handle, new_anchor)
  @splices.push(Splice.new(handle, old_anchor, is_link: false, linked: @after))
  @splices.push(Splice.new(handle, new_anchor, is_link: true, linked: items))
  @after = items
  @edited = proof_only(@edited.with_key(handle))
}

// Returns whether undoing the step would bring the item back. If so, it keeps a copy of the value.
pub fn Step.record_removal<T: Copy>(
  edit self,
  handle: Handle<T>,
  anchor: Address,
  value: T,
) -> Bool {
  from value

  proved require is_anchored(@after, handle, anchor) and @values.size == @removed.size
  claim @after == lacking(old @after, handle) and @extends(old self, handle)
  claim result == @before.has(handle) and not @after.has(handle)
  claim if result {
    @values.size == @removed.size and every other: Handle<T> {
      identical(
        value_among(@values, @removed, other),
        if other == handle { some(value) } else { value_among(old @values, old @removed, other) },
      )
    }
  } else {
    identical(@removed, old @removed) and identical(@values, old @values)
  }

  proof lacks_only(@after, handle, anchor)
  @splices.push(Splice.new(handle, anchor, is_link: false, linked: @after))
  @after = proof_only(lacking(@after, handle))
  @edited = proof_only(@edited.with_key(handle))
  if @inserted.swap_remove(handle) { return false }
  @removed.add(handle)
  @values.push(value)
  true
}

// Takes the values of the items that are leaving, and returns those of the ones that come back.
pub fn Step.exchange_values(edit self, take leaving: List<T>) -> List<T> {
  replace(edit @values, leaving)
}

// The items that leave the list when the step is undone or redone.
pub fn Step.leaving(self, direction: Direction) -> read Set<Handle<T>> {
  match direction {
    :undo => @inserted
    :redo => @removed
  }
}

// The items that come back when the step is undone or redone.
pub fn Step.returning(self, direction: Direction) -> read Set<Handle<T>> {
  // The history's claims call this as its code does, so it's tied to the two orders here.
  claim every handle: Handle<T> {
    result.has(handle)
      == (@outcome(direction).has(handle) and not @outcome(direction.opposite()).has(handle))
  }

  match direction {
    :undo => @removed
    :redo => @inserted
  }
}

// Puts a chain in the order that it had before the step, or after it.
pub fn Step.reorder(self, edit chain: Chain, origin: Address, direction: Direction) {
  proved require is_order_of(chain.ring.order, origin, @outcome(direction.opposite()))
  proved require every handle: Handle<T> {
    if @edited.has(handle) { origin < handle.address() < origin + chain.ring.slot_count() }
  }

  claim is_order_of(chain.ring.order, origin, @outcome(direction))
  claim chain.ring.slot_count() == (old chain).ring.slot_count()

  match direction {
    :undo => for i in reverse 0..@splices.size {
      invariant is_order_of(chain.ring.order, origin, @stage(i))
      invariant chain.ring.slot_count() == (old chain).ring.slot_count()

      @splices[i].apply(edit chain, origin, :undo)
    }
    :redo => for i in 0..@splices.size {
      invariant is_order_of(chain.ring.order, origin, @stage(i))
      invariant chain.ring.slot_count() == (old chain).ring.slot_count()

      @splices[i].apply(edit chain, origin, :redo)
    }
  }
}

fn Splice.new(
  handle: Handle<T>,
  anchor: Address,
  is_link: Bool,
  linked: ProofOnly<List<Handle<T>>>,
) -> Splice<T> {
  proved require is_anchored(linked, handle, anchor)

  Splice { address: handle.address(), anchor, is_link, handle: proof_only(handle), linked }
}

fn Splice.apply(self, edit chain: Chain, origin: Address, direction: Direction) {
  proved require is_order_of(chain.ring.order, origin, @outcome(direction.opposite()))
  proved require origin < @address < origin + chain.ring.slot_count()
  claim is_order_of(chain.ring.order, origin, @outcome(direction))
  claim chain.ring.slot_count() == (old chain).ring.slot_count()

  spec at = @linked.find(@handle) else 0
  slot = @address - origin
  if @is_link == (direction == :redo) {
    anchor = if @anchor == front_anchor { head } else { @anchor - origin }
    prove chain.ring.order[at] == anchor
    prove chain.ring.position(anchor) == at
    prove every i in 1..chain.ring.order.size {
      origin + chain.ring.order[i] == @linked[if i <= at { i - 1 } else { i }].address()
    }

    chain.link_after(anchor, slot)
  } else {
    prove chain.ring.order[at + 1] == slot
    prove chain.ring.position(slot) == at + 1
    chain.unlink(slot)
  }
}

// The claims above are written in terms of these definitions, which are never compiled.

// Whether a chain's slots are the head and then those of the items.
pub spec fn is_order_of<T>(slots: [Slot], origin: Address, items: [Handle<T>]) -> Bool {
  slots.size == items.size + 1
    and every i, item in items { item.address() == origin + slots[i + 1] }
}

// Whether an item comes right after the anchor, and no other has its address.
pub spec fn is_anchored<T>(items: [Handle<T>], handle: Handle<T>, anchor: Address) -> Bool {
  at = items.find(handle) else return false
  anchor == (if at == 0 { front_anchor } else { items[at - 1].address() })
    and every i, item in items { i == at or item.address() != handle.address() }
}

pub spec fn lacking<T>(items: [Handle<T>], handle: Handle<T>) -> [Handle<T>] {
  if items.find(handle) is some(at) { items.without(at) } else { items }
}

// Whether a step is an earlier one with one more edit, to this item.
pub spec fn Step.extends(self, earlier: Step<T>, handle: Handle<T>) -> Bool {
  @before == earlier.before and every other: Handle<T> {
    @edited.has(other) == (other == handle or earlier.edited.has(other))
      and (other == handle or @inserted.has(other) == earlier.inserted.has(other))
      and (other == handle or @removed.has(other) == earlier.removed.has(other))
  }
}

proof fn lacks_only<T>(items: [Handle<T>], handle: Handle<T>, anchor: Address) {
  require is_anchored(items, handle, anchor)
  claim items.has(handle) and lacking(items, handle).size == items.size - 1
  claim every other: Handle<T> {
    lacking(items, handle).has(other) == (other != handle and items.has(other))
  }
}
