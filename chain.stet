// A doubly linked list of slot numbers, in which each slot has a greater label than the one before
// it. It knows nothing of values or handles.
//
// A new slot takes a label between its neighbours'. When there's none left, the slots around it are
// spread out, by the scheme of Bender, Cole, Demaine, Farach-Colton and Zito (2002). A block of
// level k is 4^k labels that start at a multiple of 4^k, and it's crowded if more than 2^k slots
// have their labels in it. The smallest block around the spot that isn't crowded is relabelled
// evenly.
//
// That's cheap on average. Spreading a block of level k + 1 moves at most 2^(k + 1) labels, and
// only happens when one of its quarters is crowded. It leaves every smaller block inside it at most
// half full, so that quarter needs 2^(k - 1) more slots before it's crowded again. Each new slot
// thus pays for 4 labels on each level, and n slots can only crowd the lowest log2(n) levels.

// The level of the one block that holds every label.
const top_level = 31
const label_count = 1 << (2 * top_level)

// A chain has at most this many slots, including the head, so the top block is never crowded.
pub const max_slots = 1 << top_level

// A slot at either end of the chain is labelled at most this far from its neighbour. If it took
// half of the free labels, as other slots do, a chain that's built in order would soon run out.
const end_stride = label_count / max_slots

pub type Slot = u32 where it < max_slots
type Label = Int where 0 <= it < label_count

// The slot that comes before the first item and after the last one. It's always in the chain, with
// the label 0, so linking and unlinking have no special cases.
pub const head: Slot = 0

type Links { previous: Slot, next: Slot }

// The labels have a list of their own, since a comparison reads nothing else.
pub type Chain { links: List<Links>, labels: List<Label> }

// The `width` labels from `low` on, and the `count` slots from `first` on that have them.
type Block { low: Int, width: Int, first: Slot, count: Int }

pub fn Chain.new() -> Chain {
  Chain { links: [Links { previous: head, next: head }], labels: [0] }
}

pub fn Chain.next(self, slot: Slot) -> Slot { @links[slot].next }

pub fn Chain.previous(self, slot: Slot) -> Slot { @links[slot].previous }

pub fn Chain.is_before(self, a: Slot, b: Slot) -> Bool { @labels[a] < @labels[b] }

// Puts a slot that isn't in the chain right after one that is.
pub fn Chain.link_after(edit self, anchor: Slot, slot: Slot) {
  if @gap_after(anchor) < 2 { @spread(@roomy_block_around(anchor)) }
  label = @free_label_after(anchor)
  next = @links[anchor].next

  @links.grow_to(Int(slot) + 1, Links { previous: head, next: head })
  @labels.grow_to(Int(slot) + 1, 0)
  @labels[slot] = label
  @links[slot] = Links { previous: anchor, next }
  @links[anchor].next = slot
  @links[next].previous = slot
}

// Takes a slot other than the head out of the chain.
pub fn Chain.unlink(edit self, slot: Slot) {
  Links { previous, next } = @links[slot]
  @links[previous].next = next
  @links[next].previous = previous
}

// How far it is from a slot's label to the next slot's, or else to the end of the labels.
fn Chain.gap_after(self, slot: Slot) -> Int {
  next = @links[slot].next
  (if next == head { label_count } else { @labels[next] }) - @labels[slot]
}

// Chooses a label inside the gap after a slot, which has to be 2 or more.
fn Chain.free_label_after(self, anchor: Slot) -> Label {
  gap = @gap_after(anchor)
  is_first = anchor == head
  is_last = @links[anchor].next == head
  offset = if is_first and not is_last {
    gap - min(gap / 2, end_stride)
  } else if is_last and not is_first {
    min(gap / 2, end_stride)
  } else {
    gap / 2
  }

  @labels[anchor] + offset
}

// Finds the smallest block above level 0 that holds a slot and isn't crowded. Each level only
// counts the slots that the one below it didn't.
fn Chain.roomy_block_around(self, slot: Slot) -> Block {
  var first = slot, last = slot, count = 1
  for level in 1..=top_level {
    width = 1 << (2 * level)
    low = @labels[slot] & -width

    while first != head and @labels[@links[first].previous] >= low {
      first = @links[first].previous
      count += 1
    }

    while @links[last].next != head and @labels[@links[last].next] < low + width {
      last = @links[last].next
      count += 1
    }

    if count <= 1 << level { return Block { low, width, first, count } }
  }

  panic("the top block has room for every slot")
}

// Labels a block's slots evenly. If it isn't crowded, that leaves a gap of 2 or more after each.
fn Chain.spread(edit self, block: Block) {
  step = block.width / block.count
  var slot = block.first
  for done in 0..block.count {
    @labels[slot] = block.low + done * step
    slot = @links[slot].next
  }
}
