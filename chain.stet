// A doubly linked list of slot numbers, in which each slot has a greater label than the one before
// it. It knows nothing of values or handles.
//
// A new slot takes a label between its neighbours'. When there's none left, the slots around it are
// spread out, by the scheme of Bender, Cole, Demaine, Farach-Colton and Zito (2002). A block of
// level k is 4^k labels that start at a multiple of 4^k, and it's crowded if more than 2^k slots
// have their labels in it. The smallest block around the spot that isn't crowded is relabelled
// evenly.
//
// That's cheap on average. Spreading a block of level k + 1 moves at most 2^(k + 1) labels, and
// only happens when one of its quarters is crowded. It leaves every smaller block inside it at most
// half full, so that quarter needs 2^(k - 1) more slots before it's crowded again. Each new slot
// thus pays for 4 labels on each level, and n slots can only crowd the lowest log2(n) levels.

// The level of the one block that holds every label.
const top_level = 31
const label_count = 1 << (2 * top_level)

// A chain has at most this many slots, including the head, so the top block is never crowded.
pub const max_slots = 1 << top_level

// A slot at either end of the chain is labelled at most this far from its neighbour. If it took
// half of the free labels, as other slots do, a chain that's built in order would soon run out.
const end_stride = label_count / max_slots

pub type Slot = u32 where it < max_slots
type Label = Int where 0 <= it < label_count

// The slot that comes before the first item and after the last one. It's always in the chain, with
// the label 0, so linking and unlinking have no special cases.
pub const head: Slot = 0

type Links { previous: Slot, next: Slot }

// The labels have a list of their own, since a comparison reads nothing else.
pub type Chain {
  links: List<Links>,
  labels: List<Label>,
  pub readonly order: ProofOnly<List<Slot>>,  // The slots in the chain, beginning with the head.
}
  claim @links.size == @labels.size
  claim @order.size >= 1 and @order[0] == head
  claim every slot in @order { slot < @links.size }
  // The links lead through the order both ways, and then back to the head.
  claim every i in 1..@order.size {
    @links[@order[i - 1]].next == @order[i] and @links[@order[i]].previous == @order[i - 1]
  }
  claim @links[head].previous == @order[@order.size - 1]
  claim @links[@order[@order.size - 1]].next == head
  // The labels rise along it.
  claim @labels[head] == 0
  claim every j in 0..@order.size {
    every i in 0..j { @labels[@order[i]] < @labels[@order[j]] }
  }

// The `width` labels from `low` on, and the `count` slots from `first` on that have them.
type Block { low: Int, width: Int, first: Slot, count: Int }

pub fn Chain.new() -> Chain {
  claim result.order == [head]

  Chain { links: [Links { previous: head, next: head }], labels: [0], order: proof_only([head]) }
}

// How many slots come before this one, or -1 if it isn't in the chain.
pub spec fn Chain.position(self, slot: Slot) -> Int { @order.find(slot) else -1 }

pub fn Chain.next(self, slot: Slot) -> Slot {
  proved require @order.has(slot)
  claim result == (@order.get(@position(slot) + 1) else head)

  @links[slot].next
}

pub fn Chain.previous(self, slot: Slot) -> Slot {
  proved require @order.has(slot)
  claim result == @order[(if slot == head { @order.size } else { @position(slot) }) - 1]

  @links[slot].previous
}

pub fn Chain.is_before(self, a: Slot, b: Slot) -> Bool {
  proved require @order.has(a) and @order.has(b)
  claim result == (@position(a) < @position(b))

  @labels[a] < @labels[b]
}

// Puts a slot that isn't in the chain right after one that is.
pub fn Chain.link_after(edit self, anchor: Slot, slot: Slot) {
  spec at = (old self).position(anchor) + 1

  proved require @order.has(anchor) and not @order.has(slot)
  claim @order == (old @order)[..at] + [slot] + (old @order)[at..]

  if @gap_after(anchor) < 2 { @spread(@roomy_block_around(anchor)) }
  label = @free_label_after(anchor)
  next = @links[anchor].next

  @links.grow_to(Int(slot) + 1, Links { previous: head, next: head })
  @labels.grow_to(Int(slot) + 1, 0)
  @labels[slot] = label
  @links[slot] = Links { previous: anchor, next }
  @links[anchor].next = slot
  @links[next].previous = slot
  @order = proof_only(@order[..at] + [slot] + @order[at..])
}

// Takes a slot other than the head out of the chain.
pub fn Chain.unlink(edit self, slot: Slot) {
  spec at = (old self).position(slot)

  proved require @order.has(slot) and slot != head
  claim @order == (old @order).without(at)

  Links { previous, next } = @links[slot]
  @links[previous].next = next
  @links[next].previous = previous
  @order = proof_only(@order.without(at))
}

// How far it is from a slot's label to the next slot's, or else to the end of the labels.
fn Chain.gap_after(self, slot: Slot) -> Int {
  proved require @order.has(slot)

  next = @links[slot].next
  (if next == head { label_count } else { @labels[next] }) - @labels[slot]
}

// Chooses a label inside the gap after a slot, which has to be 2 or more.
fn Chain.free_label_after(self, anchor: Slot) -> Label {
  proved require @order.has(anchor) and @gap_after(anchor) >= 2
  claim @labels[anchor] < result < @labels[anchor] + @gap_after(anchor)

  gap = @gap_after(anchor)
  is_first = anchor == head
  is_last = @links[anchor].next == head
  offset = if is_first and not is_last {
    gap - min(gap / 2, end_stride)
  } else if is_last and not is_first {
    min(gap / 2, end_stride)
  } else {
    gap / 2
  }

  @labels[anchor] + offset
}

// The lowest label of the block of this level that holds a label.
fn block_start(label: Label, level: Int) -> Label {
  require 0 <= level <= top_level
  claim result <= label < result + (1 << (2 * level)) <= label_count

  label >> (2 * level) << (2 * level)
}

// The block's slots are exactly those whose labels are in it, and each can have two labels.
spec fn Chain.can_spread(self, block: Block) -> Bool {
  start = @position(block.first)
  end = start + block.count
  0 <= start < end <= @order.size
    and 0 <= block.low
    and block.low + block.width <= label_count
    and 2 * block.count <= block.width
    and block.low <= @labels[block.first]
    and (start == 0 or @labels[@order[start - 1]] < block.low)
    and (end == @order.size or @labels[@order[end]] >= block.low + block.width)
}

// Finds the smallest block above level 0 that holds a slot and isn't crowded. Each level only
// counts the slots that the one below it didn't.
fn Chain.roomy_block_around(self, slot: Slot) -> Block {
  proved require @order.has(slot)
  claim @can_spread(result)
  claim @position(result.first) <= @position(slot) < @position(result.first) + result.count

  var first = slot, last = slot, count = 1
  spec var start = @position(slot)
  spec total = @order.size
  proof pigeonhole_in_range(@order, linked => Int(linked), 0, max_slots)
  for level in 1..=top_level {
    invariant 0 <= start <= @position(slot) < start + count <= @order.size
    invariant first == @order[start] and last == @order[start + count - 1]
    invariant @labels[first] >= block_start(@labels[slot], level - 1)

    width = 1 << (2 * level)
    low = block_start(@labels[slot], level)

    while first != head and @labels[@links[first].previous] >= low {
      invariant 0 <= start <= @position(slot) < start + count <= @order.size
      invariant first == @order[start] and last == @order[start + count - 1]
      invariant @labels[first] >= low
      decreases start

      first = @links[first].previous
      count += 1
      spec start -= 1
    }

    while @links[last].next != head and @labels[@links[last].next] < low + width {
      invariant @position(slot) < start + count <= @order.size
      invariant last == @order[start + count - 1]
      decreases total - count

      last = @links[last].next
      count += 1
    }

    prove @position(first) == start
    if count <= 1 << level { return Block { low, width, first, count } }
  }

  panic("the top block has room for every slot")
}

// Labels a block's slots evenly. If it isn't crowded, that leaves a gap of 2 or more after each.
fn Chain.spread(edit self, block: Block) {
  spec start = (old self).position(block.first)

  proved require @can_spread(block)
  claim @order == old @order and @links == old @links
  claim every i in start..start + block.count { @gap_after(@order[i]) >= 2 }

  step = block.width / block.count
  prove step >= 2 and step * block.count <= block.width
  var slot = block.first, label = block.low
  for done in 0..block.count {
    invariant label == block.low + done * step
    invariant done == block.count or slot == @order[start + done]
    invariant every i in 0..@order.size {
      if i < start or i >= start + done { @labels[@order[i]] == (old @labels)[@order[i]] }
    }

    invariant every i in start..start + done { block.low <= @labels[@order[i]] <= label - 2 }
    invariant every j in start..start + done {
      every i in start..j { @labels[@order[i]] + 2 <= @labels[@order[j]] }
    }

    invariant done == 0 or @labels[block.first] == block.low

    @labels[slot] = label
    label += step
    slot = @links[slot].next
  }
}
