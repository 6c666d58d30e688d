// A doubly linked list of slot numbers, in which each slot has a greater label than the one before
// it. It knows nothing of values or handles.
//
// A new slot takes a label between its neighbours'. When there's none left, the slots around it are
// spread out, by the scheme of Bender, Cole, Demaine, Farach-Colton and Zito (2002). A block of
// level k is 8^k labels that start at a multiple of 8^k, and with n slots it's crowded if more than
// about n^(k/16) have their labels in it. The smallest block around the spot that isn't crowded is
// relabelled evenly. If they all are, or an end of the chain has run out of labels, the whole chain
// is spread over the middle three quarters of the labels.
//
// That's cheap on average. Say that a block may hold c times as many slots as each of its eighths,
// where c is 2 or 4. It's only spread when one of those is crowded, and that leaves each at most
// c/8 full, so each new slot pays for c / (1 - c/8) labels on that level. That's at most 4 log2(c),
// which adds up to 4 log2(n) over all the levels. Spreading the whole chain costs each new slot a
// few labels more, since it leaves every block at most two thirds full, and room at both ends.

// The level of the one block that holds every label.
const top_level = 16
const label_count = 1 << (3 * top_level)

// A chain has at most this many slots, including the head, which keeps c from going over 4.
pub const max_slots = 1 << 31

// When the whole chain is spread, this many labels are left free at each end.
const end_margin = label_count / 8

// Slots often come in runs, each beside the last. Halving the gap each time would soon use it up,
// so a slot that continues a run takes only 1/128 of it.
const run_share = 128

// A label is kept in two parts, and this is what 1 in the high part is worth.
const per_high = 1 << 32

pub type Slot = u32 where it < max_slots
type Label = Int where 0 <= it < label_count

// The slot that comes before the first item and after the last one. It's always in the chain, with
// the label 0, so linking and unlinking have no special cases.
pub const head: Slot = 0

// A slot links to the one before it, and to the second one after it. A walk can then follow two
// trails at once, and so waits for memory half as often.
type Links { previous: Slot, second: Slot }

// Where a walk has got to: a slot, and the one after it.
pub type Cursor { pub readonly slot: Slot, next: Slot }

// A comparison nearly always needs only the high parts of its labels. They take two bytes each, in
// a list of their own, so that a long chain's stay in the cache.
pub type Chain {
  links: List<Links>,
  highs: List<u16>,
  lows: List<u32>,
  newest: Slot,                               // The slot that was linked last.
  pub readonly order: ProofOnly<List<Slot>>,  // The slots in the chain, beginning with the head.
} where highs.size == links.size and lows.size == links.size
  claim @links.size <= max_slots
  claim @order.size >= 1 and @order[0] == head
  claim every slot in @order { slot < @links.size }
  // The links lead through the order both ways, and then round to the head.
  claim every i in 1..@order.size { @links[@order[i]].previous == @order[i - 1] }
  claim @links[head].previous == @order[@order.size - 1]
  claim every i in 2..@order.size { @links[@order[i - 2]].second == @order[i] }
  claim @order.size < 2 or @links[@order[@order.size - 2]].second == head
  claim @links[@order[@order.size - 1]].second == (@order.get(1) else head)
  // The labels rise along it.
  claim label_in(@highs, @lows, head) == 0
  claim every j in 0..@order.size {
    every i in 0..j {
      label_in(@highs, @lows, @order[i]) < label_in(@highs, @lows, @order[j])
    }
  }

// The `width` labels from `low` on, to be shared by the `count` slots from `first` on, or by as
// many of those as there are before the end of the chain.
type Block { low: Int, width: Int, first: Slot, count: Int }

pub fn Chain.new() -> Chain {
  claim result.order == [head]

  Chain {
    links: [Links { previous: head, second: head }],
    highs: [0],
    lows: [0],
    newest: head,
    order: proof_only([head]),
  }
}

// How many slots have ever been in the chain, including the head.
pub fn Chain.slot_count(self) -> Size { @links.size }

// How many slots come before this one, or -1 if it isn't in the chain.
pub spec fn Chain.position(self, slot: Slot) -> Int { @order.find(slot) else -1 }

pub fn Chain.next(self, slot: Slot) -> Slot {
  proved require @order.has(slot)
  claim result == (@order.get(@position(slot) + 1) else head)

  @links[@links[slot].previous].second
}

pub fn Chain.previous(self, slot: Slot) -> Slot {
  proved require @order.has(slot)
  claim result == @order[(if slot == head { @order.size } else { @position(slot) }) - 1]

  @links[slot].previous
}

// Starts a walk at a slot.
pub fn Chain.cursor_at(self, slot: Slot) -> Cursor {
  proved require @order.has(slot)
  claim result.slot == slot and @is_on(result)

  Cursor { slot, next: @next(slot) }
}

// Takes a walk on to the next slot.
pub fn Chain.advance(self, cursor: Cursor) -> Cursor {
  proved require @is_on(cursor)
  claim result.slot == @next(cursor.slot) and @is_on(result)

  Cursor { slot: cursor.next, next: @links[cursor.slot].second }
}

pub spec fn Chain.is_on(self, cursor: Cursor) -> Bool {
  @order.has(cursor.slot) and cursor.next == (@order.get(@position(cursor.slot) + 1) else head)
}

pub inline fn Chain.is_before(self, a: Slot, b: Slot) -> Bool {
  proved require @order.has(a) and @order.has(b)
  claim result == (@position(a) < @position(b))

  if @highs[a] != @highs[b] { @highs[a] < @highs[b] } else { @lows[a] < @lows[b] }
}

// Puts a slot that isn't in the chain right after one that is. A slot that has never been in the
// chain has to be the lowest such.
pub inline fn Chain.link_after(edit self, anchor: Slot, slot: Slot) {
  spec at = (old self).position(anchor) + 1

  proved require @order.has(anchor) and not @order.has(slot) and slot <= @slot_count()
  claim @order == (old @order)[..at] + [slot] + (old @order)[at..]
  claim @slot_count() == max((old self).slot_count(), Int(slot) + 1)

  label = @free_label_after(anchor) else @make_room_after(anchor)
  if slot == @links.size {
    @links.push(Links { previous: head, second: head })
    @highs.push(u16(label / per_high))
    @lows.push(u32(label % per_high))
  } else {
    @highs[slot] = u16(label / per_high)
    @lows[slot] = u32(label % per_high)
  }

  // The order matters when the head is alone, since it's then the anchor and both its neighbours.
  previous = @links[anchor].previous
  next = @links[previous].second
  @links[previous].second = slot
  @links[slot] = Links { previous: anchor, second: @links[anchor].second }
  @links[anchor].second = next
  @links[next].previous = slot
  @newest = slot
  @order = proof_only(@order[..at] + [slot] + @order[at..])
}

// Takes a slot other than the head out of the chain.
pub inline fn Chain.unlink(edit self, slot: Slot) {
  spec at = (old self).position(slot)

  proved require @order.has(slot) and slot != head
  claim @order == (old @order).without(at)

  // The order matters when this leaves the head alone, since the slot is then its own second.
  previous = @links[slot].previous
  next = @links[previous].second
  @links[@links[previous].previous].second = next
  @links[previous].second = @links[slot].second
  @links[next].previous = previous
  @order = proof_only(@order.without(at))
}

fn Chain.label(self, slot: Slot) -> Label { Int(@highs[slot]) * per_high + @lows[slot] }

// The base 2 logarithm of the number of slots, rounded up.
fn Chain.log_size(self) -> Int { (@links.size - 1).bit_width() }

// A slot at either end of the chain is labelled this far from its neighbour. It's as far as it can
// be, so that few slots share a high part, while a chain that's built in order never runs out.
fn Chain.end_stride(self) -> Int { (label_count / 64) >> @log_size() }

// Chooses a label between a slot's and the next slot's, or returns none if there isn't room.
inline fn Chain.free_label_after(self, anchor: Slot) -> Label? {
  proved require @order.has(anchor)
  claim if result is some(label) {
    @label(anchor) < label and (@next(anchor) == head or label < @label(@next(anchor)))
  }

  next = @next(anchor)
  if next == head {
    return if anchor == head { label_count / 2 } else { Label.of(@label(anchor) + @end_stride()) }
  }

  upper = @label(next)
  if anchor == head {
    return if upper > @end_stride() { upper - @end_stride() } else { none }
  }

  lower = @label(anchor)
  gap = upper - lower
  if gap < 2 { return none }

  // A run that's going forward isn't ended by putting something just before its last slot.
  if anchor == @newest or @previous(anchor) == @newest {
    lower + gap / run_share + 1
  } else if next == @newest {
    upper - gap / run_share - 1
  } else {
    lower + gap / 2
  }
}

// Relabels some slots, and returns a label that's then free after this one.
fn Chain.make_room_after(edit self, anchor: Slot) -> Label {
  proved require @order.has(anchor) and @order.size >= 2
  claim @order == old @order and @links == old @links
  claim @label(anchor) < result and (@next(anchor) == head or result < @label(@next(anchor)))

  spec at = @position(anchor)
  @spread(@block_to_spread(anchor))
  prove @order[at] == anchor and @next(anchor) == (@order.get(at + 1) else head)
  prove @end_stride() < end_margin
  prove @free_label_after(anchor) is not none
  @free_label_after(anchor) else panic("a block that has been spread has room")
}

// The block that has to be spread when there's no free label after a slot.
fn Chain.block_to_spread(self, anchor: Slot) -> Block {
  proved require @order.has(anchor) and @order.size >= 2
  claim @can_spread(result)
  claim if anchor != head {
    @position(result.first) <= @position(anchor) < @position(result.first) + result.count
  }

  claim if anchor == head or @next(anchor) == head {
    @position(result.first) == 1
      and result.low == end_margin
      and result.low + result.width == label_count - end_margin
  }

  is_at_end = anchor == head or @next(anchor) == head
  if not is_at_end and @roomy_block_around(anchor) is some(block) { return block }

  proof pigeonhole_in_range(@order, linked => Int(linked), 0, @links.size)
  Block {
    low: end_margin,
    width: label_count - 2 * end_margin,
    first: @next(head),
    count: @links.size - 1,
  }
}

// The lowest label of the block of this level that holds a label.
fn block_start(label: Label, level: Int) -> Label {
  require 0 <= level <= top_level
  claim result <= label < result + (1 << (3 * level)) <= label_count

  label >> (3 * level) << (3 * level)
}

// The block's labels lie between those of the slots around it, and each of its slots can have two.
spec fn Chain.can_spread(self, block: Block) -> Bool {
  start = @position(block.first)
  end = min(start + block.count, @order.size)
  0 <= start < end
    and 0 <= block.low
    and block.low + block.width <= label_count
    and 2 * block.count <= block.width
    and (if start == 0 { block.low == 0 } else { @label(@order[start - 1]) < block.low })
    and (end == @order.size or @label(@order[end]) >= block.low + block.width)
}

// Finds the smallest block, below the top one, that holds a slot and isn't crowded. Each level only
// counts the slots that the one below it didn't.
fn Chain.roomy_block_around(self, slot: Slot) -> Block? {
  proved require @order.has(slot)
  claim if result is some(block) {
    @can_spread(block)
      and @position(block.first) <= @position(slot) < @position(block.first) + block.count
  }

  var first = slot, last = @cursor_at(slot), count = 1
  spec var start = @position(slot)
  spec total = @order.size
  proof pigeonhole_in_range(@order, linked => Int(linked), 0, max_slots)
  for level in 1..top_level {
    invariant 0 <= start <= @position(slot) < start + count <= @order.size
    invariant first == @order[start] and last.slot == @order[start + count - 1] and @is_on(last)
    invariant @label(first) >= block_start(@label(slot), level - 1)

    width = 1 << (3 * level)
    low = block_start(@label(slot), level)

    while first != head and @label(@links[first].previous) >= low {
      invariant 0 <= start <= @position(slot) < start + count <= @order.size
      invariant first == @order[start] and last.slot == @order[start + count - 1] and @is_on(last)
      invariant @label(first) >= low
      decreases start

      first = @links[first].previous
      count += 1
      spec start -= 1
    }

    while last.next != head and @label(last.next) < low + width {
      invariant @position(slot) < start + count <= @order.size
      invariant last.slot == @order[start + count - 1] and @is_on(last)
      decreases total - count

      last = @advance(last)
      count += 1
    }

    prove @position(first) == start
    if count <= 1 << (@log_size() * level / top_level) { return Block { low, width, first, count } }
  }

  none
}

// Labels a block's slots evenly, which leaves a gap of 2 or more after each.
fn Chain.spread(edit self, block: Block) {
  spec start = (old self).position(block.first)
  spec end = min(start + block.count, (old @order).size)

  proved require @can_spread(block)
  claim @order == old @order and @links == old @links
  claim every i in start..end {
    block.low <= @label(@order[i]) <= block.low + block.width - 2
  }

  claim every i in start + 1..end { @label(@order[i - 1]) + 2 <= @label(@order[i]) }
  claim end == @order.size or @label(@order[end]) >= block.low + block.width

  step = block.width / block.count
  prove step >= 2 and step * block.count <= block.width
  var slot = block.first, next = @next(slot), label = block.low
  for done in 0..block.count {
    invariant label == block.low + done * step
    invariant start + done <= end
    invariant done == block.count or (start + done < end and slot == @order[start + done])
    invariant done == block.count or next == (@order.get(start + done + 1) else head)
    invariant @highs.size == @links.size and @lows.size == @links.size
    invariant every i in 0..@order.size {
      if i < start or i >= start + done {
        label_in(@highs, @lows, @order[i]) == (old self).label(@order[i])
      }
    }

    invariant every i in start..start + done {
      block.low <= label_in(@highs, @lows, @order[i]) <= label - 2
    }

    invariant every j in start..start + done {
      every i in start..j {
        label_in(@highs, @lows, @order[i]) + 2 <= label_in(@highs, @lows, @order[j])
      }
    }

    invariant done == 0 or label_in(@highs, @lows, block.first) == block.low

    @highs[slot] = u16(label / per_high)
    @lows[slot] = u32(label % per_high)
    if next == head { break }
    label += step
    (slot, next) = (next, @links[slot].second)
  }
}

// A slot's label. It takes only the two lists, since they're out of order partway through a spread.
spec fn label_in(highs: [u16], lows: [u32], slot: Slot) -> Int {
  highs[slot] * per_high + lows[slot]
}
