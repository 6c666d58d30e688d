// A ring of slots, in which each has a greater label than the one before it. It knows nothing of
// values or handles.
//
// A new slot takes a label between its neighbours'. When there's none left, the slots around it are
// spread out, by the scheme of Bender, Cole, Demaine, Farach-Colton and Zito (2002). A block of
// level k is 8^k labels that start at a multiple of 8^k, and with n slots it's crowded if more than
// about n^(k/16) have their labels in it. The smallest block around the spot that isn't crowded is
// relabelled evenly. If they all are, or an end of the chain has run out of labels, the whole chain
// is spread over the middle three quarters of the labels.
//
// That's cheap on average. Say that a block may hold c times as many slots as each of its eighths,
// where c is 2 or 4, as it is for up to `max_slots`. (If it's 1, the block is never spread.) It's
// only spread when one of those is crowded, and that leaves each at most c/8 full, so each new slot
// pays for c / (1 - c/8) labels on that level. That's at most 4 log2(c), which adds up to 4 log2(n)
// over all the levels. Spreading the whole chain costs each new slot a few labels more, since it
// leaves every block at most two thirds full, and room at both ends.
import ./labels { Label, Labels, label_count }
import ./ring { Ring, Slot, head, max_slots }

// The level of the one block that holds every label.
const top_level = 16

claim label_count == 1 << (3 * top_level)

const max_log_size = (max_slots - 1).bit_width()

// When the whole chain is spread, this many labels are left free at each end.
const end_margin = label_count / 8

// Slots often come in runs, each beside the last. Halving the gap each time would soon use it up,
// so a slot that continues a run takes only 1/128 of it.
const run_share = 128

pub type Chain {
  pub readonly ring: Ring,
  pub readonly labels: Labels,
  newest: Slot,  // The slot that was linked last.
} where labels.slot_count() == ring.slot_count()
  // The labels rise along the ring, from the head's.
  claim @labels.label_of(head) == 0
  claim every j in 0..@ring.order.size {
    every i in 0..j {
      @labels.label_of(@ring.order[i]) < @labels.label_of(@ring.order[j])
    }
  }

// The `width` labels from `low` on, to be shared by the `count` slots from `first` on, or by as
// many of those as there are before the end of the chain.
type Block { low: Int, width: Int, first: Slot, count: Int }

pub fn Chain.new() -> Chain {
  claim result.ring.order == [head]

  Chain { ring: Ring.new(), labels: Labels.new(), newest: head }
}

pub inline fn Chain.is_before(self, a: Slot, b: Slot) -> Bool {
  proved require @ring.order.has(a) and @ring.order.has(b)
  claim result == (@ring.position(a) < @ring.position(b))
  claim terminates

  @labels.is_lower(a, b)
}

// Puts a slot that isn't in the chain right after one that is. A slot that has never been in the
// chain has to be the lowest such.
pub inline fn Chain.link_after(edit self, anchor: Slot, slot: Slot) {
  spec at = (old @ring).position(anchor) + 1

  proved require @ring.order.has(anchor)
    and not @ring.order.has(slot)
    and slot <= @ring.slot_count()
  claim @ring.order == (old @ring.order)[..at] + [slot] + (old @ring.order)[at..]
  claim @ring.slot_count() == max((old @ring).slot_count(), Int(slot) + 1)
  claim 1 <= @labels.writes_since(old @labels) <= @ring.order.size

  label = @free_label_after(anchor) else @make_room_after(anchor)
  spec before = self
  if slot == @labels.slot_count() { @labels.push(label) } else { @labels.set(slot, label) }

  // These steps keep the proof short enough for each program that imports it to find again.
  prove @labels.label_of(slot) == label
  prove every other in @ring.order { @labels.label_of(other) == before.labels.label_of(other) }

  prove every i in 0..at { @labels.label_of(@ring.order[i]) < label }
  prove every i in at..@ring.order.size { label < @labels.label_of(@ring.order[i]) }
  @ring.link_after(anchor, slot)
  @newest = slot
}

// Takes a slot other than the head out of the chain.
pub inline fn Chain.unlink(edit self, slot: Slot) {
  spec at = (old @ring).position(slot)

  proved require @ring.order.has(slot) and slot != head
  claim @ring.order == (old @ring.order).without(at)

  @ring.unlink(slot)
}

fn Chain.label(self, slot: Slot) -> Label { @labels.get(slot) }

// The base 2 logarithm of the number of slots, rounded up.
fn Chain.log_size(self) -> Int { (@ring.slot_count() - 1).bit_width() }

// A slot at either end of the chain is labelled this far from its neighbour. It's as far as it can
// be, so that few slots share a high part, while a chain that's built in order never runs out.
fn Chain.end_stride(self) -> Int { (label_count / 64) >> @log_size() }

// Chooses a label between a slot's and the next slot's, or returns none if there isn't room.
inline fn Chain.free_label_after(self, anchor: Slot) -> Label? {
  proved require @ring.order.has(anchor)
  claim if result is some(label) {
    @label(anchor) < label and (@ring.next(anchor) == head or label < @label(@ring.next(anchor)))
  }

  next = @ring.next(anchor)
  if next == head {
    return if anchor == head { label_count / 2 } else { Label.of(@label(anchor) + @end_stride()) }
  }

  upper = @label(next)
  if anchor == head {
    return if upper > @end_stride() { upper - @end_stride() } else { none }
  }

  lower = @label(anchor)
  gap = upper - lower
  if gap < 2 { return none }

  // A run that's going forward isn't ended by putting something just before its last slot.
  if anchor == @newest or @ring.previous(anchor) == @newest {
    lower + gap / run_share + 1
  } else if next == @newest {
    upper - gap / run_share - 1
  } else {
    lower + gap / 2
  }
}

// Relabels some slots, and returns a label that's then free after this one.
fn Chain.make_room_after(edit self, anchor: Slot) -> Label {
  proved require @ring.order.has(anchor) and @ring.order.size >= 2
  claim identical(@ring, old @ring)
  claim @label(anchor) < result
    and (@ring.next(anchor) == head or result < @label(@ring.next(anchor)))
  claim @labels.writes_since(old @labels) <= @ring.order.size

  spec at = @ring.position(anchor)
  @spread(@block_to_spread(anchor))
  prove @ring.order[at] == anchor and @ring.next(anchor) == (@ring.order.get(at + 1) else head)
  prove @end_stride() < end_margin
  prove @free_label_after(anchor) is not none
  @free_label_after(anchor) else panic("a block that has been spread has room")
}

// The block that has to be spread when there's no free label after a slot.
fn Chain.block_to_spread(self, anchor: Slot) -> Block {
  proved require @ring.order.has(anchor) and @ring.order.size >= 2
  claim @can_spread(result)
  claim if anchor != head {
    @ring.position(result.first)
      <= @ring.position(anchor)
      < @ring.position(result.first) + result.count
  }

  claim if anchor == head or @ring.next(anchor) == head {
    @ring.position(result.first) == 1
      and result.low == end_margin
      and result.low + result.width == label_count - end_margin
  }

  is_at_end = anchor == head or @ring.next(anchor) == head
  if not is_at_end and @roomy_block_around(anchor) is some(block) { return block }

  proof pigeonhole_in_range(@ring.order, linked => Int(linked), 0, @ring.slot_count())
  Block {
    low: end_margin,
    width: label_count - 2 * end_margin,
    first: @ring.next(head),
    count: @ring.slot_count() - 1,
  }
}

// The lowest label of the block of this level that holds a label.
fn block_start(label: Label, level: Int) -> Label {
  require 0 <= level <= top_level
  claim result <= label < result + (1 << (3 * level)) <= label_count

  label >> (3 * level) << (3 * level)
}

// The most slots that a block of this level can hold without being crowded.
fn block_limit(log_size: Int, level: Int) -> Int {
  require 0 <= log_size <= max_log_size and 0 <= level <= top_level
  claim never panics

  1 << (log_size * level / top_level)
}

// The argument at the top rests on this, which has to hold for sizes that no test can reach too.
// The limits grow from one slot to all of them, and never more than fourfold from a level to the
// next.
claim every log_size in 0..=max_log_size {
  block_limit(log_size, 0) == 1
    and block_limit(log_size, top_level) == 1 << log_size
    and every level in 0..top_level {
      limit = block_limit(log_size, level)
      limit <= block_limit(log_size, level + 1) <= 4 * limit
    }
}

// The block's labels lie between those of the slots around it, and each of its slots can have two.
spec fn Chain.can_spread(self, block: Block) -> Bool {
  start = @ring.position(block.first)
  end = min(start + block.count, @ring.order.size)
  0 <= start < end
    and 0 <= block.low
    and block.low + block.width <= label_count
    and 2 * block.count <= block.width
    and (if start == 0 { block.low == 0 } else { @label(@ring.order[start - 1]) < block.low })
    and (end == @ring.order.size or @label(@ring.order[end]) >= block.low + block.width)
}

// Finds the smallest block, below the top one, that holds a slot and isn't crowded. Each level only
// counts the slots that the one below it didn't.
fn Chain.roomy_block_around(self, slot: Slot) -> Block? {
  proved require @ring.order.has(slot)
  claim if result is some(block) {
    @can_spread(block)
      and @ring.position(block.first)
        <= @ring.position(slot)
        < @ring.position(block.first) + block.count
  }

  var first = slot, last = @ring.cursor_at(slot), count = 1
  spec var start = @ring.position(slot)
  spec total = @ring.order.size
  proof pigeonhole_in_range(@ring.order, linked => Int(linked), 0, max_slots)
  for level in 1..top_level {
    invariant 0 <= start <= @ring.position(slot) < start + count <= @ring.order.size
    invariant first == @ring.order[start]
      and last.slot == @ring.order[start + count - 1]
      and @ring.is_on(last)
    invariant @label(first) >= block_start(@label(slot), level - 1)

    width = 1 << (3 * level)
    low = block_start(@label(slot), level)

    while first != head and @label(@ring.previous(first)) >= low {
      invariant 0 <= start <= @ring.position(slot) < start + count <= @ring.order.size
      invariant first == @ring.order[start]
        and last.slot == @ring.order[start + count - 1]
        and @ring.is_on(last)
      invariant @label(first) >= low
      decreases start

      first = @ring.previous(first)
      count += 1
      spec start -= 1
    }

    while last.next != head and @label(last.next) < low + width {
      invariant @ring.position(slot) < start + count <= @ring.order.size
      invariant last.slot == @ring.order[start + count - 1] and @ring.is_on(last)
      decreases total - count

      last = @ring.advance(last)
      count += 1
    }

    prove @ring.position(first) == start
    if count <= block_limit(@log_size(), level) { return Block { low, width, first, count } }
  }

  none
}

// Labels a block's slots evenly, which leaves a gap of 2 or more after each.
fn Chain.spread(edit self, block: Block) {
  spec start = (old @ring).position(block.first)
  spec end = min(start + block.count, (old @ring.order).size)

  proved require @can_spread(block)
  claim identical(@ring, old @ring)
  claim every i in start..end {
    block.low <= @label(@ring.order[i]) <= block.low + block.width - 2
  }

  claim every i in start + 1..end { @label(@ring.order[i - 1]) + 2 <= @label(@ring.order[i]) }
  claim end == @ring.order.size or @label(@ring.order[end]) >= block.low + block.width
  claim @labels.writes_since(old @labels) == end - start

  step = block.width / block.count
  prove step >= 2 and step * block.count <= block.width
  var cursor = @ring.cursor_at(block.first), label = block.low
  for done in 0..block.count {
    invariant label == block.low + done * step
    invariant start + done <= end
    invariant @labels.writes_since(old @labels) == done
    invariant done == block.count
      or (start + done < end and cursor.slot == @ring.order[start + done])
    invariant @ring.is_on(cursor)
    invariant @labels.slot_count() == @ring.slot_count()
    invariant every i in 0..@ring.order.size {
      if i < start or i >= start + done {
        @labels.label_of(@ring.order[i]) == (old @labels).label_of(@ring.order[i])
      }
    }

    invariant every i in start..start + done {
      block.low <= @labels.label_of(@ring.order[i]) <= label - 2
    }

    invariant every j in start..start + done {
      every i in start..j {
        @labels.label_of(@ring.order[i]) + 2 <= @labels.label_of(@ring.order[j])
      }
    }

    invariant done == 0 or @labels.label_of(block.first) == block.low

    prove @ring.position(cursor.slot) == start + done
    prove every i, other in @ring.order { (other == cursor.slot) == (i == start + done) }
    @labels.set(cursor.slot, label)
    if cursor.next == head { break }
    label += step
    cursor = @ring.advance(cursor)
  }
}
