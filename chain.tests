import random
import ./labels { per_high }

// The slots that follow the head, found by walking the links.
fn Chain.walk(self) -> List<Slot> {
  var slots = List<Slot>(), slot = @ring.next(head)
  while slot != head {
    slots.push(slot)
    slot = @ring.next(slot)
  }

  slots
}

fn expect_order(chain: Chain, slots: [Slot]) {
  expect chain.walk() == slots
  var previous = head, cursor = chain.ring.cursor_at(head)
  for slot in slots {
    cursor = chain.ring.advance(cursor)
    expect cursor.slot == slot
    expect chain.ring.previous(slot) == previous
    expect chain.is_before(previous, slot) and not chain.is_before(slot, previous)
    previous = slot
  }

  expect chain.ring.advance(cursor) == chain.ring.cursor_at(head)
  expect chain.ring.previous(head) == previous and chain.label(head) == 0
}

test "a slot is linked right after its anchor, and can be linked again elsewhere" {
  var chain = Chain.new()
  expect_order(chain, [])
  chain.link_after(head, 1)
  chain.link_after(1, 2)
  chain.link_after(1, 3)
  expect_order(chain, [1, 3, 2])
  chain.unlink(2)
  expect_order(chain, [1, 3])
  chain.link_after(head, 2)
  expect_order(chain, [2, 1, 3])
}

test "a chain can be emptied in any order, and filled again" {
  var chain = Chain.new(), slots: List<Slot> = [1, 2, 3]
  for slot in slots { chain.link_after(slot - 1, slot) }
  while not slots.is_empty() {
    chain.unlink(slots.remove(each(0..slots.size)))
    expect_order(chain, slots)
  }

  chain.link_after(head, 2)
  expect_order(chain, [2])
}

// A chain of the slots 1, 2, 3 and so on, with these labels.
fn labelled(labels: [Label]) -> Chain {
  var chain = Chain.new()
  for at in 0..labels.size { chain.link_after(Slot(at), Slot(at + 1)) }
  for at, label in labels { chain.labels.set(Slot(at + 1), label) }
  chain.newest = Slot(labels.size + 1)  // No run is under way.
  chain
}

fn Chain.labels_in_order(self) -> List<Label> { @walk().map(slot => @label(slot)) }

test "nothing is relabelled while there's a free label" {
  var chain = labelled([16, 18])
  chain.link_after(1, 3)
  expect chain.labels_in_order() == [16, 17, 18]
}

test "labels that share a high part are compared by their low parts" {
  chain = labelled([5, 6, per_high - 1, per_high, per_high + 1, 2 * per_high])
  expect_order(chain, [1, 2, 3, 4, 5, 6])
}

// In a chain of up to 8 slots, the blocks of up to 2^15 labels may hold one, and those of up to
// 2^30 may hold two.
const block = 1 << 18

test "only the smallest block that isn't crowded is relabelled" {
  var pair = labelled([block - 1, block + 16, block + 17, 2 * block])
  pair.link_after(2, 5)
  expect pair.labels_in_order() == [block - 1, block, block * 5 / 4, block * 3 / 2, 2 * block]

  // Three slots crowd every block below one of 2^33 labels, which has four.
  wide = 1 << 33
  var crowd = labelled([wide - 1, wide + 16, wide + 17, wide + 18, 2 * wide - 1, 2 * wide])
  crowd.link_after(3, 7)
  eighths = [8, 10, 11, 12, 14].map(n => wide * n / 8)
  expect crowd.labels_in_order() == [wide - 1] + eighths + [2 * wide]
}

test "room is made next to a neighbour that's in another block" {
  var chain = labelled([23, 24])
  chain.link_after(1, 3)
  expect chain.labels_in_order() == [16, 20, 24]
}

test "room is made at the lowest label and at the highest" {
  eighth = label_count / 8
  var low = labelled([1, label_count - 1]), high = labelled([1, label_count - 1])
  stride = low.end_stride()
  low.link_after(head, 3)
  expect_order(low, [3, 1, 2])
  expect low.labels_in_order() == [eighth - stride, eighth, 4 * eighth]
  high.link_after(2, 3)
  expect_order(high, [1, 2, 3])
  expect high.labels_in_order() == [eighth, 4 * eighth, 4 * eighth + stride]
}

test "the whole chain is spread when every smaller block is crowded" {
  var chain = labelled([1, 2, 3, 4, 5, 6])
  chain.link_after(3, 7)
  expect chain.labels_in_order() == [2, 4, 6, 7, 8, 10, 12].map(n => label_count / 16 * n)
}

// The labels start packed against both ends and the middle, so that most steps relabel.
test "labels keep rising wherever slots are linked and unlinked" (steps: List<(u8, Bool)>) {
  middle = label_count / 2
  var chain = labelled([1, 2, middle - 1, middle, label_count - 2, label_count - 1])
  var model = chain.walk(), unused = Slot(model.size + 1)
  for (pick, unlinks) in steps {
    at = Int(pick) % (model.size + 1)
    if unlinks and at < model.size {
      chain.unlink(model.remove(at))
    } else {
      chain.link_after(if at == 0 { head } else { model[at - 1] }, unused)
      model.insert(at, unused)
      unused += 1
    }

    expect_order(chain, model)
  }
}

// Links a slot, and returns how many labels that wrote, besides the slot's own.
fn Chain.link_counting_work(edit self, anchor: Slot, slot: Slot) -> Int {
  before = @labels.write_count
  @link_after(anchor, slot)
  Int(@labels.write_count - before) - 1
}

fn Chain.gap_after(self, slot: Slot) -> Int {
  (if @ring.next(slot) == head { label_count } else { @label(@ring.next(slot)) }) - @label(slot)
}

type Attack = after_oldest | before_oldest | after_newest | narrower_side | either_side | near_back

fn Chain.anchor_for(self, attack: Attack, newest: Slot, edit rng: random.Rng) -> Slot {
  previous = @ring.previous(newest)
  match attack {
    :after_oldest => 1
    :before_oldest => @ring.previous(1)
    :after_newest => newest
    :narrower_side => if @gap_after(previous) < @gap_after(newest) { previous } else { newest }
    :either_side => if rng.below(2) == 0 { previous } else { newest }
    :near_back => if rng.below(20_000) == 0 {
      @ring.previous(head)
    } else {
      @ring.previous(@ring.previous(head))
    }
  }
}

// The bound is the one that chain.stet argues for. Once the chain has its size, each step moves
// the slot that has been still the longest.
test "crowding one spot relabels at most 4 log2(n) + 2 slots for each insert or move" {
  attack = each(Attack.all)
  log_size = each(4, 10, 16)
  moving_count = (1 << log_size) - 3

  var chain = Chain.new(), rng = random.new(1), newest: Slot = 2, work = 0
  chain.link_after(head, 1)
  chain.link_after(head, 2)
  for done in 0..1 << 17 {
    slot = Slot(3 + done % moving_count)
    if done >= moving_count { chain.unlink(slot) }
    work += chain.link_counting_work(chain.anchor_for(attack, newest, edit rng), slot)
    newest = slot
    expect work <= (done + 1) * (4 * log_size + 2)
  }

  expect work > 0 or log_size == 4
  expect chain.labels_in_order().is_sorted()
}

test "a chain that grows at its ends isn't relabelled" {
  var chain = Chain.new()
  for n in 1..=10_000 {
    anchor = if n % 2 == 0 { head } else { chain.ring.previous(head) }
    expect chain.link_counting_work(anchor, Slot(n)) == 0
  }
}

test "a run of a thousand slots in one gap isn't relabelled" {
  var chain = labelled([1 << 30, 2 << 30]), goes_forward = each(true, false)
  for n in 3..1003 {
    anchor = if goes_forward { chain.ring.previous(2) } else { 1 }
    expect chain.link_counting_work(anchor, Slot(n)) == 0
  }
}

test "moving slots to one end relabels less than one slot for every four moves" {
  size = each(2, 3, 64, 65, 1000)
  to_front = each(true, false)

  var chain = Chain.new(), work = 0
  for n in 1..=size { chain.link_after(head, Slot(n)) }
  for _ in 0..200 * size {
    slot = if to_front { chain.ring.previous(head) } else { chain.ring.next(head) }
    chain.unlink(slot)
    work += chain.link_counting_work(if to_front { head } else { chain.ring.previous(head) }, slot)
  }

  expect 0 < work < 50 * size
  expect_order(chain, chain.walk())
}
