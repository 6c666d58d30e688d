// Keeps a label for each slot, and counts how many have been written. It knows nothing of their
// order.
import ./ring { Slot }

pub const label_count = 1 << 48

pub type Label = Int where 0 <= it < label_count

// A label is kept in two parts, and this is what 1 in the high part is worth.
pub const per_high = 1 << 32

// A comparison nearly always needs only the high parts of its labels. They take two bytes each, in
// a list of their own, so that a long chain's stay in the cache.
//
// The lists are private so that no label can be written without being counted. The count is what
// the tests hold to the amortised bound.
pub type Labels {
  highs: List<u16>,
  lows: List<u32>,
  pub readonly write_count: u64,  // This wraps around, so only a difference means anything.
} where highs.size == lows.size

// There's one label at first, which is 0.
pub fn Labels.new() -> Labels { Labels { highs: [0], lows: [0], write_count: 0 } }

pub fn Labels.slot_count(self) -> Size { @highs.size }

pub inline fn Labels.get(self, slot: Slot) -> Label { Int(@highs[slot]) * per_high + @lows[slot] }

pub inline fn Labels.is_lower(self, a: Slot, b: Slot) -> Bool {
  proved require a < @slot_count()
    and b < @slot_count()
    and (a == b or @label_of(a) != @label_of(b))
  claim result == (@label_of(a) < @label_of(b))
  claim terminates

  // This loop runs at most once, since the labels differ. With an `if` here, the compiler copies
  // the last line into both arms, and can then no longer turn a caller's small `if` into
  // arithmetic. That costs bench/drawing.stet a wrong guess on every other comparison.
  var left = u32(@highs[a]), right = u32(@highs[b])
  while left == right and a != b {
    // Once the two parts differ, they compare as the whole labels do.
    invariant if left == right {
      @highs[a] == @highs[b]
    } else {
      (left < right) == (@label_of(a) < @label_of(b))
    }

    decreases Int(left == right)

    left = @lows[a]
    right = @lows[b]
  }

  left < right
}

// Changes a slot's label.
pub inline fn Labels.set(edit self, slot: Slot, label: Label) {
  proved require slot < @slot_count()
  claim @label_of(slot) == label and @slot_count() == (old self).slot_count()
  claim every other: Slot {
    other == slot or other >= @slot_count() or @label_of(other) == (old self).label_of(other)
  }

  claim @writes_since(old self) == 1

  @highs[slot] = u16(label / per_high)
  @lows[slot] = u32(label % per_high)
  @write_count +%= 1
}

// Labels the lowest slot that has no label yet.
pub inline fn Labels.push(edit self, label: Label) {
  claim @writes_since(old self) == 1

  @highs.push(u16(label / per_high))
  @lows.push(u32(label % per_high))
  @write_count +%= 1
}

pub spec fn Labels.label_of(self, slot: Slot) -> Int { @highs[slot] * per_high + @lows[slot] }

pub spec fn Labels.writes_since(self, before: Labels) -> Int {
  Int(@write_count -% before.write_count)
}
