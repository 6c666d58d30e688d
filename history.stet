// The steps that a list can undo and redo. It decides when a step begins and when one is forgotten,
// and releases the items that only a forgotten step could have brought back.
import ./arena { Address, Handle }
import ./contents { value_among }
import ./orderlist { OrderList }
import ./step { Direction, Step, is_anchored, lacking }

// The most steps that a history keeps.
pub type StepLimit = Int where it >= 1

pub type History<T> {
  pub readonly step_limit: StepLimit,
  steps: Deque<Step<T>>,  // From the oldest. Those that can be redone come last.
  most_steps: Size = 0,   // The most that there have been since spare room was last freed.
  pub readonly undo_count: Size = 0,
  pub readonly is_step_open: Bool = false,  // Whether the next edit joins the last step.
  // The list's items before the oldest step, and then after each step.
  pub readonly versions: ProofOnly<List<List<Handle<T>>>> = proof_only([[]]),
  // The items that are out of the list and that a step can bring back, with their values.
  pub readonly hidden_values: ProofOnly<SpecMap<Handle<T>, T>> =
    proof_only(SpecMap<Handle<T>, T>()),
  // Every item that has been edited since the history began.
  pub readonly edited: ProofOnly<SpecSet<Handle<T>>> = proof_only(SpecSet<Handle<T>>()),
}
  claim @undo_count <= @steps.size <= @step_limit
  claim if @is_step_open { 0 < @undo_count == @steps.size }
  claim @versions.size == @steps.size + 1
  claim every i, step in @steps.items() {
    step.before == @versions[i] and step.after == @versions[i + 1]
  }
  claim every step in @steps.items() {
    every handle: Handle<T> {
      if step.edited.has(handle) { @edited.has(handle) }
    }
  }
  // The hidden items are just those that some step would bring back.
  claim every i, step in @steps.items() {
    every handle: Handle<T> {
      if step.returning(next_direction(i, @undo_count)).has(handle) { @hidden_values.has(handle) }
    }
  }
  claim every handle: Handle<T> {
    if @hidden_values.has(handle) {
      any i, step in @steps.items() { step.returning(next_direction(i, @undo_count)).has(handle) }
    }
  }
  // A step has the values of just the items that it would bring back.
  claim every i, step in @steps.items() {
    are_values_of(step.values, step.returning(next_direction(i, @undo_count)), @hidden_values)
  }
  claim every j in 0..@steps.size {
    every i in 0..j { can_precede(@steps.items()[i], @steps.items()[j]) }
  }

// Which way the step at an index would be replayed next.
spec fn next_direction(index: Int, undo_count: Int) -> Direction {
  if index < undo_count { :undo } else { :redo }
}

spec fn are_values_of<T>(
  values: [T],
  handles: Set<Handle<T>>,
  hidden_values: SpecMap<Handle<T>, T>,
) -> Bool {
  values.size == handles.size and every handle: Handle<T> {
    if handles.has(handle) {
      identical(hidden_values.get(handle), value_among(values, handles, handle))
    }
  }
}

// An item is inserted once, and then removed once, so no two steps would bring back the same one.
spec fn can_precede<T>(earlier: Step<T>, later: Step<T>) -> Bool {
  every handle: Handle<T> {
    not (earlier.inserted.has(handle) and later.inserted.has(handle))
      and not (earlier.removed.has(handle) and later.inserted.has(handle))
      and not (earlier.removed.has(handle) and later.removed.has(handle))
  }
}

pub fn History.new(step_limit: StepLimit) -> History<T> { History { step_limit, steps: Deque() } }

pub fn History.redo_count(self) -> Size { @steps.size - @undo_count }

// How many steps can be replayed in a direction.
fn History.count(self, direction: Direction) -> Size {
  match direction {
    :undo => @undo_count
    :redo => @redo_count()
  }
}

pub fn History.end_step(edit self) { @is_step_open = false }

// Begins a step for an edit to join, unless one has begun.
pub fn History.open_step(edit self, edit list: OrderList<T>) {
  proved require @hides_same_items_as(list)
  claim @hides_same_items_as(list) and list.has_only_released(old list)
  claim @is_step_open and @versions == (old self).past_after_edit() + [(old self).present()]
  claim @step_limit == old @step_limit and identical(@edited, old @edited)
  claim @keeps_hidden_values(old self)

  if @is_step_open { return }
  @forget_undone(edit list)
  if @undo_count == @step_limit { @forget_farthest(edit list, :undo) }
  prove @versions == (old self).past_after_edit()
  @free_spare_room()
  @push_step()
}

// An item's anchor is the address of the one before it, and `items` are the list's after the edit.
pub fn History.record_insert(
  edit self,
  handle: Handle<T>,
  anchor: Address,
  items: ProofOnly<List<Handle<T>>>,
) {
  proved require @is_step_open and not @edited.has(handle) and not @hidden_values.has(handle)
  proved require is_anchored(items, handle, anchor) and lacking(items, handle) == @present()
  claim @extends(old self, handle, items) and identical(@hidden_values, old @hidden_values)

  @steps[@undo_count - 1].record_insert(handle, anchor, items)
  @versions = proof_only(@versions.with_item_at(@undo_count, items))
  @edited = proof_only(@edited.with_key(handle))
}

pub fn History.record_move(
  edit self,
  handle: Handle<T>,
  old_anchor: Address,
  new_anchor: Address,
  items: ProofOnly<List<Handle<T>>>,
) {
  proved require @is_step_open and lacking(items, handle) == lacking(@present(), handle)
  proved require is_anchored(@present(), handle, old_anchor)
    and is_anchored(items, handle, new_anchor)
  claim @extends(old self, handle, items) and identical(@hidden_values, old @hidden_values)

  @steps[@undo_count - 1].record_move(handle, old_anchor, new_anchor, items)
  @versions = proof_only(@versions.with_item_at(@undo_count, items))
  @edited = proof_only(@edited.with_key(handle))
}

// Returns whether a step can bring the item back. If so, that step keeps a copy of the value.
pub fn History.record_removal<T: Copy>(
  edit self,
  handle: Handle<T>,
  anchor: Address,
  value: T,
) -> Bool {
  from value

  spec items = lacking((old self).present(), handle)

  proved require @is_step_open
    and is_anchored(@present(), handle, anchor)
    and not @hidden_values.has(handle)
  claim @extends(old self, handle, items)
  claim identical(
    @hidden_values,
    if result { (old @hidden_values).with_entry(handle, value) } else { old @hidden_values },
  )

  can_return = @steps[@undo_count - 1].record_removal(handle, anchor, value)
  @versions = proof_only(@versions.with_item_at(@undo_count, items))
  @edited = proof_only(@edited.with_key(handle))
  @hidden_values =
    proof_only(if can_return { @hidden_values.with_entry(handle, value) } else { @hidden_values })
  can_return
}

// Undoes or redoes the nearest step, and returns whether there was one.
pub inline fn History.replay_nearest(
  edit self,
  edit list: OrderList<T>,
  direction: Direction,
) -> Bool {
  proved require @is_of(list)
  claim @is_of(list) and list.adds_and_releases_none(old list)
  claim every handle: Handle<T> {
    identical(
      @value_even_if_hidden(handle, list),
      (old self).value_even_if_hidden(handle, old list),
    )
  }

  claim result == ((old self).count(direction) > 0)
  claim if result {
    @count(direction) == (old self).count(direction) - 1 and not @is_step_open
  } else {
    identical(self, old self) and identical(list, old list)
  }

  if @count(direction) == 0 { return false }
  edit step = @steps[if direction == :undo { @undo_count - 1 } else { @undo_count }]
  prove step.outcome(direction.opposite()) == list.items by { cases direction }
  @hidden_values =
    proof_only(exchanged(@hidden_values, step.returning(direction), step.leaving(direction), list))
  list.replay(edit step, direction)
  @undo_count += if direction == :undo { -1 } else { 1 }
  @is_step_open = false
  true
}

// Forgets every step, and leaves the list's items as they are.
pub fn History.forget_all(edit self, edit list: OrderList<T>) {
  proved require @is_of(list)
  claim @is_of(list) and list.has_only_released(old list)
  claim @versions == [(old self).present()] and @step_limit == old @step_limit

  @end_step()
  @forget_undone(edit list)
  while @undo_count > 0 {
    invariant @is_of(list) and list.has_only_released(old list)
    invariant not @is_step_open and @redo_count() == 0 and @step_limit == old @step_limit
    decreases @undo_count

    @forget_farthest(edit list, :undo)
  }

  @free_spare_room()
}

fn History.push_step(edit self) {
  proved require @redo_count() == 0 and @undo_count < @step_limit
  claim @is_step_open and @versions == old @versions + [(old self).present()]

  spec present = @present()
  @steps.push_back(Step.new(proof_only(present)))
  @most_steps = max(@most_steps, @steps.size)
  @versions = proof_only(@versions + [present])
  @undo_count += 1
  @is_step_open = true
}

// A Deque keeps its room as it empties. This waits until the forgotten steps pay for the copy.
fn History.free_spare_room(edit self) {
  claim @steps.size == old @steps.size

  if @steps.size >= @most_steps / 2 { return }
  @steps.shrink_to_fit()
  @most_steps = @steps.size
}

// Forgets every step that could be redone.
fn History.forget_undone(edit self, edit list: OrderList<T>) {
  proved require @hides_same_items_as(list)
  claim @hides_same_items_as(list) and list.has_only_released(old list)
  claim @present() == (old self).present() and @keeps_hidden_values(old self)
  claim @versions == (old @versions)[..@undo_count + 1] and @undo_count == old @undo_count

  while @redo_count() > 0 {
    invariant @hides_same_items_as(list) and list.has_only_released(old list)
    invariant @versions.is_prefix_of(old @versions) and @keeps_hidden_values(old self)
    invariant @undo_count == old @undo_count
    decreases @steps.size

    @forget_farthest(edit list, :redo)
  }
}

// Forgets the step that would be undone last, which is the oldest, or the one that would be redone
// last, which is the newest.
fn History.forget_farthest(edit self, edit list: OrderList<T>, direction: Direction) {
  proved require @hides_same_items_as(list) and @count(direction) > 0 and not @is_step_open
  claim @hides_same_items_as(list) and list.has_only_released(old list)
  claim @present() == (old self).present() and @keeps_hidden_values(old self)
  claim match direction {
    :undo => @versions == (old @versions)[1..] and @undo_count == old @undo_count - 1
    :redo => @versions == (old @versions)[..old @steps.size] and @undo_count == old @undo_count
  }

  farthest = if direction == :undo { @steps.pop_front() } else { @steps.pop_back() }
  step = take farthest else panic("there's a step to forget")
  if direction == :undo { @undo_count -= 1 }
  lost = step.returning(direction)
  release_all(edit list, lost)
  @versions =
    proof_only(if direction == :undo { @versions[1..] } else { @versions[..@steps.size + 1] })
  @hidden_values = proof_only(@hidden_values.filter((handle, _) => not lost.has(handle)))
}

fn release_all<T>(edit list: OrderList<T>, handles: Set<Handle<T>>) {
  proved require every handle in handles { list.is_hidden(handle) }
  claim list.has_only_released(old list)
  claim every other: Handle<T> {
    list.is_hidden(other) == ((old list).is_hidden(other) and not handles.has(other))
  }

  for handle in handles {
    invariant list.has_only_released(old list)
    invariant every other: Handle<T> {
      list.is_hidden(other)
        == ((old list).is_hidden(other) and (_rest.has(other) or not handles.has(other)))
    }

    list.release(handle)
  }
}

// The claims above are written in terms of these definitions, which are never compiled.

// The list's items as the history last saw them.
pub spec fn History.present(self) -> [Handle<T>] { @versions[@undo_count] }

// The versions that can be gone back to once there has been another edit.
pub spec fn History.past_after_edit(self) -> [List<Handle<T>>] {
  if @is_step_open {
    @versions[..@undo_count]
  } else {
    @versions[Int(@undo_count == @step_limit)..@undo_count + 1]
  }
}

// Whether this is a list's own history, and is up to date.
pub spec fn History.is_of(self, list: OrderList<T>) -> Bool {
  @present() == list.items and @hides_same_items_as(list) and every handle: Handle<T> {
    if @edited.has(handle) { list.has_issued(handle) and list.has_slot_for(handle) }
  }
}

pub spec fn History.hides_same_items_as(self, list: OrderList<T>) -> Bool {
  every handle: Handle<T> { @hidden_values.has(handle) == list.is_hidden(handle) }
}

// An item's value, whether it's in the list or hidden.
pub spec fn History.value_even_if_hidden(self, handle: Handle<T>, list: OrderList<T>) -> T? {
  if @hidden_values.has(handle) { @hidden_values.get(handle) } else { list.value_of(handle) }
}

// Each item that's still hidden has the value that it had earlier.
pub spec fn History.keeps_hidden_values(self, earlier: History<T>) -> Bool {
  every handle: Handle<T> {
    if @hidden_values.has(handle) {
      identical(@hidden_values.get(handle), earlier.hidden_values.get(handle))
    }
  }
}

// Whether the open step has gained one edit, to this item, which left the list with these items.
pub spec fn History.extends(
  self,
  earlier: History<T>,
  handle: Handle<T>,
  items: [Handle<T>],
) -> Bool {
  @versions == earlier.versions.with_item_at(earlier.undo_count, items)
    and identical(@edited, earlier.edited.with_key(handle))
}

// The hidden values once some items have come back, and others have left this list.
spec fn exchanged<T>(
  hidden_values: SpecMap<Handle<T>, T>,
  returning: Set<Handle<T>>,
  leaving: Set<Handle<T>>,
  list: OrderList<T>,
) -> SpecMap<Handle<T>, T> {
  claim every handle: Handle<T> {
    identical(
      result.get(handle),
      if leaving.has(handle) {
        list.value_of(handle)
      } else if returning.has(handle) {
        none
      } else {
        hidden_values.get(handle)
      },
    )
  }

  with_values(hidden_values.filter((handle, _) => not returning.has(handle)), leaving.keys(), list)
}

spec fn with_values<T>(
  hidden_values: SpecMap<Handle<T>, T>,
  handles: [Handle<T>],
  list: OrderList<T>,
) -> SpecMap<Handle<T>, T> {
  claim every handle: Handle<T> {
    identical(
      result.get(handle),
      if handles.has(handle) { list.value_of(handle) } else { hidden_values.get(handle) },
    )
  }

  last = handles.last() else return hidden_values
  others = with_values(hidden_values, handles[..handles.size - 1], list)
  if list.value_of(last) is some(value) {
    others.with_entry(last, value)
  } else {
    others.without(last)
  }
}
