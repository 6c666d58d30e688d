// A list that keeps its own history. It has all of OrderList's calls, and can undo and redo.
//
// An edit is an insert, a removal, or a move that changes the order. A step begins with an edit,
// and gathers edits until `end_step` or `undo`. While an item is out of the list its handle is
// refused, and it comes back under the same handle, with the value that it had when it left.
import ./arena { Full, Handle, StaleHandle }
import ./history { History, StepLimit }
import ./orderlist { Handles, Order, OrderList, Place, Values }
import ./step { lacking }

// A removal both returns a value and keeps it, so the values have to be ones that can be copied.
pub type UndoList<T: Copy> {
  // The items as they are now, to read or to copy. The values of those that are out are in the
  // history, so that a copy doesn't get them.
  pub readonly list: OrderList<T>,
  history: History<T>,
  pub readonly size: Size,
}
  claim @size == @list.size
  claim @history.is_of(@list)

// An empty list that keeps at most this many steps. To begin one more, it forgets the oldest.
pub fn UndoList.new(step_limit: StepLimit) -> UndoList<T> {
  claim result.versions() == [[]] and result.step_limit() == step_limit
  claim result.list.room() == orderlist.max_size

  UndoList { list: OrderList.new(), history: History.new(step_limit), size: 0 }
}

// Adds an item, in amortised logarithmic time. Its handle is one that this list has never returned
// before.
pub fn UndoList.insert(edit self, take value: T, place: Place<T>) -> Handle<T>
    fails StaleHandle | Full {
  spec before = old @list
  spec at = before.index_of(place)

  claim if not before.has_place(place) {
    fails StaleHandle
  } else if before.is_full() {
    fails Full
  } else {
    succeeds
  }

  claim if fails { identical(self, old self) }
  claim if succeeds {
    @list.items == before.items[..at] + [result] + before.items[at..]
  }

  claim if succeeds { not before.has_issued(result) }
  claim if succeeds { identical(@list.value_of(result), some(old value)) }
  claim if succeeds {
    @has_recorded_edit(old self) and @keeps_or_releases_all_but(result, old self)
  }

  claim never panics

  handle = @list.insert(value, place)
  anchor = @list.anchor_of(handle)
  prove @list.items[at] == handle
  prove @list.position(handle) == at
  prove lacking(@list.items, handle) == before.items
  @history.open_step(edit @list)
  @history.record_insert(handle, anchor, @list.items)
  @size = @list.size
  handle
}

// Moves an item, in amortised logarithmic time. It's only an edit if it changes the order.
pub fn UndoList.move(edit self, handle: Handle<T>, place: Place<T>) fails StaleHandle {
  spec before = old @list
  spec from = before.position(handle)
  spec at = before.index_of(place)
  spec to = if from < at { at - 1 } else { at }

  claim succeeds == (before.has(handle) and before.has_place(place))
  claim if fails { identical(self, old self) }
  claim if succeeds {
    @list.items == before.items.without(from)[..to] + [handle] + before.items.without(from)[to..]
  }

  claim if @list.items == before.items {
    identical(@history, old @history)
  } else {
    @has_recorded_edit(old self)
  }

  claim every item: Handle<T> { @keeps_or_releases(item, old self) }
  claim never panics

  old_anchor = @list.anchor_of(handle)
  @list.move(handle, place)
  new_anchor = @list.anchor_of(handle)
  prove @list.items[to] == handle
  prove @list.position(handle) == to
  prove lacking(@list.items, handle) == lacking(before.items, handle)
  prove (new_anchor == old_anchor) == (to == from)
  prove (@list.items == before.items) == (to == from)
  if new_anchor == old_anchor { return }

  @history.open_step(edit @list)
  prove every item: Handle<T> { @list.has_issued(item) == before.has_issued(item) }
  @history.record_move(handle, old_anchor, new_anchor, @list.items)
  prove @history.present() == @list.items
  prove @list.has_issued(handle)
  prove @list.has_slot_for(handle)
  prove @history.hides_same_items_as(@list)
  prove @history.is_of(@list)
}

// Removes an item and returns its value, in amortised constant time. The history keeps a copy for
// as long as a step can bring the item back.
pub fn UndoList.remove(edit self, handle: Handle<T>) -> T fails StaleHandle {
  spec before = old @list

  claim succeeds == before.has(handle)
  claim if fails { identical(self, old self) }
  claim if succeeds { @list.items == before.items.without(before.position(handle)) }
  claim if succeeds { identical(some(result), before.value_of(handle)) }
  claim if succeeds {
    @list.has_expired(handle) or identical(@value_even_if_hidden(handle), some(result))
  }

  claim if succeeds {
    @has_recorded_edit(old self) and @keeps_or_releases_all_but(handle, old self)
  }

  claim never panics

  anchor = @list.anchor_of(handle)
  @history.open_step(edit @list)
  can_return = @history.record_removal(handle, anchor, @list.get(handle))
  @size -= 1
  if can_return { @list.detach(handle) } else { @list.remove(handle) }
}

// Ends the step that has begun, if any, so that the next edit begins another.
pub fn UndoList.end_step(edit self) {
  claim not @is_step_open() and @keeps_steps(old self)
  claim @undo_count() == (old self).undo_count() and identical(@list, old @list)
  claim @list.adds_and_releases_none(old @list) and @keeps_every_value(old self)

  @history.end_step()
}

// Takes back the latest step that isn't undone, even if it hasn't been ended, and returns whether
// there was one. It takes amortised logarithmic time for each of the step's edits.
pub fn UndoList.undo(edit self) -> Bool {
  claim result == ((old self).undo_count() > 0)
  claim if result {
    @undo_count() == (old self).undo_count() - 1 and not @is_step_open()
  } else {
    identical(self, old self)
  }

  claim @keeps_steps(old self) and @list.items == @versions()[@undo_count()]
  claim @list.adds_and_releases_none(old @list) and @keeps_every_value(old self)
  claim terminates
  claim never panics

  had_step = @history.replay_nearest(edit @list, :undo)
  @size = @list.size
  had_step
}

// Repeats the step that was undone most recently, and returns whether there was one. It takes
// amortised logarithmic time for each of the step's edits.
pub fn UndoList.redo(edit self) -> Bool {
  claim result == ((old self).redo_count() > 0)
  claim if result {
    @undo_count() == (old self).undo_count() + 1 and not @is_step_open()
  } else {
    identical(self, old self)
  }

  claim @keeps_steps(old self) and @list.items == @versions()[@undo_count()]
  claim @list.adds_and_releases_none(old @list) and @keeps_every_value(old self)
  claim terminates
  claim never panics

  had_step = @history.replay_nearest(edit @list, :redo)
  @size = @list.size
  had_step
}

// Forgets every step, and leaves the items as they are.
pub fn UndoList.clear_history(edit self) {
  claim @undo_count() == 0 and @redo_count() == 0 and not @is_step_open()
  claim @list.has_only_released(old @list) and @step_limit() == (old self).step_limit()
  claim every handle: Handle<T> { not @list.is_hidden(handle) }
  claim never panics

  @history.forget_all(edit @list)
}

// Starts the list afresh. It removes every item, forgets every step, drops their values and gives
// the memory back. It isn't an edit, and can't be undone. The old handles are refused for good.
pub fn UndoList.clear(edit self) {
  claim @list.items.is_empty() and @list.has_left_behind(old @list)
  claim @undo_count() == 0 and @redo_count() == 0 and not @is_step_open()
  claim @step_limit() == (old self).step_limit()
  claim never panics

  @list.clear()
  @history = History.new(@history.step_limit)
  @size = 0
}

// How many steps can be undone, including one that hasn't been ended.
pub fn UndoList.undo_count(self) -> Size { @history.undo_count }

// How many steps can be redone.
pub fn UndoList.redo_count(self) -> Size {
  claim @undo_count() + result == @versions().size - 1 <= @step_limit()

  @history.redo_count()
}

// The rest are OrderList's calls of the same names. Changing a value through `get` isn't an edit.

pub fn UndoList.is_empty(self) -> Bool { @list.is_empty() }

pub fn UndoList.has(self, handle: Handle<T>) -> Bool { @list.has(handle) }

pub fn UndoList.get(self, handle: Handle<T>) -> edit T fails StaleHandle { @list.get(handle) }

pub fn UndoList.is_before(self, a: Handle<T>, b: Handle<T>) -> Bool fails StaleHandle {
  @list.is_before(a, b)
}

pub fn UndoList.compare(self, a: Handle<T>, b: Handle<T>) -> Order fails StaleHandle {
  @list.compare(a, b)
}

pub fn UndoList.first(self) -> Handle<T>? { @list.first() }

pub fn UndoList.last(self) -> Handle<T>? { @list.last() }

pub fn UndoList.next(self, handle: Handle<T>) -> Handle<T>? fails StaleHandle { @list.next(handle) }

pub fn UndoList.previous(self, handle: Handle<T>) -> Handle<T>? fails StaleHandle {
  @list.previous(handle)
}

pub fn UndoList.handles(self) -> Handles<T> { @list.handles() }

pub fn UndoList.values(self) -> Values<T> { @list.values() }

// The claims above are written in terms of these definitions, which are never compiled.

// The list's items before the oldest step that's kept, and then after each step.
pub spec fn UndoList.versions(self) -> [List<Handle<T>>] { @history.versions }

pub spec fn UndoList.step_limit(self) -> Int { @history.step_limit }

// The value of an item that's in the list, or that a step can bring back.
pub spec fn UndoList.value_even_if_hidden(self, handle: Handle<T>) -> T? {
  @history.value_even_if_hidden(handle, @list)
}

// Whether the next edit joins the last step.
pub spec fn UndoList.is_step_open(self) -> Bool { @history.is_step_open }

pub spec fn UndoList.keeps_steps(self, before: UndoList<T>) -> Bool {
  @versions() == before.versions() and @step_limit() == before.step_limit()
}

// An edit has joined the step that had begun. Or it has begun one, and forgotten those that could
// be redone, and the oldest if there would be too many.
pub spec fn UndoList.has_recorded_edit(self, before: UndoList<T>) -> Bool {
  @is_step_open()
    and @versions() == before.history.past_after_edit() + [@list.items]
    and @step_limit() == before.step_limit()
}

// Every other item is just as it was before, unless it was hidden and has now been released.
pub spec fn UndoList.keeps_or_releases_all_but(
  self,
  changed: Handle<T>,
  before: UndoList<T>,
) -> Bool {
  every other: Handle<T> { other == changed or @keeps_or_releases(other, before) }
}

// An item is just as it was before, unless it was hidden and its handle has now expired.
pub spec fn UndoList.keeps_or_releases(self, handle: Handle<T>, before: UndoList<T>) -> Bool {
  @list.keeps_or_releases(handle, before.list)
    and (@list.has_expired(handle)
      or identical(@value_even_if_hidden(handle), before.value_even_if_hidden(handle)))
}

// Every item has the value that it had before, whether it's in the list or hidden.
pub spec fn UndoList.keeps_every_value(self, before: UndoList<T>) -> Bool {
  every handle: Handle<T> {
    identical(@value_even_if_hidden(handle), before.value_even_if_hidden(handle))
  }
}
