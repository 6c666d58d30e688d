// A list that keeps its own history. It has all of OrderList's calls, and can undo and redo.
//
// An edit is an insert, a removal, or a move that changes the order. A step begins with an edit,
// and gathers edits until `end_step` or `undo`. While an item is out of the list its handle is
// refused, and it comes back under the same handle, with the value that it had when it left.
import ./arena { Full, Handle, StaleHandle }
import ./history { History, StepLimit }
import ./orderlist { Handles, Order, OrderList, Place, Values }

// A removal both returns a value and keeps it, so the values have to be ones that can be copied.
pub type UndoList<T: Copy> {
  pub readonly list: OrderList<T>,  // The items as they are now, for code that only reads a list.
  history: History<T>,
  pub readonly size: Size,
}

// An empty list that keeps at most this many steps. To begin one more, it forgets the oldest.
pub fn UndoList.new(step_limit: StepLimit) -> UndoList<T> {
  UndoList { list: OrderList.new(), history: History.new(step_limit), size: 0 }
}

// Adds an item, in amortised logarithmic time. Its handle is one that this list has never returned
// before.
pub fn UndoList.insert(edit self, take value: T, place: Place<T>) -> Handle<T>
    fails StaleHandle | Full {
  handle = @list.insert(value, place)
  anchor = @list.anchor_of(handle)
  @history.open_step(edit @list)
  @history.record_insert(handle, anchor, @list.items)
  @size = @list.size
  handle
}

// Moves an item, in amortised logarithmic time. It's only an edit if it changes the order.
pub fn UndoList.move(edit self, handle: Handle<T>, place: Place<T>) fails StaleHandle {
  old_anchor = @list.anchor_of(handle)
  @list.move(handle, place)
  new_anchor = @list.anchor_of(handle)
  if new_anchor == old_anchor { return }

  @history.open_step(edit @list)
  @history.record_move(handle, old_anchor, new_anchor, @list.items)
}

// Removes an item and returns its value, in amortised constant time. The list keeps a copy for as
// long as a step can bring the item back.
pub fn UndoList.remove(edit self, handle: Handle<T>) -> T fails StaleHandle {
  anchor = @list.anchor_of(handle)
  @history.open_step(edit @list)
  can_return = @history.record_removal(handle, anchor)
  @size -= 1
  if not can_return { return @list.remove(handle) }

  value = copy @list.get(handle)
  @list.hide(handle)
  value
}

// Ends the step that has begun, if any, so that the next edit begins another.
pub fn UndoList.end_step(edit self) { @history.end_step() }

// Takes back the latest step that isn't undone, even if it hasn't been ended, and returns whether
// there was one. It takes amortised logarithmic time for each of the step's edits.
pub fn UndoList.undo(edit self) -> Bool {
  had_step = @history.undo(edit @list)
  @size = @list.size
  had_step
}

// Repeats the step that was undone most recently, and returns whether there was one. It takes
// amortised logarithmic time for each of the step's edits.
pub fn UndoList.redo(edit self) -> Bool {
  had_step = @history.redo(edit @list)
  @size = @list.size
  had_step
}

// Forgets every step, and leaves the items as they are.
pub fn UndoList.clear_history(edit self) { @history.clear(edit @list) }

// How many steps can be undone, including one that hasn't been ended.
pub fn UndoList.undo_count(self) -> Size { @history.undo_count }

// How many steps can be redone.
pub fn UndoList.redo_count(self) -> Size { @history.redo_count() }

// The rest are OrderList's calls of the same names. Changing a value through `get` isn't an edit.

pub fn UndoList.is_empty(self) -> Bool { @list.is_empty() }

pub fn UndoList.has(self, handle: Handle<T>) -> Bool { @list.has(handle) }

pub fn UndoList.get(self, handle: Handle<T>) -> edit T fails StaleHandle { @list.get(handle) }

pub fn UndoList.is_before(self, a: Handle<T>, b: Handle<T>) -> Bool fails StaleHandle {
  @list.is_before(a, b)
}

pub fn UndoList.compare(self, a: Handle<T>, b: Handle<T>) -> Order fails StaleHandle {
  @list.compare(a, b)
}

pub fn UndoList.first(self) -> Handle<T>? { @list.first() }

pub fn UndoList.last(self) -> Handle<T>? { @list.last() }

pub fn UndoList.next(self, handle: Handle<T>) -> Handle<T>? fails StaleHandle { @list.next(handle) }

pub fn UndoList.previous(self, handle: Handle<T>) -> Handle<T>? fails StaleHandle {
  @list.previous(handle)
}

pub fn UndoList.handles(self) -> Handles<T> { @list.handles() }

pub fn UndoList.values(self) -> Values<T> { @list.values() }
