// Rules about several calls, written as functions that make those calls as a user would. This file
// is only here for its proofs, and the package's users can't import it.
import ./orderlist { Handle, Order, OrderList, Place, UndoList }

// A walk by `first` and `next` meets every item, in order from the front.
pub fn walk(list: OrderList<Text>) -> List<Handle<Text>> {
  claim succeeds
  claim terminates
  claim if succeeds { result == list.items }
  claim if succeeds {
    every handle: Handle<Text> { list.has(handle) == result.has(handle) }
  }

  var met = List<Handle<Text>>(), at = list.first()
  while at is some(handle) {
    invariant at == list.items.get(met.size)
    decreases list.size - met.size

    met.push(handle)
    at = list.next(handle)
  }

  met
}

// A loop over `handles` meets the same items in the same order.
pub fn walk_handles(list: OrderList<Text>) -> List<Handle<Text>> {
  claim result == list.items

  var met = List<Handle<Text>>()
  for handle in list.handles() { met.push(handle) }
  met
}

// A loop over `values` meets each of those items' values, and nothing else.
pub fn walk_values(list: OrderList<Text>) -> List<Text> {
  claim result.size == list.size
  claim every i, value in result { list.value_of(list.items[i]) == some(value) }

  var met = List<Text>()
  for value in list.values() {
    invariant _rest.walks(list) and _rest.handles_left() == list.items[met.size..]

    met.push(value)
  }

  met
}

// Comparing two items agrees with where a walk meets them.
pub fn compare_by_position(list: OrderList<Text>, i: Size, j: Size) -> Bool {
  require i < list.size and j < list.size
  claim succeeds and result == (i < j)

  met = walk(list)
  list.is_before(met[i], met[j])
}

pub fn order_by_position(list: OrderList<Text>, i: Size, j: Size) -> Order {
  require i < list.size and j < list.size
  claim succeeds and result == if i < j { :earlier } else if i == j { :same } else { :later }

  met = walk(list)
  list.compare(met[i], met[j])
}

// What can be done to one item.
pub type Change =
  | insert(Text, Place<Text>)
  | move(Handle<Text>, Place<Text>)
  | remove(Handle<Text>)
  | overwrite(Handle<Text>, Text)

// Makes a change, unless the list refuses it.
fn attempt(edit list: OrderList<Text>, change: Change) {
  claim every handle: Handle<Text> {
    (change is :remove(other) | :overwrite(other, _) and other == handle)
      or (old list).value_of(handle) is none
      or list.value_of(handle) == (old list).value_of(handle)
  }

  match change {
    :insert(value, place) => _ = list.insert(value, place) catch _ { return }
    :move(handle, place) => list.move(handle, place) catch _ { return }
    :remove(handle) => _ = list.remove(handle) catch _ { return }
    :overwrite(handle, value) => write_value(edit list, handle, value) catch _ { return }
  }
}

// Whatever can be done to an OrderList.
pub type Action = change(Change) | clear

fn act(edit list: OrderList<Text>, action: Action) {
  claim every handle: Handle<Text> {
    if (old list).has_expired(handle) { list.has_expired(handle) }
  }

  match action {
    :change(change) => attempt(edit list, change)
    :clear => list.clear()
  }
}

// A removed item never comes back.
pub fn remove_then_act(edit list: OrderList<Text>, handle: Handle<Text>, actions: [Action]) {
  claim succeeds == (old list).has(handle)
  claim not list.has(handle)

  _ = list.remove(handle)
  for action in actions {
    invariant list.has_expired(handle)

    act(edit list, action)
  }
}

// No item comes back once its list is cleared, however often it's changed and cleared again.
pub fn clear_then_act(edit list: OrderList<Text>, handle: Handle<Text>, actions: [Action]) {
  proved require list.has_issued(handle)
  claim not list.has(handle)

  list.clear()
  for action in actions {
    invariant list.has_expired(handle)

    act(edit list, action)
  }
}

// A handle finds the value that was inserted, until that item is removed or overwritten.
pub fn insert_then_change(
  edit list: OrderList<Text>,
  value: Text,
  place: Place<Text>,
  changes: [Change],
) -> Text {
  claim succeeds == ((old list).has_place(place) and not (old list).is_full())
  claim if succeeds { result == value }

  handle = list.insert(value, place)
  for change in changes {
    invariant list.value_of(handle) == some(value)

    if change is :remove(other) | :overwrite(other, _) and other == handle { continue }
    attempt(edit list, change)
  }

  list.get(handle)
}

// Two items keep their order when another is inserted, moved or removed.
pub fn insert_another(
  edit list: OrderList<Text>,
  a: Handle<Text>,
  b: Handle<Text>,
  place: Place<Text>,
) {
  require list.has(a) and list.has(b)
  claim list.has(a) and list.has(b)
  claim (list.position(a) < list.position(b)) == ((old list).position(a) < (old list).position(b))

  _ = list.insert("another", place)
}

pub fn move_another(
  edit list: OrderList<Text>,
  a: Handle<Text>,
  b: Handle<Text>,
  other: Handle<Text>,
  place: Place<Text>,
) {
  require list.has(a) and list.has(b) and other != a and other != b
  claim list.has(a) and list.has(b)
  claim (list.position(a) < list.position(b)) == ((old list).position(a) < (old list).position(b))

  spec from = list.position(other)
  spec to = list.index_of(place) - (if from < list.index_of(place) { 1 } else { 0 })
  spec a_moves_to = shifted(list.position(a), from, to)
  spec b_moves_to = shifted(list.position(b), from, to)
  list.move(other, place)
  prove list.items[a_moves_to] == a and list.items[b_moves_to] == b
  prove list.position(a) == a_moves_to and list.position(b) == b_moves_to
}

// Where the item at a position is once another has moved from one position to another.
spec fn shifted(position: Int, from: Int, to: Int) -> Int {
  closed_up = if position > from { position - 1 } else { position }
  if closed_up >= to { closed_up + 1 } else { closed_up }
}

pub fn remove_another(
  edit list: OrderList<Text>,
  a: Handle<Text>,
  b: Handle<Text>,
  other: Handle<Text>,
) {
  require list.has(a) and list.has(b) and other != a and other != b
  claim list.has(a) and list.has(b)
  claim (list.position(a) < list.position(b)) == ((old list).position(a) < (old list).position(b))

  _ = list.remove(other)
}

// An item that's moved after another is the next that a walk meets.
pub fn move_after(
  edit list: OrderList<Text>,
  handle: Handle<Text>,
  other: Handle<Text>,
) -> Handle<Text>? {
  require list.has(handle) and list.has(other) and handle != other
  claim succeeds and result == handle

  spec at = list.position(other) - Int(list.position(handle) < list.position(other))
  list.move(handle, :after(other))
  prove list.items[at] == other and list.items[at + 1] == handle
  list.next(other)
}

// An item that's moved before another is the last that a walk meets before that one.
pub fn move_before(
  edit list: OrderList<Text>,
  handle: Handle<Text>,
  other: Handle<Text>,
) -> Handle<Text>? {
  require list.has(handle) and list.has(other) and handle != other
  claim succeeds and result == handle

  spec at = list.position(other) - Int(list.position(handle) < list.position(other))
  list.move(handle, :before(other))
  prove list.items[at] == handle and list.items[at + 1] == other
  prove list.position(other) == at + 1
  list.previous(other)
}

// `get` lends a place, so it can't have claims of its own.
pub fn read_value(list: OrderList<Text>, handle: Handle<Text>) -> Text {
  claim succeeds == list.has(handle)
  claim if succeeds { some(result) == list.value_of(handle) }
  claim never panics

  list.get(handle)
}

// Writing through `get` changes that item's value, and no other value or position.
pub fn write_value(edit list: OrderList<Text>, handle: Handle<Text>, value: Text) {
  claim succeeds == (old list).has(handle)
  claim if fails { identical(list, old list) }
  claim if succeeds { list.value_of(handle) == some(value) }
  claim list.items == (old list).items and list.keeps_all_but(handle, old list)
  claim never panics

  list.get(handle) = value
}

// The rest are about a list that keeps a history.

fn attempt_undoable(edit list: UndoList<Text>, change: Change) {
  match change {
    :insert(value, place) => _ = list.insert(value, place) catch _ { return }
    :move(handle, place) => list.move(handle, place) catch _ { return }
    :remove(handle) => _ = list.remove(handle) catch _ { return }
    :overwrite(handle, value) => write_undoable(edit list, handle, value) catch _ { return }
  }
}

fn write_undoable(edit list: UndoList<Text>, handle: Handle<Text>, value: Text) {
  claim if fails { identical(list, old list) }
  claim list.list.keeps_all_but(handle, (old list).list)
    and list.keeps_or_releases_all_but(handle, old list)

  list.get(handle) = value
}

// Makes some changes in a step of their own, which only begins if one of them is an edit.
fn make_step(edit list: UndoList<Text>, changes: [Change]) {
  claim start_of_step(list) == (old list).list.items

  list.end_step()
  for change in changes {
    invariant start_of_step(list) == (old list).list.items

    attempt_undoable(edit list, change)
  }
}

spec fn start_of_step(list: UndoList<Text>) -> [Handle<Text>] {
  list.versions()[list.undo_count() - Int(list.is_step_open())]
}

// Whatever a step did, undoing it gives the items that came before, and redoing it those after.
pub fn change_then_undo(
  edit list: UndoList<Text>,
  changes: [Change],
) -> (UndoList<Text>, UndoList<Text>) {
  claim if list.is_step_open() {
    result.0.list.items == (old list).list.items and result.1.list.items == list.list.items
  }

  make_step(edit list, changes)
  var undone = copy list
  _ = undone.undo()
  var redone = copy undone
  _ = redone.redo()
  (undone, redone)
}

// Whatever can be done to an UndoList.
pub type UndoListAction = change(Change) | end_step | undo | redo | clear_history | clear

fn act_undoable(edit list: UndoList<Text>, action: UndoListAction) {
  claim every handle: Handle<Text> {
    if (old list).list.has_expired(handle) { list.list.has_expired(handle) }
  }

  claim every handle: Handle<Text> {
    (action is :change(:overwrite(other, _)) and other == handle)
      or (old list).value_even_if_hidden(handle) is none
      or list.list.has_expired(handle)
      or list.value_even_if_hidden(handle) == (old list).value_even_if_hidden(handle)
  }

  match action {
    :change(change) => attempt_undoable(edit list, change)
    :end_step => list.end_step()
    :undo => _ = list.undo()
    :redo => _ = list.redo()
    :clear_history => list.clear_history()
    :clear => list.clear()
  }
}

// Whatever is removed, undone, redone, forgotten or cleared, a handle finds its own value or is
// refused.
pub fn insert_then_act(
  edit list: UndoList<Text>,
  value: Text,
  place: Place<Text>,
  actions: [UndoListAction],
) -> Text {
  claim if succeeds { result == value }

  handle = list.insert(value, place)
  for action in actions {
    invariant list.list.has_expired(handle) or list.value_even_if_hidden(handle) == some(value)

    if action is :change(:overwrite(other, _)) and other == handle { continue }
    act_undoable(edit list, action)
  }

  list.get(handle)
}

// A copy of `list` refuses the handle of an item that was out, however it's changed and cleared.
pub fn snapshot_then_act(
  list: UndoList<Text>,
  handle: Handle<Text>,
  actions: [Action],
) -> OrderList<Text> {
  proved require list.list.has_issued(handle) and not list.has(handle)
  claim not result.has(handle) and result.value_of(handle) is none

  var snapshot = copy list.list
  for action in actions {
    invariant snapshot.is_hidden(handle) or snapshot.has_expired(handle)

    act(edit snapshot, action)
  }

  snapshot
}

// Whatever a list has been through, comparing two items agrees with where a walk meets them.
pub fn compare_undoable(list: UndoList<Text>, i: Size, j: Size) -> (Bool, Order)? {
  claim succeeds and (result is not none) == (i < list.size and j < list.size)
  claim if succeeds and result is some((is_before, order)) {
    is_before == (i < j) and order == if i < j { :earlier } else if i == j { :same } else { :later }
  }

  var met = List<Handle<Text>>()
  for handle in list.handles() { met.push(handle) }
  prove met == list.list.items
  a = try met.get(i)
  b = try met.get(j)
  (list.is_before(a, b), list.compare(a, b))
}
