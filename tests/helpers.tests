// What the tests in this folder share. Like them, it sees only what the package's users do.
import orderlist { Handle, OrderList, Place, StaleHandle, UndoList }

// A list's values, from the front.
pub fn walk(list: OrderList<Text>) -> Text { list.values().map(name => copy name).join(" ") }

// How many steps can be undone, and how many redone.
pub fn counts(list: UndoList<Text>) -> (Int, Int) { (list.undo_count(), list.redo_count()) }

// Every call with this handle is refused, and changes nothing.
pub fn expect_refused(edit list: OrderList<Text>, gone: Handle<Text>) {
  before = walk(list)
  expect not list.has(gone) and not list.handles().has(gone)
  for call in calls_with(gone, list.first()) {
    expect call.make(edit list) fails StaleHandle {}
    expect walk(list) == before
  }
}

// The same for a list with a history, whose steps don't change either.
pub fn expect_refused_undoable(edit list: UndoList<Text>, gone: Handle<Text>) {
  before = (walk(list.list), counts(list))
  expect not list.has(gone) and not list.handles().has(gone)
  for call in calls_with(gone, list.first()) {
    expect call.make_undoable(edit list) fails StaleHandle {}
    expect (walk(list.list), counts(list)) == before
  }
}

type Call =
  | get(Handle<Text>)
  | next(Handle<Text>)
  | previous(Handle<Text>)
  | is_before(Handle<Text>, Handle<Text>)
  | compare(Handle<Text>, Handle<Text>)
  | insert(Place<Text>)
  | move(Handle<Text>, Place<Text>)
  | remove(Handle<Text>)

// Each way to pass a handle to a call: alone, twice, and with a live one if the list has any.
fn calls_with(gone: Handle<Text>, live: Handle<Text>?) -> List<Call> {
  var calls: List<Call> = [
    :get(gone),
    :next(gone),
    :previous(gone),
    :insert(:before(gone)),
    :insert(:after(gone)),
    :move(gone, :front),
    :remove(gone),
  ]

  other = live else gone
  for (a, b) in [(gone, gone), (gone, other), (other, gone)] {
    calls.append([:is_before(a, b), :compare(a, b), :move(a, :before(b)), :move(a, :after(b))])
  }

  calls
}

fn Call.make(self, edit list: OrderList<Text>) {
  match self {
    :get(handle) => _ = list.get(handle)
    :next(handle) => _ = list.next(handle)
    :previous(handle) => _ = list.previous(handle)
    :is_before(a, b) => _ = list.is_before(a, b)
    :compare(a, b) => _ = list.compare(a, b)
    :insert(place) => _ = list.insert("cloud", place)
    :move(handle, place) => list.move(handle, place)
    :remove(handle) => _ = list.remove(handle)
  }
}

fn Call.make_undoable(self, edit list: UndoList<Text>) {
  match self {
    :get(handle) => _ = list.get(handle)
    :next(handle) => _ = list.next(handle)
    :previous(handle) => _ = list.previous(handle)
    :is_before(a, b) => _ = list.is_before(a, b)
    :compare(a, b) => _ = list.compare(a, b)
    :insert(place) => _ = list.insert("cloud", place)
    :move(handle, place) => list.move(handle, place)
    :remove(handle) => _ = list.remove(handle)
  }
}
