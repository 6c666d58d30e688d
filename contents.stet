// Where a list's values live, and how they come and go. It knows nothing of their order.
//
// While an item is in the list, its value is in the contents, at the item's slot. Every other slot
// holds none, so a copy of a list has its own items' values and no others.
//
// A value comes in by `store`. It leaves by `take_out`, which hides its item and hands the value to
// the caller, or else when a cleared list drops all of its contents. A plain removal then releases
// the item for good. A history keeps the value in a step instead, and may return it by `put_back`.
import ./arena { Arena, Handle }
import ./ring { Slot }

pub type Contents<T> = List<T?>

// The contents of an arena that's new or cleared. Its only slot is the ring's head.
pub inline fn empty<T>() -> Contents<T> { [none] }

// Gives its value to an item that the arena has just added, in a new slot or a vacant one.
pub inline fn store<T>(edit contents: Contents<T>, slot: Slot, take value: T) {
  if slot < contents.size { contents[slot] = some(value) } else { contents.push(some(value)) }
}

// The value itself, to read or to change, of the item that's using a slot.
pub fn value_at<T>(contents: Contents<T>, slot: Slot) -> edit T {
  contents[slot] else panic("a slot that's in use has a value")
}

// Hides an item, and returns its value.
pub inline fn take_out<T>(
  edit arena: Arena<T>,
  edit contents: Contents<T>,
  handle: Handle<T>,
) -> T {
  proved require are_contents_of(contents, arena) and arena.has(handle)
  claim are_contents_of(contents, arena) and arena.adds_and_releases_none(old arena)
  claim arena.is_hidden(handle) and arena.keeps_state_of_all_but(handle, old arena)
  claim identical(some(result), value_in(old contents, old arena, handle))
  claim every other: Handle<T> {
    other == handle
      or identical(value_in(contents, arena, other), value_in(old contents, old arena, other))
  }

  arena.hide(handle)
  contents[arena.slot(handle)].take() else panic("an item has a value")
}

// Brings a hidden item back with this value.
fn put_back<T>(edit arena: Arena<T>, edit contents: Contents<T>, handle: Handle<T>, take value: T) {
  proved require are_contents_of(contents, arena) and arena.is_hidden(handle)
  claim are_contents_of(contents, arena) and arena.adds_and_releases_none(old arena)
  claim identical(value_in(contents, arena, handle), some(old value))
  claim every other: Handle<T> {
    other == handle
      or identical(value_in(contents, arena, other), value_in(old contents, old arena, other))
  }

  arena.restore(handle)
  contents[arena.slot(handle)] = some(value)
}

// Hides some items, and returns their values in the set's order.
pub fn take_out_all<T>(
  edit arena: Arena<T>,
  edit contents: Contents<T>,
  handles: Set<Handle<T>>,
) -> List<T> {
  proved require are_contents_of(contents, arena) and every handle in handles { arena.has(handle) }
  claim are_contents_of(contents, arena) and arena.adds_and_releases_none(old arena)
  claim result.size == handles.size
  claim every handle: Handle<T> {
    arena.has(handle) == ((old arena).has(handle) and not handles.has(handle))
  }

  claim every handle: Handle<T> {
    if handles.has(handle) {
      identical(value_among(result, handles, handle), value_in(old contents, old arena, handle))
    } else {
      identical(value_in(contents, arena, handle), value_in(old contents, old arena, handle))
    }
  }

  var values = List<T>()
  values.reserve(handles.size)
  for i in 0..handles.size {
    invariant are_contents_of(contents, arena) and arena.adds_and_releases_none(old arena)
    invariant values.size == i
    invariant every handle: Handle<T> {
      if handles.position(handle) is some(at) and at < i {
        not arena.has(handle)
          and identical(some(values[at]), value_in(old contents, old arena, handle))
      } else {
        identical(value_in(contents, arena, handle), value_in(old contents, old arena, handle))
      }
    }

    values.push(take_out(edit arena, edit contents, handles.key_at(i)))
  }

  values
}

// Brings some hidden items back, with values that are in the set's order.
pub fn put_back_all<T>(
  edit arena: Arena<T>,
  edit contents: Contents<T>,
  handles: Set<Handle<T>>,
  take values: List<T>,
) {
  proved require are_contents_of(contents, arena) and values.size == handles.size
  proved require every handle in handles { arena.is_hidden(handle) }
  claim are_contents_of(contents, arena) and arena.adds_and_releases_none(old arena)
  claim every handle: Handle<T> {
    arena.has(handle) == ((old arena).has(handle) or handles.has(handle))
  }

  claim every handle: Handle<T> {
    if handles.has(handle) {
      identical(value_in(contents, arena, handle), value_among(old values, handles, handle))
    } else {
      identical(value_in(contents, arena, handle), value_in(old contents, old arena, handle))
    }
  }

  for i, value in take values {
    invariant are_contents_of(contents, arena) and arena.adds_and_releases_none(old arena)
    invariant every handle: Handle<T> {
      if handles.position(handle) is some(at) and at < i {
        identical(value_in(contents, arena, handle), some((old values)[at]))
      } else {
        identical(value_in(contents, arena, handle), value_in(old contents, old arena, handle))
      }
    }

    put_back(edit arena, edit contents, handles.key_at(i), value)
  }
}

// The claims above are written in terms of these definitions, which are never compiled.

// Whether there's a value in each slot that's in use, and in no other.
pub spec fn are_contents_of<T>(contents: [T?], arena: Arena<T>) -> Bool {
  contents.size == arena.slot_count and every slot: Slot {
    if slot < contents.size { (contents[slot] is not none) == arena.is_in_use(slot) }
  }
}

// The value of an item that's in the list.
pub spec fn value_in<T>(contents: [T?], arena: Arena<T>, handle: Handle<T>) -> T? {
  if arena.has(handle) and arena.slot(handle) < contents.size {
    contents[arena.slot(handle)]
  } else {
    none
  }
}

// An item's value, among values that are in the order of a set of items.
pub spec fn value_among<T>(values: [T], handles: Set<Handle<T>>, handle: Handle<T>) -> T? {
  if handles.position(handle) is some(at) { values.get(at) } else { none }
}
