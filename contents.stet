// Moves items' values out of a list's contents as their slots are hidden, and back in as they're
// restored. It knows nothing of their order.
import ./arena { Arena, Handle }
import ./ring { Slot }

// Hides an item, and returns its value.
pub fn hide<T>(edit arena: Arena<T>, edit contents: List<T?>, handle: Handle<T>) -> T {
  proved require are_contents_of(contents, arena) and arena.has(handle)
  claim are_contents_of(contents, arena) and arena.holds_same_items(old arena)
  claim arena.is_hidden(handle) and arena.keeps_all_but(handle, old arena)
  claim identical(some(result), value_in(old contents, old arena, handle))
  claim every other: Handle<T> {
    other == handle
      or identical(value_in(contents, arena, other), value_in(old contents, old arena, other))
  }

  arena.hide(handle)
  contents[arena.slot(handle)].take() else panic("an item has a value")
}

// Brings a hidden item back with this value.
fn restore<T>(edit arena: Arena<T>, edit contents: List<T?>, handle: Handle<T>, take value: T) {
  proved require are_contents_of(contents, arena) and arena.is_hidden(handle)
  claim are_contents_of(contents, arena) and arena.holds_same_items(old arena)
  claim identical(value_in(contents, arena, handle), some(old value))
  claim every other: Handle<T> {
    other == handle
      or identical(value_in(contents, arena, other), value_in(old contents, old arena, other))
  }

  arena.restore(handle)
  contents[arena.slot(handle)] = some(value)
}

// Hides some items, and returns their values in the set's order.
pub fn hide_all<T>(
  edit arena: Arena<T>,
  edit contents: List<T?>,
  handles: Set<Handle<T>>,
) -> List<T> {
  proved require are_contents_of(contents, arena) and every handle in handles { arena.has(handle) }
  claim are_contents_of(contents, arena) and arena.holds_same_items(old arena)
  claim result.size == handles.size
  claim every handle: Handle<T> {
    arena.has(handle) == ((old arena).has(handle) and not handles.has(handle))
  }

  claim every handle: Handle<T> {
    if handles.has(handle) {
      identical(value_among(result, handles, handle), value_in(old contents, old arena, handle))
    } else {
      identical(value_in(contents, arena, handle), value_in(old contents, old arena, handle))
    }
  }

  var values = List<T>()
  values.reserve(handles.size)
  for i in 0..handles.size {
    invariant are_contents_of(contents, arena) and arena.holds_same_items(old arena)
    invariant values.size == i
    invariant every handle: Handle<T> {
      if handles.position(handle) is some(at) and at < i {
        not arena.has(handle)
          and identical(some(values[at]), value_in(old contents, old arena, handle))
      } else {
        identical(value_in(contents, arena, handle), value_in(old contents, old arena, handle))
      }
    }

    values.push(hide(edit arena, edit contents, handles.key_at(i)))
  }

  values
}

// Brings some hidden items back, with values that are in the set's order.
pub fn restore_all<T>(
  edit arena: Arena<T>,
  edit contents: List<T?>,
  handles: Set<Handle<T>>,
  take values: List<T>,
) {
  proved require are_contents_of(contents, arena) and values.size == handles.size
  proved require every handle in handles { arena.is_hidden(handle) }
  claim are_contents_of(contents, arena) and arena.holds_same_items(old arena)
  claim every handle: Handle<T> {
    arena.has(handle) == ((old arena).has(handle) or handles.has(handle))
  }

  claim every handle: Handle<T> {
    if handles.has(handle) {
      identical(value_in(contents, arena, handle), value_among(old values, handles, handle))
    } else {
      identical(value_in(contents, arena, handle), value_in(old contents, old arena, handle))
    }
  }

  for i, value in take values {
    invariant are_contents_of(contents, arena) and arena.holds_same_items(old arena)
    invariant every handle: Handle<T> {
      if handles.position(handle) is some(at) and at < i {
        identical(value_in(contents, arena, handle), some((old values)[at]))
      } else {
        identical(value_in(contents, arena, handle), value_in(old contents, old arena, handle))
      }
    }

    restore(edit arena, edit contents, handles.key_at(i), value)
  }
}

// The claims above are written in terms of these definitions, which are never compiled.

// Whether there's a value in each slot that's in use, and in no other.
pub spec fn are_contents_of<T>(contents: [T?], arena: Arena<T>) -> Bool {
  contents.size == arena.slot_count and every slot: Slot {
    if slot < contents.size { (contents[slot] is not none) == arena.is_in_use(slot) }
  }
}

pub spec fn value_in<T>(contents: [T?], arena: Arena<T>, handle: Handle<T>) -> T? {
  if arena.has(handle) and arena.slot(handle) < contents.size {
    contents[arena.slot(handle)]
  } else {
    none
  }
}

// An item's value, among values that are in the order of a set of items.
pub spec fn value_among<T>(values: [T], handles: Set<Handle<T>>, handle: Handle<T>) -> T? {
  if handles.position(handle) is some(at) { values.get(at) } else { none }
}
