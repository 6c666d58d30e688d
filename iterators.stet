// The iterators that OrderList's `handles` and `values` return.
part of orderlist

import ./ring { Cursor }

// The cursor is at the item that comes next, or at the head once there are no more.
pub type Handles<T> { list: read OrderList<T>, cursor: Cursor }
  claim @list.chain.ring.is_on(@cursor)

pub spec fn Handles.remaining(self) -> [Handle<T>] {
  if @cursor.slot == head { [] } else { @list.items[@list.chain.ring.position(@cursor.slot) - 1..] }
}

pub Handles<T> is Iterator {
  fn next(edit self) -> Handle<T>? {
    claim result == (old self).remaining().first()
    claim if result is some(handle) { (old self).remaining() == [handle] + @remaining() }
    claim if result is none { @remaining().is_empty() }
    claim never panics

    slot = try @next_slot()
    @list.arena.handle_at(slot)
  }
}

fn Handles.next_slot(edit self) -> Slot? {
  slot = @cursor.slot
  if slot == head { return none }
  @cursor = @list.chain.ring.advance(@cursor)
  slot
}

pub type Values<T> { handles: Handles<T> }

pub spec fn Values.walks(self, list: OrderList<T>) -> Bool { identical(@handles.list, list) }

// The handles of the values that are still to come.
pub spec fn Values.handles_left(self) -> [Handle<T>] { @handles.remaining() }

pub Values<T> is Iterator {
  fn next(edit self) -> read T? {
    spec list = old @handles.list
    spec left = (old self).handles_left()

    claim (result is none) == left.is_empty()
    claim if result is some(value) { identical(some(value), list.value_of(left[0])) }
    claim @walks(list) and @handles_left() == left[min(1, left.size)..]
    claim never panics

    slot = try @handles.next_slot()
    prove list.arena.has(left[0]) and list.arena.slot(left[0]) == slot
    contents.value_at(@handles.list.contents, slot)
  }
}
