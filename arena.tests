// Takes an item out for good, as a list's `remove` does.
fn Arena.remove(edit self, handle: Handle<T>) fails StaleHandle {
  _ = @slot_of(handle)
  @hide(handle)
  @release(handle)
}

test "a removed item isn't mistaken for the one that takes its slot" {
  var arena = Arena<Text>.new(max_slots)
  sun = arena.add()
  arena.remove(sun)
  moon = arena.add()
  expect moon.address() == sun.address() and moon != sun
  expect arena.remove(sun) fails StaleHandle {}
  expect arena.has(moon) and arena.handle_at(arena.slot(moon)) == moon
}

test "no generations are kept until an item is removed" {
  var arena = Arena<Int>.new(max_slots)
  handles = List.filled_by(3, _ => arena.add())
  expect arena.generations.is_empty() and handles.all(handle => arena.has(handle))
  arena.remove(handles[1])
  expect handles.map(handle => arena.has(handle)) == [true, false, true]
  expect arena.has(arena.add()) and arena.has(arena.add())
}

test "a steady turnover of items needs no more slots" {
  var arena = Arena<Int>.new(2)
  for _ in 0..1000 { expect arena.remove(arena.add()) succeeds }
}

test "a full arena refuses an item until another is removed" {
  var arena = Arena<Int>.new(3)
  first = arena.add()
  _ = arena.add()
  expect arena.add() fails Full {}
  arena.remove(first)
  expect arena.has(arena.add())
}

// It takes two billion items to get here, so this starts just short of the limit.
test "a slot is retired before its generation can wrap around" {
  var arena = Arena<Int>.new(max_slots)
  first = arena.add()
  arena.remove(first)
  arena.generations[arena.slot(first)] = retired - 2
  last = arena.add()
  expect last.address() == first.address()
  arena.remove(last)
  expect arena.add().address() != first.address()
  expect not arena.has(first) and not arena.has(last)
}

test "a hidden item is refused, and keeps its slot until it's restored" {
  var arena = Arena<Text>.new(3)
  sun = arena.add()
  arena.hide(sun)
  expect not arena.has(sun) and arena.add().address() != sun.address()
  expect arena.remove(sun) fails StaleHandle {}
  expect arena.add() fails Full {}

  arena.restore(sun)
  expect arena.has(sun) and arena.handle_at(arena.slot(sun)) == sun
}

test "a released item's slot is reused under another handle" {
  var arena = Arena<Text>.new(2)
  sun = arena.add()
  arena.hide(sun)
  arena.release(sun)
  moon = arena.add()
  arena.hide(moon)
  expect moon != sun and not arena.has(sun)
  arena.restore(moon)
  expect arena.has(moon) and not arena.has(sun)
}

test "a slot's last item can be hidden and restored, and retires the slot once it's released" {
  var arena = Arena<Int>.new(2)
  first = arena.add()
  arena.remove(first)
  arena.generations[arena.slot(first)] = retired - 2
  last = arena.add()
  arena.hide(last)
  arena.restore(last)
  expect arena.has(last)

  arena.hide(last)
  arena.release(last)
  expect arena.add() fails Full {}
}

test "a handle is only taken for an item if it has that item's address and stamp" {
  var arena = Arena<Int> {
    ..Arena<Int>.new(max_slots),
    base: 4 * per_generation + 3,
    last_address: 3,
  }

  sun = arena.add()
  if each(false, true) { arena.remove(arena.add()) }
  expect arena.slot(sun) == 1 and sun.address() == 4 and arena.handle_at(1) == sun

  stamps: [u64; 5] = [0, 2, 4, 6, 0xffff_fffe]
  addresses: [u64; 6] = [1, 2, 3, 4, 5, 0xffff_ffff]
  for stamp in stamps {
    for address in addresses {
      handle = Handle<Int> { bits: stamp * per_generation + address }
      expect arena.has(handle) == (handle == sun)
    }
  }
}

// Adds an item, as if its slot had held this many others first.
fn Arena.add_after_turns(edit self, turns: u32) -> Handle<T> {
  first = @add()
  @remove(first)
  @generations[@slot(first)] = 2 * turns - 1
  @add()
}

// Fills an arena, and checks that none of the old handles comes back. They gain the new ones.
fn expect_room_for(count: Int, edit arena: Arena<Int>, edit issued: List<Handle<Int>>) {
  added = List.filled_by(count, _ => arena.add())
  expect arena.add() fails Full {}
  expect added.all(handle => arena.has(handle) and not issued.has(handle))
  expect issued.all(handle => not arena.has(handle))

  // A handle is checked another way once there are generations.
  arena.hide(added[0])
  expect issued.all(handle => not arena.has(handle))
  arena.restore(added[0])
  issued.extend(added)
}

test "clearing frees every slot, and no handle from before it comes back" {
  var arena = Arena<Int>.new(4), issued = List.filled_by(3, _ => arena.add())
  if each(false, true) { arena.hide(issued[0]) }
  if each(false, true) { arena.remove(issued[1]) }
  for _ in 0..3 {
    for _ in 0..each(1, 2) { arena.clear() }
    expect arena.slot_count == 1 and arena.generations.is_empty()
    expect_room_for(3, edit arena, edit issued)
  }
}

test "a slot that has used up its generations doesn't spoil a cleared arena" {
  var arena = Arena<Int>.new(4), issued = List.filled_by(3, _ => arena.add())
  turns: u32 = each((1 << 30) - 4, (1 << 30) - 3, (1 << 30) - 2, (1 << 31) - 3)

  // The arena is smaller now than it has been, and the older addresses have to be skipped too.
  arena.clear()
  busy = arena.add_after_turns(turns)
  issued.push(busy)
  if each(false, true) { arena.remove(busy) }
  for _ in 0..4 {
    arena.clear()
    expect_room_for(3, edit arena, edit issued)
  }

  expect arena.origin() == 3
}

test "a slot lasts for 2^30 items at the highest floor, and is retired until the next clearing" {
  var arena = Arena<Int>.new(2), issued = List<Handle<Int>>()
  issued.push(arena.add_after_turns((1 << 30) - 2))
  arena.clear()
  expect arena.floor() == floor_limit - 2

  issued.push(arena.add_after_turns((1 << 30) - 2))
  arena.remove(issued[1])
  issued.push(arena.add())
  arena.remove(issued[2])
  expect arena.add() fails Full {}

  arena.clear()
  expect_room_for(1, edit arena, edit issued)
}

test "an arena that runs out of addresses loses room, and never wraps around" {
  origin: Address = 0xffff_fffb
  var arena = Arena<Int> { ..Arena<Int>.new(4), base: u64(origin), last_address: origin }
  var issued = List<Handle<Int>>()
  for room in [3, 2, 1] {
    issued.push(arena.add_after_turns(1 << 30))
    arena.clear()
    var filled = copy arena, seen = copy issued
    expect_room_for(room, edit filled, edit seen)
  }

  issued.push(arena.add_after_turns(1 << 30))
  for _ in 0..2 {
    arena.clear()
    expect arena.add() fails Full {}
    expect issued.all(handle => not arena.has(handle))
  }
}

pub fn arena_at_highest_floor() -> Arena<Text> {
  Arena { ..Arena<Text>.new(max_slots), base: (floor_limit - 2) * per_generation }
}
