test "a removed item isn't mistaken for the one that takes its slot" {
  var arena = Arena<Text>.new(max_slots)
  sun = arena.add()
  arena.remove(sun)
  moon = arena.add()
  expect moon.address() == sun.address() and moon != sun
  expect arena.remove(sun) fails StaleHandle {}
  expect arena.has(moon) and arena.handle_at(arena.slot(moon)) == moon
}

test "no generations are kept until an item is removed" {
  var arena = Arena<Int>.new(max_slots)
  handles = List.filled_by(3, _ => arena.add())
  expect arena.generations.is_empty() and handles.all(handle => arena.has(handle))
  arena.remove(handles[1])
  expect handles.map(handle => arena.has(handle)) == [true, false, true]
  expect arena.has(arena.add()) and arena.has(arena.add())
}

test "a steady turnover of items needs no more slots" {
  var arena = Arena<Int>.new(2)
  for _ in 0..1000 { expect arena.remove(arena.add()) succeeds }
}

test "a full arena refuses an item until another is removed" {
  var arena = Arena<Int>.new(3)
  first = arena.add()
  _ = arena.add()
  expect arena.add() fails Full {}
  arena.remove(first)
  expect arena.has(arena.add())
}

// It takes two billion items to get here, so this starts just short of the limit.
test "a slot is retired before its generation can wrap around" {
  var arena = Arena<Int>.new(max_slots)
  first = arena.add()
  arena.remove(first)
  arena.generations[arena.slot(first)] = retired - 2
  last = arena.add()
  expect last.address() == first.address()
  arena.remove(last)
  expect arena.add().address() != first.address()
  expect not arena.has(first) and not arena.has(last)
}

test "a hidden item is refused, and keeps its slot until it's restored" {
  var arena = Arena<Text>.new(3)
  sun = arena.add()
  arena.hide(sun)
  expect not arena.has(sun) and arena.add().address() != sun.address()
  expect arena.remove(sun) fails StaleHandle {}
  expect arena.add() fails Full {}

  arena.restore(sun)
  expect arena.has(sun) and arena.handle_at(arena.slot(sun)) == sun
}

test "a released item's slot is reused under another handle" {
  var arena = Arena<Text>.new(2)
  sun = arena.add()
  arena.hide(sun)
  arena.release(sun)
  moon = arena.add()
  arena.hide(moon)
  expect moon != sun and not arena.has(sun)
  arena.restore(moon)
  expect arena.has(moon) and not arena.has(sun)
}

test "a slot's last item can be hidden and restored, and retires the slot once it's released" {
  var arena = Arena<Int>.new(2)
  first = arena.add()
  arena.remove(first)
  arena.generations[arena.slot(first)] = retired - 2
  last = arena.add()
  arena.hide(last)
  arena.restore(last)
  expect arena.has(last)

  arena.hide(last)
  arena.release(last)
  expect arena.add() fails Full {}
}

test "a handle is only taken for an item if it has that item's address and generation" {
  var arena = Arena<Int> { ..Arena<Int>.new(max_slots), base: 4 * per_generation + 3 }
  sun = arena.add()
  if each(false, true) { arena.remove(arena.add()) }
  expect arena.slot(sun) == 1 and sun.address() == 4 and arena.handle_at(1) == sun

  generations: [u64; 5] = [0, 2, 4, 6, 0xffff_fffe]
  addresses: [u64; 6] = [1, 2, 3, 4, 5, 0xffff_ffff]
  for generation in generations {
    for address in addresses {
      handle = Handle<Int> { bits: generation * per_generation + address }
      expect arena.has(handle) == (handle == sun)
    }
  }
}
