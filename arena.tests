test "a removed value isn't mistaken for the one that takes its slot" {
  var arena = Arena<Text>.new(max_slots)
  sun = arena.add("sun")
  expect arena.remove(sun) == "sun"
  moon = arena.add("moon")
  expect moon.slot() == sun.slot() and moon != sun
  expect arena.remove(sun) fails StaleHandle {}
  expect arena.value_at(arena.slot_of(moon)) == "moon" and arena.handle_at(moon.slot()) == moon
}

test "no generations are kept until a value is removed" {
  var arena = Arena<Int>.new(max_slots)
  handles = List.filled_by(3, n => arena.add(n))
  expect arena.generations.is_empty() and handles.all(handle => arena.has(handle))
  _ = arena.remove(handles[1])
  expect handles.map(handle => arena.has(handle)) == [true, false, true]
  expect arena.has(arena.add(3)) and arena.has(arena.add(4))
}

test "a steady turnover of values needs no more slots" {
  var arena = Arena<Int>.new(2)
  for n in 0..1000 { expect arena.remove(arena.add(n)) == n }
}

test "a full arena refuses a value until another is removed" {
  var arena = Arena<Int>.new(3)
  first = arena.add(1)
  _ = arena.add(2)
  expect arena.add(3) fails Full {}
  _ = arena.remove(first)
  expect arena.has(arena.add(3))
}

// It takes two billion values to get here, so this starts just short of the limit.
test "a slot is retired before its generation can wrap around" {
  var arena = Arena<Int>.new(max_slots)
  first = arena.add(1)
  _ = arena.remove(first)
  arena.generations[first.slot()] = retired - 2
  last = arena.add(2)
  expect last.slot() == first.slot() and arena.remove(last) == 2
  expect arena.add(3).slot() != first.slot()
  expect not arena.has(first) and not arena.has(last)
}

test "a hidden value is refused, and keeps its slot until it's restored" {
  var arena = Arena<Text>.new(3)
  sun = arena.add("sun")
  arena.hide(sun)
  expect not arena.has(sun) and arena.add("moon").slot() != sun.slot()
  expect arena.remove(sun) fails StaleHandle {}
  expect arena.add("star") fails Full {}

  arena.restore(sun)
  expect arena.value_at(arena.slot_of(sun)) == "sun" and arena.handle_at(sun.slot()) == sun
}

test "a released value's slot is reused under another handle" {
  var arena = Arena<Text>.new(2)
  sun = arena.add("sun")
  arena.hide(sun)
  expect arena.release(sun) == "sun"
  moon = arena.add("moon")
  arena.hide(moon)
  expect moon != sun and not arena.has(sun)
  arena.restore(moon)
  expect arena.has(moon) and not arena.has(sun)
}

test "a slot's last value can be hidden and restored, and retires the slot once it's released" {
  var arena = Arena<Int>.new(2)
  first = arena.add(1)
  _ = arena.remove(first)
  arena.generations[first.slot()] = retired - 2
  last = arena.add(2)
  arena.hide(last)
  arena.restore(last)
  expect arena.has(last)

  arena.hide(last)
  expect arena.release(last) == 2
  expect arena.add(3) fails Full {}
}
