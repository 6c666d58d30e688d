import ./arena { arena_at_highest_floor }

// It would take tens of gigabytes to fill a real list, so this one has a smaller arena.
pub fn list_with_room_for(count: Int) -> OrderList<Text> {
  OrderList { ..OrderList<Text>.new(), arena: Arena.new(count + 1) }
}

test "a full list refuses an item and stays as it was" {
  var list = list_with_room_for(2)
  sky = list.insert("sky", :back)
  sun = list.insert("sun", :back)
  before = copy list
  expect list.insert("moon", :after(sky)) fails Full {}
  expect list.arena.slot_count == before.arena.slot_count and list.contents == before.contents
  expect list.size == 2 and list.handles().list() == [sky, sun]

  _ = list.remove(sun)
  expect list.last() == sky
  expect list.get(list.insert("moon", :after(sky))) == "moon"
}

test "a full list refuses an insert beside a removed item for its stale handle" {
  var list = list_with_room_for(2)
  sky = list.insert("sky", :back)
  sun = list.insert("sun", :back)
  _ = list.remove(sun)
  _ = list.insert("moon", :back)
  expect list.insert("star", :after(sun)) fails StaleHandle {}
  expect list.insert("star", :after(sky)) fails Full {}
  expect list.values().map(name => copy name) == ["sky", "moon"]
}

// Clearing a list like this moves its origin, which otherwise takes a billion items.
pub fn list_at_highest_floor() -> OrderList<Text> {
  OrderList { ..OrderList<Text>.new(), arena: arena_at_highest_floor() }
}
