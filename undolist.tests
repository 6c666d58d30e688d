import ./orderlist { list_at_highest_floor, list_with_room_for }

fn small_list(room: Int, step_limit: StepLimit) -> UndoList<Text> {
  UndoList { list: list_with_room_for(room), history: History.new(step_limit), size: 0 }
}

test "an item keeps its room while a step can bring it back" {
  var list = small_list(1, 100)
  sun = list.insert("sun", :back)
  list.end_step()
  _ = list.remove(sun)
  expect list.insert("moon", :back) fails Full {}
  expect list.undo() and list.get(sun) == "sun" and list.undo()

  // This would forget both steps, but it's refused, so it isn't an edit.
  expect list.insert("moon", :back) fails Full {}
  expect list.redo_count() == 2
  for _ in 0..each(0, 2) { expect list.redo() }
  list.clear_history()
  expect list.insert("moon", :back) != sun and not list.has(sun)
}

test "an item's room comes back when an edit forgets the step that held it" {
  var list = small_list(3, 1)
  sky = list.insert("sky", :back)
  _ = list.insert("hill", :back)
  list.end_step()
  sun = list.insert("sun", :back)
  list.end_step()
  if each(false, true) { _ = list.remove(sun) } else { expect list.undo() }
  list.end_step()
  expect list.insert("moon", :back) fails Full {}

  list.move(sky, :back)
  expect list.insert("moon", :back) != sun and not list.has(sun)
}

test "an item that's inserted and removed in one step gives its room back at once" {
  var list = small_list(1, 100)
  sun = list.insert("sun", :back)
  _ = list.remove(sun)
  moon = list.insert("moon", :back)
  expect list.undo() and list.is_empty() and list.redo()
  expect list.get(moon) == "moon" and not list.has(sun)
}

test "a copy of the items doesn't get the room of one that was out, until it's cleared" {
  var list = small_list(1, 100)
  sun = list.insert("sun", :back)
  list.end_step()
  _ = list.remove(sun)
  var snapshot = copy list.list
  expect snapshot.insert("moon", :back) fails Full {}
  snapshot.clear()
  expect snapshot.insert("moon", :back) != sun
}

test "a full list has all of its room again once it's cleared" {
  var list = small_list(2, 100)
  sky = list.insert("sky", :back)
  _ = list.insert("sun", :back)
  list.end_step()
  _ = list.remove(sky)
  list.clear()
  for name in ["moon", "star"] { expect list.insert(name, :back) succeeds }
  expect list.insert("comet", :back) fails Full {}
}

test "steps are undone and redone in a list whose origin has moved" {
  var list = UndoList<Text> { list: list_at_highest_floor(), history: History.new(100), size: 0 }
  gone = ["sky", "sun"].map(name => list.insert(name, :back))
  list.clear()

  moon = list.insert("moon", :back)
  star = list.insert("star", :back)
  expect moon.address() == 3
  list.end_step()
  list.move(star, :front)
  comet = list.insert("comet", :after(star))
  _ = list.remove(moon)
  expect list.undo() and list.handles().list() == [moon, star] and list.get(moon) == "moon"
  expect list.redo() and list.handles().list() == [star, comet] and list.is_before(star, comet)
  expect gone.all(handle => not list.has(handle))
}
