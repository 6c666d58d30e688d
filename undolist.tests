import ./orderlist { list_with_room_for }

fn small_list(room: Int, step_limit: StepLimit) -> UndoList<Text> {
  UndoList { list: list_with_room_for(room), history: History.new(step_limit), size: 0 }
}

test "an item keeps its room while a step can bring it back" {
  var list = small_list(1, 100)
  sun = list.insert("sun", :back)
  list.end_step()
  _ = list.remove(sun)
  expect list.insert("moon", :back) fails Full {}
  expect list.undo() and list.get(sun) == "sun" and list.undo()

  // This would forget both steps, but it's refused, so it isn't an edit.
  expect list.insert("moon", :back) fails Full {}
  expect list.redo_count() == 2
  for _ in 0..each(0, 2) { expect list.redo() }
  list.clear_history()
  expect list.insert("moon", :back) != sun and not list.has(sun)
}

test "an item's room comes back when an edit forgets the step that held it" {
  var list = small_list(3, 1)
  sky = list.insert("sky", :back)
  _ = list.insert("hill", :back)
  list.end_step()
  sun = list.insert("sun", :back)
  list.end_step()
  if each(false, true) { _ = list.remove(sun) } else { expect list.undo() }
  list.end_step()
  expect list.insert("moon", :back) fails Full {}

  list.move(sky, :back)
  expect list.insert("moon", :back) != sun and not list.has(sun)
}

test "an item that's inserted and removed in one step gives its room back at once" {
  var list = small_list(1, 100)
  sun = list.insert("sun", :back)
  _ = list.remove(sun)
  moon = list.insert("moon", :back)
  expect list.undo() and list.is_empty() and list.redo()
  expect list.get(moon) == "moon" and not list.has(sun)
}
