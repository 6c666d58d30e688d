// These tests see only what the package's users do.
import orderlist { StaleHandle, StepLimit, UndoList }
import ./helpers { counts, expect_refused, expect_refused_undoable, walk }

fn new_list() -> UndoList<Text> { UndoList.new(100) }

test "a step is undone and redone whole, under the same handles" {
  var list = new_list()
  sky = list.insert("sky", :back)
  sun = list.insert("sun", :back)
  cloud = list.insert("cloud", :back)
  list.end_step()
  list.move(sun, :front)
  _ = list.remove(cloud)
  bird = list.insert("bird", :after(sky))
  list.end_step()
  expect walk(list.list) == "sun sky bird"

  expect list.undo() and walk(list.list) == "sky sun cloud"
  expect list.get(cloud) == "cloud" and list.compare(cloud, sun) == :later
  expect_refused_undoable(edit list, bird)

  expect list.redo() and walk(list.list) == "sun sky bird" and list.get(bird) == "bird"
  expect_refused_undoable(edit list, cloud)

  expect list.undo() and list.undo() and list.is_empty() and list.size == 0
  expect not list.undo() and counts(list) == (0, 2)
}

test "an edit forgets what could be redone, and its item gets a handle of its own" {
  var list = new_list()
  _ = list.insert("sky", :back)
  list.end_step()
  sun = list.insert("sun", :back)
  expect list.undo_count() == 2 and list.undo()
  moon = list.insert("moon", :back)
  expect walk(list.list) == "sky moon"
    and list.redo_count() == 0
    and not list.redo()
    and sun != moon
  expect_refused_undoable(edit list, sun)

  expect list.undo() and list.redo() and walk(list.list) == "sky moon"
  expect_refused_undoable(edit list, sun)
}

test "a move to where an item is, a refused call and a change in place aren't edits" {
  var list = new_list()
  a = list.insert("a", :back)
  b = list.insert("b", :back)
  c = list.insert("c", :back)
  list.end_step()
  list.move(a, :back)
  d = list.insert("d", :front)
  expect list.undo() and walk(list.list) == "a b c"

  list.move(a, :front)
  list.move(b, :after(a))
  list.move(c, :before(c))
  expect list.insert("e", :after(d)) fails StaleHandle {}
  list.get(b) = "B"
  list.end_step()
  expect counts(list) == (1, 1)
  expect list.redo() and walk(list.list) == "d B c a"
}

test "an item comes back with the value that it had when it last left" {
  var list = new_list()
  sun = list.insert("sun", :back)
  list.end_step()
  list.get(sun) = "red sun"
  expect list.remove(sun) == "red sun"
  expect list.undo() and list.get(sun) == "red sun"

  list.get(sun) = "low sun"
  expect list.undo() and list.is_empty()
  expect list.redo() and list.get(sun) == "low sun" and list.first() == sun
  expect list.redo() and list.is_empty()
  expect list.undo() and list.get(sun) == "low sun" and list.first() == sun
}

test "a changed value goes with its item from one step to the next" {
  var list = new_list()
  sun = list.insert("sun", :back)
  list.end_step()
  expect list.remove(sun) == "sun" and list.undo()
  list.get(sun) = "red sun"
  expect list.undo() and list.redo() and list.redo() and list.is_empty()
  expect list.undo() and list.get(sun) == "red sun"
}

test "a step beyond the limit forgets the oldest, and clearing forgets them all" {
  var list = UndoList<Text>.new(2)
  handles = ["a", "b", "c"].map(name => {
    list.end_step()
    list.insert(name, :back)
  })

  list.end_step()
  expect list.undo() and list.undo() and not list.undo() and walk(list.list) == "a"
  expect list.redo() and list.redo() and walk(list.list) == "a b c"

  _ = list.remove(handles[1])
  list.clear_history()
  expect counts(list) == (0, 0) and not list.undo() and not list.redo() and walk(list.list) == "a c"
  expect_refused_undoable(edit list, handles[1])
}

test "a step that could be redone makes way for a new one before the oldest does" {
  var list = UndoList<Text>.new(2)
  _ = list.insert("a", :back)
  list.end_step()
  b = list.insert("b", :back)
  expect list.undo()
  _ = list.insert("c", :back)
  expect walk(list.list) == "a c" and counts(list) == (2, 0)
  expect list.undo() and list.undo() and list.is_empty()
  expect list.redo() and list.redo() and walk(list.list) == "a c"
  expect_refused_undoable(edit list, b)
}

test "clearing the history forgets the step that has begun" {
  var list = new_list()
  _ = list.insert("a", :back)
  list.clear_history()
  _ = list.insert("b", :back)
  expect list.undo_count() == 1
  expect list.undo() and walk(list.list) == "a" and not list.undo()
}

test "a move there and back is a step, and forgets what could be redone" {
  var list = new_list()
  a = list.insert("a", :back)
  _ = list.insert("b", :back)
  list.clear_history()
  c = list.insert("c", :back)
  expect list.undo()
  list.move(a, :back)
  list.move(a, :front)
  expect counts(list) == (1, 0)
  expect list.undo() and walk(list.list) == "a b" and counts(list) == (0, 1)
  expect list.redo() and walk(list.list) == "a b"
  expect_refused_undoable(edit list, c)
}

test "changing the value that a removal returned doesn't change the one that comes back" {
  var list = new_list()
  sun = list.insert("sun", :back)
  list.end_step()
  var returned = list.remove(sun)
  returned.add("set")
  expect list.undo() and list.get(sun) == "sun" and returned == "sunset"
}

test "items that leave in another order than they came each get their own value back" {
  var list = new_list()
  a = list.insert("a", :back)
  b = list.insert("b", :back)
  c = list.insert("c", :back)
  d = list.insert("d", :back)
  _ = list.remove(a)
  list.end_step()
  _ = list.remove(d)
  _ = list.remove(b)
  list.get(c) = "C"
  expect list.undo() and list.undo() and list.is_empty()
  expect list.redo() and walk(list.list) == "b C d" and list.handles().list() == [b, c, d]
  expect_refused_undoable(edit list, a)
  expect list.redo() and walk(list.list) == "C"
}

test "a copy that's taken during a step carries on with that step" {
  var list = new_list()
  _ = list.insert("a", :back)
  var duplicate = copy list
  _ = duplicate.insert("b", :back)
  expect duplicate.undo_count() == 1 and duplicate.undo() and duplicate.is_empty()
  expect walk(list.list) == "a" and list.undo_count() == 1
}

test "a copy has its own history" {
  var list = new_list()
  a = list.insert("a", :back)
  _ = list.insert("b", :back)
  list.clear_history()
  x = list.insert("x", :after(a))
  list.move(x, :front)
  expect list.remove(x) == "x" and list.remove(a) == "a" and walk(list.list) == "b"
  if each(false, true) { list.end_step() }

  var duplicate = copy list
  expect duplicate.undo() and walk(duplicate.list) == "a b"
  expect_refused_undoable(edit duplicate, x)
  expect walk(list.list) == "b" and counts(list) == (1, 0)

  expect duplicate.redo() and walk(duplicate.list) == "b"
  expect_refused_undoable(edit duplicate, a)
  expect_refused_undoable(edit duplicate, x)
}

test "a copy of the items is an ordinary list, where one that was out is refused for good" {
  var list = new_list()
  sky = list.insert("sky", :back)
  sun = list.insert("sun", :back)
  _ = list.insert("cloud", :back)
  list.end_step()
  _ = list.remove(sun)

  var snapshot = copy list.list
  moon = snapshot.insert("moon", :back)
  star = snapshot.insert("star", :after(sky))
  expect walk(snapshot) == "sky star cloud moon"
  expect sun != moon and sun != star
  expect_refused(edit snapshot, sun)

  expect list.undo() and walk(list.list) == "sky sun cloud"
  expect walk(snapshot) == "sky star cloud moon"
  expect not snapshot.has(sun)

  snapshot.clear()
  for name in ["hill", "tree", "bird"] { expect snapshot.insert(name, :back) != sun }
  expect not snapshot.has(sun)
}

test "a snapshot and its original are changed and cleared apart" {
  var list = new_list()
  sky = list.insert("sky", :back)
  sun = list.insert("sun", :back)
  var snapshot = copy list.list
  snapshot.get(sky) = "night"
  snapshot.move(sun, :front)
  list.get(sun) = "red sun"
  expect list.values().map(name => copy name) == ["sky", "red sun"] and list.is_before(sky, sun)

  list.clear()
  expect walk(snapshot) == "sun night" and snapshot.is_before(sun, sky)
}

test "a history keeps at least one step, and may have no real limit" {
  expect StepLimit.of(0) is none
  var list = UndoList<Text>.new(each(1, Int.max_value()))
  _ = list.insert("sky", :back)
  expect list.undo() and list.redo() and walk(list.list) == "sky"
}

test "a redo that finds no step doesn't end the one that has begun" {
  var list = new_list()
  _ = list.insert("sky", :back)
  expect not list.redo()
  _ = list.insert("sun", :back)
  expect counts(list) == (1, 0)
}

test "a step whose edits cancel out is still a step" {
  var list = new_list()
  _ = list.remove(list.insert("sun", :back))
  expect list.undo() and list.is_empty() and list.redo() and list.is_empty()
}

test "a value can be optional or borrowed" {
  var optionals = UndoList<Int?>.new(100)
  nothing = optionals.insert(none, :back)
  optionals.end_step()
  expect optionals.remove(nothing) is none
  expect optionals.undo() and optionals.has(nothing) and optionals.size == 1

  sentence = "blue sky"
  var words = UndoList<Str>.new(100)
  sky = words.insert(sentence[5..], :back)
  expect words.undo() and words.redo() and words.remove(sky) == "sky"
  expect words.undo() and words.get(sky) == "sky"
}
