// Starting a list afresh. These tests see only what the package's users do.
import orderlist { OrderList, UndoList }
import ./helpers { expect_refused, walk }

fn expect_empty(list: OrderList<Text>) {
  expect list.is_empty() and list.size == 0 and list.first() is none and list.last() is none
  expect list.handles().count() == 0 and list.values().count() == 0
}

test "a cleared list is empty, and works as a new one does" {
  var list = OrderList<Text>.new()
  for name in ["sky", "sun", "cloud"] { _ = list.insert(name, :back) }
  list.clear()
  expect_empty(list)

  moon = list.insert("moon", :back)
  star = list.insert("star", :front)
  comet = list.insert("comet", :after(star))
  expect walk(list) == "star comet moon"
  list.move(moon, :before(comet))
  expect walk(list) == "star moon comet" and list.compare(moon, comet) == :earlier
  expect list.remove(star) == "star" and walk(list) == "moon comet"
}

test "an empty list can be cleared" {
  var list = OrderList<Text>.new()
  list.clear()
  list.clear()
  _ = list.insert("a", :back)
  expect walk(list) == "a"
}

test "clearing a list leaves an earlier copy alone" {
  var list = OrderList<Text>.new()
  handles = ["a", "b", "c"].map(name => list.insert(name, :back))
  earlier = copy list
  list.clear()
  expect_empty(list)
  expect walk(earlier) == "a b c" and earlier.get(handles[1]) == "b"
}

test "a handle from before a clearing is refused, though another item has its room" {
  var list = OrderList<Text>.new()
  sky = list.insert("sky", :back)
  if each(false, true) { _ = list.remove(sky) }
  sun = list.insert("sun", :back)
  list.clear()
  _ = list.insert("moon", :back)
  _ = list.insert("star", :back)
  if each(false, true) { _ = list.remove(list.insert("comet", :back)) }

  expect_refused(edit list, each(sky, sun))
  expect walk(list) == "moon star"
}

test "a cleared list with a history is empty, and works as a new one does" {
  var list = UndoList<Text>.new(100)
  for name in ["sky", "sun", "cloud"] { _ = list.insert(name, :back) }
  list.clear()
  expect list.is_empty() and list.size == 0
  expect_empty(list.list)

  moon = list.insert("moon", :back)
  star = list.insert("star", :front)
  comet = list.insert("comet", :after(star))
  expect walk(list.list) == "star comet moon"
  list.move(moon, :before(comet))
  expect walk(list.list) == "star moon comet" and list.compare(moon, comet) == :earlier
  expect list.remove(star) == "star" and walk(list.list) == "moon comet"
}

test "an empty list with a history can be cleared" {
  var list = UndoList<Text>.new(100)
  list.clear()
  list.clear()
  _ = list.insert("a", :back)
  expect walk(list.list) == "a"
}

test "clearing a list leaves an earlier copy's items and history alone" {
  var list = UndoList<Text>.new(100)
  handles = ["a", "b", "c"].map(name => list.insert(name, :back))
  var earlier = copy list
  list.clear()
  expect_empty(list.list)
  expect walk(earlier.list) == "a b c" and earlier.get(handles[1]) == "b"
  expect earlier.undo() and earlier.is_empty()
}

fn insert_in_steps(edit list: UndoList<Text>, names: [Str]) {
  for name in names {
    _ = list.insert(name, :back)
    list.end_step()
  }
}

test "clearing forgets every step, and keeps the limit on them" {
  var list = UndoList<Text>.new(2)
  insert_in_steps(edit list, ["a", "b", "c"])
  expect list.undo() and walk(list.list) == "a b"
  list.clear()
  expect list.undo_count() == 0 and list.redo_count() == 0
  expect not list.undo() and not list.redo()

  insert_in_steps(edit list, ["x", "y", "z"])
  expect list.undo() and list.undo() and walk(list.list) == "x" and not list.undo()
}

test "clearing forgets the step that has begun" {
  var list = UndoList<Text>.new(100)
  insert_in_steps(edit list, ["a"])
  _ = list.insert("b", :back)
  list.clear()
  _ = list.insert("c", :back)
  expect list.undo_count() == 1
  expect list.undo() and list.is_empty()
  expect list.redo() and walk(list.list) == "c"
}

test "an item that a step could have brought back is gone for good after a clearing" {
  var list = UndoList<Text>.new(100)
  sun = list.insert("sun", :back)
  list.end_step()
  if each(false, true) { _ = list.remove(sun) } else { expect list.undo() }
  list.clear()

  moon = list.insert("moon", :back)
  expect moon != sun and not list.has(sun)
  expect list.undo() and not list.has(sun) and list.redo() and not list.has(sun)
}
