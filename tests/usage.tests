// These tests see only what the package's users do.
import orderlist { Handle, OrderList, StaleHandle }
import ./helpers { expect_refused, walk }

test "a new list is empty" {
  list = OrderList<Text>.new()
  expect list.is_empty() and list.size == 0 and list.first() is none and list.last() is none
  expect list.handles().count() == 0 and list.values().count() == 0
}

test "an item goes where it's inserted" {
  var list = OrderList<Text>.new()
  hill = list.insert("hill", :back)
  sky = list.insert("sky", :front)
  tree = list.insert("tree", :back)
  sun = list.insert("sun", :before(hill))
  _ = list.insert("house", :after(hill))
  expect walk(list) == "sky sun hill house tree" and list.size == 5
  expect list.last() == tree and list.previous(sun) == sky and list.previous(sky) is none
  expect list.is_before(sun, hill) and not list.is_before(hill, sun)
  expect list.compare(sky, tree) == :earlier and list.compare(tree, sky) == :later
}

test "a moved item keeps its handle" {
  var list = OrderList<Text>.new()
  sky = list.insert("sky", :back)
  sun = list.insert("sun", :back)
  hill = list.insert("hill", :back)
  list.move(sky, :back)
  expect walk(list) == "sun hill sky" and list.is_before(hill, sky)
  list.move(hill, :front)
  expect walk(list) == "hill sun sky"
  list.move(sky, :before(sun))
  expect walk(list) == "hill sky sun"
  list.move(hill, :after(sky))
  expect walk(list) == "sky hill sun" and list.get(hill) == "hill" and list.size == 3
}

test "an item that's moved to where it is stays there" {
  var list = OrderList<Text>.new()
  sky = list.insert("sky", :back)
  sun = list.insert("sun", :back)
  hill = list.insert("hill", :back)
  list.move(sun, each(:before(sun), :after(sun), :after(sky), :before(hill)))
  list.move(sky, :front)
  list.move(hill, :back)
  expect walk(list) == "sky sun hill"
}

test "an item isn't before itself" {
  var list = OrderList<Text>.new()
  sky = list.insert("sky", :back)
  expect not list.is_before(sky, sky) and list.compare(sky, sky) == :same
}

test "every call with a removed item's handle is refused, even once its slot is reused" {
  var list = OrderList<Text>.new()
  _ = list.insert("sky", :back)
  sun = list.insert("sun", :back)
  expect list.remove(sun) == "sun"
  if each(false, true) { _ = list.insert("moon", :back) }
  expect_refused(edit list, sun)
}

test "a copy answers to earlier handles, and refuses later ones that name none of its items" {
  var list = OrderList<Text>.new()
  sky = list.insert("sky", :back)
  sun = list.insert("sun", :back)
  whole = copy list
  _ = list.remove(sun)
  sunless = copy list
  moon = list.insert("moon", :back)
  star = list.insert("star", :back)

  expect whole.is_before(sky, sun) and sunless.has(sky) and not sunless.has(sun)
  for later in [moon, star] {
    expect whole.is_before(sky, later) fails StaleHandle {}
    expect sunless.is_before(later, sky) fails StaleHandle {}
  }
}

test "an iterator that has ended doesn't start again" {
  var list = OrderList<Text>.new()
  sky = list.insert("sky", :back)
  var handles = list.handles()
  expect handles.next() == sky and handles.next() is none and handles.next() is none
}

test "a value can be changed in place, and a handle can be a key" {
  var list = OrderList<Text>.new(), notes = Map<Handle<Text>, Text>()
  sky = list.insert("sky", :back)
  notes[sky] = "blue"
  list.get(sky).add("line")
  expect walk(list) == "skyline" and notes.get(sky) == "blue"
}

unique type Ticket { number: Int }

test "a value can be optional, borrowed or impossible to copy" {
  var optionals = OrderList<Int?>.new()
  nothing = optionals.insert(none, :back)
  expect optionals.has(nothing) and optionals.remove(nothing) is none

  sentence = "blue sky"
  var words = OrderList<Str>.new()
  expect words.get(words.insert(sentence[5..], :back)) == "sky"

  var tickets = OrderList<Ticket>.new()
  ticket = tickets.insert(Ticket { number: 7 }, :back)
  for held in tickets.values() { expect held.number == 7 }
  expect tickets.remove(ticket).number == 7
}

test "a value that's none doesn't end a walk or remove its item" {
  var list = OrderList<Int?>.new()
  first = list.insert(1, :back)
  _ = list.insert(none, :back)
  _ = list.insert(3, :back)
  list.get(first) = none
  expect list.has(first) and list.values().map(value => value else 0) == [0, 0, 3]
}

type Group { name: Text, members: OrderList<Group> = OrderList.new() }

test "a value can hold a list of its own kind, and be changed through both" {
  var drawing = OrderList<Group>.new()
  house = drawing.insert(Group { name: "house" }, :back)
  _ = drawing.get(house).members.insert(Group { name: "wall" }, :back)
  door = drawing.get(house).members.insert(Group { name: "door" }, :front)
  drawing.get(house).members.move(door, :back)
  expect drawing.size == 1
  expect drawing.remove(house).members.values().map(group => copy group.name) == ["wall", "door"]
}
