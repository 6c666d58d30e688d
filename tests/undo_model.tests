// Runs the same calls on an UndoList and on a model that saves the whole order for each step.
import orderlist { Handle, Order, Place, StaleHandle, UndoList }
import random

// Items are numbered as they're inserted.
type Model {
  step_limit: Int,
  order: List<Int> = [],
  values: List<Int> = [],        // By number, whether or not the item is in the list.
  past: List<List<Int>> = [],    // The order before each step that can be undone.
  future: List<List<Int>> = [],  // The order after each step that can be redone.
  is_step_open: Bool = false,
}

fn Model.change_order(edit self, take order: List<Int>) {
  if order == @order { return }
  @future.clear()
  if not @is_step_open { @past.push(@order) }
  if @past.size > @step_limit { @past.remove(0) }
  @is_step_open = true
  @order = order
}

fn Model.undo(edit self) -> Bool {
  order = @past.pop() else return false
  @future.push(replace(edit @order, order))
  @is_step_open = false
  true
}

fn Model.redo(edit self) -> Bool {
  order = @future.pop() else return false
  @past.push(replace(edit @order, order))
  true
}

// A call picks an item by how many have been inserted since. It may be out of the list.
type Pick = Int where 0 <= it < 12
type Target = front | back | before(Pick) | after(Pick)

type Call =
  | insert(Target)
  | move(Pick, Target)
  | remove(Pick)
  | overwrite(Pick, Int)
  | end_step
  | undo
  | redo
  | clear_history
  | switch_to_copy

type Trial { list: UndoList<Int>, model: Model, handles: List<Handle<Int>> = [] }

fn Trial.new(step_limit: Int) -> Trial {
  var trial = Trial { list: UndoList.new(step_limit), model: Model { step_limit } }
  trial.run(:insert(:back))
  trial
}

fn Trial.number(self, pick: Pick) -> Int { @handles.size - 1 - pick % @handles.size }

fn Trial.place(self, target: Target) -> Place<Int> {
  match target {
    :front => :front
    :back => :back
    :before(pick) => :before(@handles[@number(pick)])
    :after(pick) => :after(@handles[@number(pick)])
  }
}

// The model's order with an item put at a target, or none if that's beside an item that's out.
fn Trial.order_with(self, number: Int, target: Target) -> List<Int>? {
  order = @model.order
  at = match target {
    :front => 0
    :back => order.size
    :before(pick) => try order.find(@number(pick))
    :after(pick) => (try order.find(@number(pick))) + 1
  }

  order[..at].filter(n => n != number) + [number] + order[at..].filter(n => n != number)
}

fn Trial.insert(edit self, target: Target) {
  number = @handles.size
  place = @place(target)
  order = @order_with(number, target) else {
    expect @list.insert(number, place) fails StaleHandle {}
    return
  }

  handle = @list.insert(number, place)
  expect not @handles.has(handle)
  @handles.push(handle)
  @model.values.push(number)
  @model.change_order(order)
}

fn Trial.move(edit self, number: Int, target: Target) {
  place = @place(target)
  if @model.order.has(number) and @order_with(number, target) is some(order) {
    @list.move(@handles[number], place)
    @model.change_order(order)
  } else {
    expect @list.move(@handles[number], place) fails StaleHandle {}
  }
}

fn Trial.remove(edit self, number: Int) {
  if @model.order.has(number) {
    expect @list.remove(@handles[number]) == @model.values[number]
    @model.change_order(@model.order.filter(n => n != number))
  } else {
    expect @list.remove(@handles[number]) fails StaleHandle {}
  }
}

fn Trial.overwrite(edit self, number: Int, value: Int) {
  if not @model.order.has(number) { return }
  @list.get(@handles[number]) = value
  @model.values[number] = value
}

// Carries on in a copy, after making a mess of the original.
fn Trial.switch_to_copy(edit self) {
  duplicate = copy @list
  _ = @list.undo()
  _ = @list.insert(-1, :front)
  @list.clear_history()
  expect @list.undo_count() == 0
  @list = duplicate
}

fn Trial.clear(edit self) {
  @list.clear()
  @model = Model { step_limit: @model.step_limit, values: @model.values }
  @expect_agreement()
}

fn Trial.run(edit self, call: Call) {
  match call {
    :insert(target) => @insert(target)
    :move(pick, target) => @move(@number(pick), target)
    :remove(pick) => @remove(@number(pick))
    :overwrite(pick, value) => @overwrite(@number(pick), value)
    :undo => expect @list.undo() == @model.undo()
    :redo => expect @list.redo() == @model.redo()
    :switch_to_copy => @switch_to_copy()
    :end_step => {
      @list.end_step()
      @model.is_step_open = false
    }
    :clear_history => {
      @list.clear_history()
      @model = Model { ..@model, past: [], future: [], is_step_open: false }
    }
  }

  @expect_agreement()
}

fn Trial.expect_agreement(self) {
  order = @model.order
  handles = order.map(number => @handles[number])
  expect @list.undo_count() == @model.past.size and @list.redo_count() == @model.future.size
  expect @list.size == order.size and @list.is_empty() == order.is_empty()
  expect @list.handles().list() == handles
  expect @list.values().map(value => copy value) == order.map(number => @model.values[number])
  expect @list.first() == handles.first() and @list.last() == handles.last()
  for i, a in handles {
    expect @list.previous(a) == handles.get(i - 1) and @list.next(a) == handles.get(i + 1)
    for j, b in handles {
      expected: Order = if i < j { :earlier } else if i > j { :later } else { :same }
      expect @list.compare(a, b) == expected and @list.is_before(a, b) == (i < j)
    }
  }

  for number, handle in @handles {
    if order.has(number) {
      expect @list.has(handle) and @list.get(handle) == @model.values[number]
    } else {
      expect not @list.has(handle)
      expect @list.get(handle) fails StaleHandle {}
    }
  }
}

type SmallLimit = Int where 1 <= it <= 4

test "any calls agree with a list that saves its whole order" (
  limit: SmallLimit,
  calls: List<Call>,
) {
  var trial = Trial.new(limit)
  for call in calls { trial.run(call) }
  for _ in 0..=limit { trial.run(:undo) }
  for _ in 0..=limit { trial.run(:redo) }
}

// Clearing isn't a Call, since the histories above would then seldom fill up.
test "any calls agree with that list, if it's cleared between rounds of them" (
  limit: SmallLimit,
  rounds: [List<Call>; 3],
) {
  var trial = Trial.new(limit)
  for calls in rounds {
    trial.clear()
    for call in calls { trial.run(call) }
  }

  for _ in 0..=limit { trial.run(:undo) }
  for _ in 0..=limit { trial.run(:redo) }
}

test "a long run that goes far back and forth agrees with a list that saves its whole order" {
  var trial = Trial.new(each(1, 3, 100)), rng = random.new(each(0..4))
  for _ in 0..600 {
    pick = rng.below(12)
    targets: [Target; 4] = [:front, :back, :before(rng.below(4)), :after(rng.below(4))]
    target = targets[rng.below(4)]
    match rng.below(100) {
      0..=29 => trial.run(:insert(target))
      30..=44 => trial.run(:move(pick, target))
      45..=64 => trial.run(:remove(pick / 2))
      65..=69 => trial.run(:overwrite(pick, rng.below(1000)))
      70..=84 => trial.run(:end_step)
      85..=96 => {
        depth = 1 + rng.below(8)
        for _ in 0..depth { trial.run(:undo) }
        trial.run(:overwrite(pick, rng.below(1000)))
        for _ in rng.below(3)..depth { trial.run(:redo) }
      }
      97 => trial.run(:clear_history)
      else => trial.run(:switch_to_copy)
    }
  }

  expect trial.handles.size > 100
}
