// Runs the same calls on an OrderList and on a plain List that's searched from the front.
import orderlist { Handle, Order, OrderList, Place, StaleHandle }
import random

// Items are numbered as they're inserted, and each has its number as its value.
type Trial {
  list: OrderList<Int> = OrderList.new(),
  handles: List<Handle<Int>> = [],  // By number, including those of removed items.
  model: List<Int> = [],            // The numbers of the items that remain, from the front.
}

// A call picks an item by how many have been inserted since, so small picks crowd one spot.
type Pick = u8
type Target = front | back | before(Pick) | after(Pick)
type Call = insert(Target) | move(Pick, Target) | remove(Pick)

fn Trial.number(self, pick: Pick) -> Int { @handles.size - 1 - Int(pick) % @handles.size }

fn Trial.place(self, target: Target) -> Place<Int> {
  match target {
    :front => :front
    :back => :back
    :before(pick) => :before(@handles[@number(pick)])
    :after(pick) => :after(@handles[@number(pick)])
  }
}

// Where the target is in the model, or none if it's beside an item that's gone.
fn Trial.position(self, target: Target) -> Int? {
  match target {
    :front => 0
    :back => @model.size
    :before(pick) => @model.find(@number(pick))
    :after(pick) => (try @model.find(@number(pick))) + 1
  }
}

fn Trial.insert(edit self, target: Target) {
  number = @handles.size
  place = @place(target)
  at = @position(target) else {
    expect @list.insert(number, place) fails StaleHandle {}
    return
  }

  handle = @list.insert(number, place)
  expect not @handles.has(handle)
  @handles.push(handle)
  @model.insert(at, number)
}

fn Trial.move(edit self, number: Int, target: Target) {
  place = @place(target)
  if @model.has(number) and @position(target) is some(at) {
    @list.move(@handles[number], place)
    @model =
      @model[..at].filter(n => n != number) + [number] + @model[at..].filter(n => n != number)
  } else {
    expect @list.move(@handles[number], place) fails StaleHandle {}
  }
}

fn Trial.remove(edit self, number: Int) {
  if @model.find(number) is some(at) {
    expect @list.remove(@handles[number]) == @model.remove(at)
  } else {
    expect @list.remove(@handles[number]) fails StaleHandle {}
  }
}

fn Trial.clear(edit self) {
  @list.clear()
  @model = []
  @expect_same_walk()
}

fn Trial.run(edit self, call: Call) {
  match call {
    :insert(target) => @insert(target)
    :move(pick, target) => @move(@number(pick), target)
    :remove(pick) => @remove(@number(pick))
  }

  @expect_same_walk()
}

fn Trial.expect_same_walk(self) {
  expect @list.size == @model.size and @list.is_empty() == @model.is_empty()
  var at = @list.first(), previous: Handle<Int>? = none
  for number in @model {
    handle = @handles[number]
    expect at == handle and @list.get(handle) == number and @list.previous(handle) == previous
    if previous is some(earlier) { expect @list.is_before(earlier, handle) }
    previous = handle
    at = @list.next(handle)
  }

  expect at is none and @list.last() == previous
  expect @list.handles().list() == @model.map(number => @handles[number])
  expect @list.values().map(value => copy value) == @model
}

fn Trial.expect_same_comparisons(self) {
  positions = List.filled_by(@handles.size, number => @model.find(number))
  for a, left in @handles {
    expect @list.has(left) == (positions[a] is not none)
    for b, right in @handles {
      if positions[a] is some(i) and positions[b] is some(j) {
        expected: Order = if i < j { :earlier } else if i > j { :later } else { :same }
        expect @list.compare(left, right) == expected
      } else {
        expect @list.compare(left, right) fails StaleHandle {}
      }
    }
  }
}

fn trial_of_one() -> Trial {
  var trial = Trial {}
  trial.handles.push(trial.list.insert(0, :back))
  trial.model.push(0)
  trial
}

// A gap can be halved some 30 times, so the calls may begin where the labels have run out.
type Crowding = Int where 0 <= it <= 40

test "any calls agree with a plain list" (crowding: Crowding, calls: List<Call>) {
  var trial = trial_of_one()
  for n in 0..crowding {
    trial.insert(if n % 2 == 0 { :after(0) } else { :before(0) })
  }

  for call in calls { trial.run(call) }
  trial.expect_same_comparisons()
}

// Clearing isn't a Call, since the lists above would then seldom grow or stay crowded.
test "any calls agree with a plain list, if it's cleared between rounds of them" (
  rounds: [List<Call>; 4],
) {
  var trial = trial_of_one()
  for calls in rounds {
    trial.clear()
    for call in calls { trial.run(call) }
    trial.expect_same_comparisons()
  }
}

test "a long run that keeps to one spot agrees with a plain list" {
  var trial = trial_of_one(), rng = random.new(each(1, 2, 3))
  for _ in 0..1000 {
    pick = Pick(rng.below(4))
    target: Target = if rng.below(2) == 0 { :before(pick) } else { :after(pick) }
    trial.run(match rng.below(10) {
      0 => :remove(Pick(rng.below(256)))
      1..=4 => :move(Pick(rng.below(256)), target)
      else => :insert(target)
    })
  }

  expect trial.model.size > 300
  trial.expect_same_comparisons()
}

// A build's tasks arrive in runs, each just before one item, and later runs land inside them.
test "runs inside runs agree with a plain list" {
  var trial = trial_of_one(), rng = random.new(each(1, 2)), grows_forward = each(true, false)
  for _ in 0..40 {
    parent = rng.below(min(trial.handles.size, 20))
    for gained in 0..1 + rng.below(12) {
      pick = Pick(parent + gained)
      trial.run(:insert(if grows_forward { :before(pick) } else { :after(pick) }))
      if rng.below(10) == 0 { trial.run(:move(Pick(rng.below(256)), :before(0))) }
    }
  }

  trial.expect_same_comparisons()
}

// It takes thousands of moves for a small list's labels to drift to either end of their range.
test "a few items that keep going to the ends agree with a plain list" {
  var trial = trial_of_one(), rng = random.new(1), front_share = each(0, 1, 2)
  for _ in 1..each(1, 2, 3, 7) { trial.insert(:back) }
  for _ in 0..3000 {
    trial.run(:move(Pick(rng.below(256)), if rng.below(2) < front_share { :front } else { :back }))
  }

  trial.expect_same_comparisons()
}
