import ./orderlist { OrderList, Place }

// A list, and the step that its edits are recorded in.
type Recording {
  list: OrderList<Text> = OrderList.new(),
  step: Step<Text> = Step.new(proof_only([])),
}

fn Recording.insert(edit self, value: Text, place: Place<Text>) -> Handle<Text> {
  handle = @list.insert(value, place)
  @step.record_insert(handle, @list.anchor_of(handle), @list.items)
  handle
}

fn Recording.move(edit self, handle: Handle<Text>, place: Place<Text>) {
  old_anchor = @list.anchor_of(handle)
  @list.move(handle, place)
  @step.record_move(handle, old_anchor, @list.anchor_of(handle), @list.items)
}

fn Recording.remove(edit self, handle: Handle<Text>) {
  can_return = @step.record_removal(handle, @list.anchor_of(handle), @list.get(handle))
  _ = @list.detach(handle)
  if not can_return { @list.release(handle) }
}

fn Recording.replay(edit self, direction: Direction) -> List<Handle<Text>> {
  @list.replay(edit @step, direction)
  expect @list.size == @list.handles().count()
  @list.handles().list()
}

test "a step can be undone and redone again and again" {
  var recording = Recording {}
  sky = recording.list.insert("sky", :back)
  sun = recording.list.insert("sun", :back)
  cloud = recording.list.insert("cloud", :back)
  recording.move(sun, :front)
  recording.remove(cloud)
  bird = recording.insert("bird", :after(sky))
  kite = recording.insert("kite", :before(sky))
  for _ in 0..3 {
    expect recording.replay(:undo) == [sky, sun, cloud] and not recording.list.has(bird)
    expect recording.replay(:redo) == [sun, kite, sky, bird] and not recording.list.has(cloud)
  }
}

test "edits beside an item that came and went are replayed, though another has its slot" {
  var recording = Recording {}
  sky = recording.list.insert("sky", :back)
  guide = recording.insert("guide", :front)
  sun = recording.insert("sun", :after(guide))
  recording.move(sky, :after(guide))
  recording.remove(guide)
  moon = recording.insert("moon", :back)
  expect moon.address() == guide.address()

  expect recording.replay(:undo) == [sky] and not recording.list.has(guide)
  expect recording.replay(:redo) == [sky, sun, moon] and not recording.list.has(guide)
  expect recording.list.get(moon) == "moon"
}
