// The slots that follow the head, found by walking the links.
fn Chain.walk(self) -> List<Slot> {
  var slots = List<Slot>(), slot = @next(head)
  while slot != head {
    slots.push(slot)
    slot = @next(slot)
  }

  slots
}

fn expect_order(chain: Chain, slots: [Slot]) {
  expect chain.walk() == slots
  var previous = head
  for slot in slots {
    expect chain.previous(slot) == previous
    previous = slot
  }

  expect chain.previous(head) == previous
}

test "a slot is linked right after its anchor, and can be linked again elsewhere" {
  var chain = Chain.new()
  expect_order(chain, [])
  chain.link_after(head, 1)
  chain.link_after(1, 2)
  chain.link_after(1, 3)
  expect_order(chain, [1, 3, 2])
  chain.unlink(2)
  expect_order(chain, [1, 3])
  chain.link_after(head, 2)
  expect_order(chain, [2, 1, 3])
}
