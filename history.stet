// The steps that a list can undo and redo. It decides when a step begins and when one is forgotten,
// and releases the items that only a forgotten step could have brought back.
import ./arena { Handle }
import ./orderlist { OrderList }
import ./ring { Slot }
import ./step { Direction, Step }

// The most steps that a history keeps.
pub type StepLimit = Int where it >= 1

pub type History<T> {
  pub readonly step_limit: StepLimit,
  steps: Deque<Step<T>>,  // From the oldest. Those that can be redone come last.
  most_steps: Size = 0,   // The most that there have been since spare room was last freed.
  pub readonly undo_count: Size,
  pub readonly is_step_open: Bool,  // Whether the next edit joins the last step.
}

pub fn History.new(step_limit: StepLimit) -> History<T> {
  History { step_limit, steps: Deque(), undo_count: 0, is_step_open: false }
}

pub fn History.redo_count(self) -> Size { @steps.size - @undo_count }

pub fn History.end_step(edit self) { @is_step_open = false }

// Begins a step for an edit to join, unless one has begun.
pub fn History.open_step(edit self, edit list: OrderList<T>) {
  if @is_step_open { return }
  while @redo_count() > 0 { @forget_newest(edit list) }
  if @undo_count == @step_limit { @forget_oldest(edit list) }
  @free_spare_room()
  @steps.push_back(Step.new(list.items))
  @most_steps = max(@most_steps, @steps.size)
  @undo_count += 1
  @is_step_open = true
}

pub fn History.record_insert(
  edit self,
  handle: Handle<T>,
  anchor: Slot,
  items: ProofOnly<List<Handle<T>>>,
) {
  @steps[@undo_count - 1].record_insert(handle, anchor, items)
}

pub fn History.record_move(
  edit self,
  handle: Handle<T>,
  old_anchor: Slot,
  new_anchor: Slot,
  items: ProofOnly<List<Handle<T>>>,
) {
  @steps[@undo_count - 1].record_move(handle, old_anchor, new_anchor, items)
}

// Returns whether a step can bring the item back.
pub fn History.record_removal(edit self, handle: Handle<T>, anchor: Slot) -> Bool {
  @steps[@undo_count - 1].record_removal(handle, anchor)
}

pub fn History.undo(edit self, edit list: OrderList<T>) -> Bool {
  if @undo_count == 0 { return false }
  list.replay(@steps[@undo_count - 1], :undo)
  @undo_count -= 1
  @is_step_open = false
  true
}

pub fn History.redo(edit self, edit list: OrderList<T>) -> Bool {
  if @redo_count() == 0 { return false }
  list.replay(@steps[@undo_count], :redo)
  @undo_count += 1
  true
}

pub fn History.clear(edit self, edit list: OrderList<T>) {
  @end_step()
  while @redo_count() > 0 { @forget_newest(edit list) }
  while @undo_count > 0 { @forget_oldest(edit list) }
  @free_spare_room()
}

// A Deque keeps its room as it empties. This waits until the forgotten steps pay for the copy.
fn History.free_spare_room(edit self) {
  if @steps.size >= @most_steps / 2 { return }
  @steps.shrink_to_fit()
  @most_steps = @steps.size
}

// Forgets the step that would be undone last.
fn History.forget_oldest(edit self, edit list: OrderList<T>) {
  step = @steps.pop_front() else panic("there's a step to undo")
  @undo_count -= 1
  release_all(edit list, step.removed)
}

// Forgets the step that would be redone last.
fn History.forget_newest(edit self, edit list: OrderList<T>) {
  step = @steps.pop_back() else panic("there's a step to redo")
  release_all(edit list, step.inserted)
}

fn release_all<T>(edit list: OrderList<T>, handles: Set<Handle<T>>) {
  for handle in handles { list.release(handle) }
}
