// Measures memory for the scripts in this folder. What counts is the memory that the task has asked
// for, touched or not, since that's what a task's limit and the system go by.
import runtime
import tasks

// The allocator's own overhead, which doesn't grow with a list or its history.
pub const slack_bytes = 64 << 10

pub data TooMuchMemory { title: Text, bytes: Int, limit: Int }

// A task's memory is only counted if it has a limit. This one is far above what's checked.
pub fn with_memory_counted<E: Copy>(run: fn() fails E) {
  tasks.isolated(limits: tasks.Limits { memory: 4 << 30 }, () => run())
}

pub fn memory_left() -> Int {
  runtime.read(:memory_left) else panic("this runs inside with_memory_counted")
}

// Fails unless the memory has grown by less than the limit, which has to include any slack. It's
// given what it measures, since that would otherwise have been freed after its last use.
pub fn check_growth<T>(_measured: T, title: Str, left_before: Int, limit: Int) {
  bytes = left_before - memory_left()
  Console.print("{title}: {bytes} bytes more")
  if bytes >= limit { fail TooMuchMemory { title, bytes, limit } }
}
