// What the scripts share. This has no main, so it isn't run as one of them.
import runtime
import tasks

pub data Mismatch { what: Text }

pub fn verify(holds: Bool, what: Str) {
  if not holds { fail Mismatch { what } }
}

// Returns what `make` gives, and how many bytes that keeps alive, to within about 256 KB. Memory
// that was allocated before the call isn't counted, even if the result shares it.
pub fn with_held_memory<T: Copy + Owned, E: Copy>(make: concurrent fn() -> T fails E) -> (T, Int)
    fails E | tasks.StopReport {
  // Only a task that has a limit counts its memory.
  tasks.isolated(limits: tasks.Limits { memory: 1 << 30 }, () => {
    before = memory_left()
    made = make()
    held = before - memory_left()
    (made, held)
  })
}

fn memory_left() -> Int {
  runtime.read(:memory_left) else panic("the task has a limit")
}
