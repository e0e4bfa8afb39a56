// Repeats calls that the library crashes on. The calls themselves are written in models.stet.
import tasks

// The library gave no usable answer to a call.
pub data LibraryDown {}

// A call that crashes the library every time is given up on, so that it can't hold up the others.
pub const max_attempts = 5

// Makes a call to the library, and repeats it if it panics. It does that if the library crashes, or
// gives an answer that breaks the operation's guarded claim.
pub fn despite_crashes<R: Copy + Owned, E: Copy>(call: concurrent fn() -> R fails E) -> R {
  for _ in 0..max_attempts {
    if try_once(call) is some(answer) { return answer }
  }

  fail LibraryDown {}
}

// Returns none if the call was stopped.
pub fn try_once<R: Copy + Owned, E: Copy>(call: concurrent fn() -> R fails E) -> R? {
  answer = tasks.isolated(call) catch tasks.StopReport(_) { return none }
  some(answer)
}
