// How main.stet and unusual.stet time a call.

// Prints the mean time of a step. Its results are summed and printed, so that no work is dropped.
pub fn time<E>(name: Str, count: Int, step: fn(Int) -> Int fails E) fails E {
  start = Clock.monotonic()
  var sum = 0
  for n in 0..count { sum += step(n) }
  report(name, start, count, sum)
}

// Prints the mean time of `count` steps that began at `start`.
pub fn report(name: Str, start: MonotonicTime, count: Int, result: Int) {
  nanos = (Clock.monotonic() - start).micros() * 1000 / count
  Console.print("  {name.pad_end(28)}{nanos.with_commas().pad_start(14)} ns  ({result})")
}
