// Prints how long a step of a script took.

pub fn report(title: Str, start: MonotonicTime) {
  Console.print("{title}: {(Clock.monotonic() - start).ms()} ms")
}
