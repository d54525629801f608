// Returns the message that a call fails with, or none if it succeeds.
pub fn failure_of<T, E: Shown>(call: fn() -> T fails E) -> Text? {
  _ = call() catch error { return "{error}" }
  none
}
