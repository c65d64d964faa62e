// A unit of time that suits any machine, and grows with the square of a category's size.

// The time to index a category sixteen times for each of its items.
pub fn measure(category: [Int]) -> Duration {
  start = Clock.monotonic()
  for _ in 0..16 * category.size {
    if Set.of(category).size != category.size { panic("the items are distinct") }
  }

  Clock.monotonic() - start
}
