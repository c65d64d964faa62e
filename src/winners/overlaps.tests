test "every run has the intersection of its windows" (
  initial: List<Window>,
  pick: Size,
  changed: Window,
) {
  var windows = copy initial.first_items(20), overlaps = Overlaps(windows)
  if windows.is_empty() { return }
  at = pick % windows.size
  windows[at] = changed
  overlaps.set(at, changed)
  for from in 0..windows.size {
    var expected = windows[from]
    for last in from..windows.size {
      expected = expected.intersection(windows[last])
      expect overlaps.of_run(from, last + 1) == expected
    }
  }
}
