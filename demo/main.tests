import system { FakeLog, FakeStdout }

test "the demo explains the list, and reports on each instruction" {
  var stdout = FakeStdout.new()
  code = with Console = edit stdout, Log = FakeLog.new() { main() }
  expect code == 0
  expect stdout.out.utf8_lossy().trim_end() == """
    1. toaster (was 2): moved up past kettle
    2. scales (was 8): lifted by 5 or more, or to the top
    3. teapot (was 6): pinned at 3
    4. blender (was 3): passed by teapot, scales
    5. kettle (was 1): kept out of the top 4
    6. grinder (was 4): passed by teapot, scales
    7. beans: placed directly after grinder
    8. whisk (was 5): passed by teapot, beans, scales

    teapot pinned at 3: honored
    whisk pinned at 3: yielded to teapot pinned at 3
    scales lifted by 5 or more, or to the top: honored
    kettle kept out of the top 4: honored
    beans placed directly after grinder: honored
    juicer kept in the top 2: the ranking has no juicer
    """
}
