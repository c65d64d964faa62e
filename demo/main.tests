import system { FakeLog, FakeStdout }

test "the demo explains the list, and reports on each instruction" {
  var stdout = FakeStdout.new()
  code = with Console = edit stdout, Log = FakeLog.new() { main() }
  expect code == 0
  expect stdout.out.utf8_lossy().trim_end() == """
    1. toaster (was 2): moved up past kettle
    2. scales (was 8): lifted by 5 or more, or to the top
    3. teapot (was 6): pinned at 3
    4. grinder: pinned at 3, but missed by 1
    5. beans (was 7): placed directly after grinder
    6. kettle (was 1): kept out of the top 4
    7. blender (was 3): passed by grinder, teapot, beans, scales
    8. whisk (was 5): passed by teapot, beans, scales

    teapot pinned at 3: honored
    whisk pinned at 3: yielded to teapot pinned at 3
    scales lifted by 5 or more, or to the top: honored
    kettle kept out of the top 4: honored
    beans placed directly after grinder: honored
    juicer kept in the top 2: the ranking has no juicer
    grinder pinned at 3: missed by 1, held back by teapot pinned at 3
    """
}
