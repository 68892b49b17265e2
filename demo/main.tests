import system { FakeDisk, FakeEnv, FakeLog, FakeStdout }

test "the demo queries the track that it saved and loaded" {
  var stdout = FakeStdout.new()
  code = with Console = edit stdout,
      Log = FakeLog.new(),
      Env = FakeEnv { arguments: ["demo.cov"] },
      Fs, Disk, FileInfo, FileControl = FakeDisk.new() {
    main()
  }

  expect code == 0
  expect stdout.out.utf8_lossy().lines() == [
    "chr1 has 2000 bases in 6 runs",
    "mean: 12.49325",
    "maximum: 31.5",
    "bases above 10: 999",
    "  1000..1004",
    "  1005..2000",
    "refused: 0..2001 isn't a range in a chromosome of 2000 bases",
  ]
}
