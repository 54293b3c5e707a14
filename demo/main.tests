import system { FakeLog, FakeStdout }

test "the demo prints each passage's verdict and flags" {
  var stdout = FakeStdout.new()
  _ = with Console = edit stdout, Log = FakeLog.new() { main() }
  expect stdout.out.utf8_lossy().trim_end() == """
    CAR 1, as registered
      car: wheels [2, 2], gaps [2710] mm, wheelbase 2710 mm
    TRK 7, with every axle down
      heavy truck: wheels [2, 2, 4], gaps [3900, 1350] mm, wheelbase 5250 mm
    TRK 7, lowering an axle under the gantry
      light truck: wheels [2, 4], gaps [5250] mm, wheelbase 5250 mm
    CAR 1, on a truck that borrowed the plate
      heavy truck: wheels [2, 2, 4], gaps [3900, 1350] mm, wheelbase 5250 mm
      flag: number of axles: 3 at the entry, 3 at the exit, 2 registered
    TRK 7, with an axle that the exit missed
      for review: axle counts differ: 3 at the entry, 2 at the exit
      flag: number of axles: 3 at the entry, 2 at the exit, 3 registered
    NEW 9, unknown to the register
      car: wheels [2, 2], gaps [2710] mm, wheelbase 2710 mm
      flag: the plate isn't registered
    """
}

test "no row of the demo's table takes a front axle with no wheels, or two that are too close" {
  wheels = u8(each(1, 2, 4))
  var seen = List.filled(each(2..=5), grounded(2700, wheels))
  expect axles.classify(Passage { plate: "", entry: seen, exit: seen }, tariff) is :classified(_, _)

  (at, odd) = each((0, grounded(0, 0)), (1, grounded(2700, 0)), (1, grounded(499, wheels)))
  seen[at] = odd
  expect axles.classify(Passage { plate: "", entry: seen, exit: seen }, tariff)
    is :review(:no_row_fits(_))
}
