#!/bin/sh
# The largest passages that are quick to try.
. test/common.sh

# No limit is set on a vehicle's length, so try a million axles with the widest gaps.
build long <<'END'
import toll/axles { Axle, Passage, RegisteredAxle, Row }

fn main() {
  count = 1_000_001
  seen = List.filled_by(count, at => Axle { gap_mm: 0xffff_ffff, wheels: 2, is_grounded: at % 2 == 0 })
  registered = List.filled(count, RegisteredAxle { gap_mm: 0xffff_ffff, wheels: 2 })
  passage = Passage { plate: "", entry: seen, exit: seen }
  assessment = axles.assess(passage, [Row { class: "train" }], _ => :found(registered))
  :classified(class, layout) = assessment.verdict else return
  Console.print("{class} {layout.axle_count()} {layout.wheelbase_mm} {assessment.flags.size}")

  // Each gap is 8589934.59 m, so to add up with 1 place, a tenth of them have to go down.
  shown = layout.in_metres(places: 1)
  Console.print("{shown.count("8589934.6")} {shown.count("8589934.5")} {shown.last_bytes(27)}")

  // The exit reads one gap a millimetre short.
  var misread = copy seen
  misread[1].gap_mm -= 1
  rows = [Row { class: "train", wheelbase_mm: :at_least(layout.wheelbase_mm) }]
  :review(:loops_disagree(entry, exit)) = axles.classify(Passage { ..passage, exit: misread }, rows)
    else return
  Console.print("{entry.layout.wheelbase_mm} {exit.layout.wheelbase_mm}")

  // The entry misses an axle.
  Console.print("{axles.mismatches(Passage { ..passage, entry: seen[1..] }, :found(registered)).size}")
}
END
test "$(tmp/long)" = "train 500001 4294967295000000 500000
450000 50000 wheelbase 4294967295000.0 m
4294967295000000 4294967294999999
500001"

# Nor is one set on the number of trailers.
build train <<'END'
import toll/axles { Axle, Passage, RegisteredAxle, Registration, Row }

fn look_up(plate: Str) -> Registration {
  if plate == "FAKE" { :not_registered } else { :found([RegisteredAxle { gap_mm: 0, wheels: 4 }]) }
}

fn main() {
  count = 1_000_000
  seen = List.filled(count + 1, Axle { gap_mm: 5000, wheels: 2, is_grounded: true })
  trailers = List.filled_by(count, at => if at == count - 1 { "FAKE" } else { "T{at}" })
  passage = Passage { plate: "", trailers, entry: seen, exit: seen }
  flags = axles.assess(passage, [Row { class: "train" }], look_up).flags
  Console.print("{flags.size}\n{flags[0]}\n{flags[flags.size - 1]}")

  // Every other trailer has the towing vehicle's plate, and each of the other plates is on two.
  repeated = List.filled_by(count, at => if at % 2 == 0 { "" } else { "T{at % (count / 2)}" })
  shared = axles.assess(Passage { ..passage, trailers: repeated }, [], look_up).flags
  Console.print("{shared.size}\n{shared[shared.size - 2]}\n{shared[shared.size - 1]}")
}
END
test "$(timeout 60 tmp/train)" = "1000001
trailer 1000000: the plate isn't registered
trailer 999999: wheels on axle 1000000: 2 at the entry, 2 at the exit, 4 registered
250001
trailer 1000000: the plate is also on trailer 500000
number of axles: 1000001 at the entry, 1000001 at the exit, 500001 registered"
