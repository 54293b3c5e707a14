#!/bin/sh
# What a caller's lookup may do, and what it may not.
. test/common.sh

# A lookup can read memory, read a file, log and print.
build reading <<'END'
import io
import toll/axles { Passage }

fn main() {
  known = Set.of(["AB12"])
  assessment = axles.assess(Passage { plate: "AB12", entry: [], exit: [] }, [], plate => {
    note = io.read("tmp/note") catch _ { return :unavailable }
    Log.line("logged")
    Console.print(note.utf8_lossy())
    if known.has(plate) { :found([]) } else { :not_registered }
  })

  Console.print("{assessment.flags.size} flags")
}
END
printf printed >tmp/note
test "$(tmp/reading 2>tmp/log)" = "printed
0 flags"
grep -q logged tmp/log

# A lookup that tampers with the axles doesn't compile.
is_refused 'capture-edited.*readonly' <<'END'
import toll/axles { Axle, Passage }

fn main() {
  var seen: List<Axle> = [Axle { gap_mm: 0, wheels: 2, is_grounded: true }]
  _ = axles.assess(Passage { plate: "", entry: copy seen, exit: copy seen }, [], _ => {
    seen.clear()
    :not_registered
  })
}
END

# Nor does one that changes the outside world.
is_refused effect-not-allowed <<'END'
import io
import toll/axles { Passage }

fn main() {
  _ = axles.assess(Passage { plate: "", entry: [], exit: [] }, [], _ => {
    io.remove("tariff.txt") catch _ {}
    :not_registered
  })
}
END

# A lookup that panics takes assess with it, unless the caller runs it first, in a task of its own.
build faulty <<'END'
import tasks
import toll/axles { Axle, Passage, Registration, Row }

fn faulty(plate: Str) -> Registration { panic("no entry for {plate}") }

fn main() {
  seen = [Axle { gap_mm: 0, wheels: 2, is_grounded: true }]
  passage = Passage { plate: "AB12", entry: seen, exit: seen }
  rows = [Row { class: "any" }]
  registration: Registration = tasks.isolated(() => faulty(passage.plate)) catch _ { :unavailable }
  assessment = axles.assess(passage, rows, _ => registration)
  :classified(class, _) = assessment.verdict else return
  Console.print("{class}: {assessment.flags[0]}")

  _ = axles.assess(passage, rows, faulty)
  Console.print("carried on")
}
END
stops_after "any: the registration couldn't be looked up" '^stopped: .*no entry for' tmp/faulty
