// What `assess` does with a lookup. A proof can't read the caller's, so these use stand-ins.

import ../axles { Assessment, Passage, Registration, Row }

// Whatever the lookup answers, the verdict is that of the axles alone, and the flags are those for
// these plates' registrations.
pub fn assess_with(
  passage: Passage,
  rows: [Row],
  register: Map<Text, Registration>,
  tolerance: u32,
) -> Assessment {
  claim result.verdict == axles.classify(passage, rows)
  claim result.flags == axles.mismatches(
    passage,
    find_in(register, passage.plate),
    tolerance,
    passage.trailers.map(plate => find_in(register, plate)),
  )

  axles.assess(passage, rows, plate => find_in(register, plate), tolerance)
}

pub fn find_in(register: Map<Text, Registration>, plate: Str) -> Registration {
  register.get(plate) else :not_registered
}

// Stands for an operator's vehicle register, which may answer differently each time, or not at all.
// The tests use it too.
pub port Register {
  find(plate: Str) readonly within 1s -> Registration
}

// Each plate costs one lookup, front first and just as it was given, whatever the verdict and the
// other answers are.
pub fn assess_with_register(passage: Passage, rows: [Row], tolerance: u32) -> Assessment {
  claim Register.find.calls.size == passage.trailers.size + 1
  claim before Register.find(plate) {
    if Register.find.calls.size == 0 {
      plate == passage.plate
    } else {
      passage.trailers.get(Register.find.calls.size - 1) == plate
    }
  }

  claim result.verdict == axles.classify(passage, rows)
  claim if passage.trailers.is_empty() {
    every Register.find(_) returned answer {
      result.flags == axles.mismatches(
        passage,
        if answer is :ok(found) { found } else { :unavailable },
        tolerance,
      )
    }
  }

  axles.assess(passage, rows, ask_register, tolerance)
}

pub fn ask_register(plate: Str) -> Registration {
  if Register.find(plate) is :ok(registration) { registration } else { :unavailable }
}

// An operator who sets no tolerance allows none.
pub fn assess_by_default(passage: Passage, rows: [Row], registration: Registration) -> Assessment {
  claim result.flags == axles.mismatches(
    passage,
    registration,
    gap_tolerance_mm: 0,
    trailers: passage.trailers.map(_ => registration),
  )

  axles.assess(passage, rows, _ => registration)
}

// The verdict is the same whatever plates are listed. With assess_with, that leaves a trailer's
// plate, registration and allowance no way to change it.
pub proof fn plates_keep_the_verdict(a: Passage, b: Passage, rows: [Row]) {
  require a.entry == b.entry, a.exit == b.exit

  claim axles.classify(a, rows) == axles.classify(b, rows)
}
