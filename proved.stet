// This file is only here for its proofs, and the package's users can't import it.
import ./axles { Assessment, Passage, Registration, Row }

// Whatever the lookup answers, the verdict is that of the axles alone, and the flags are those for
// this plate's registration.
pub fn assess_with(
  passage: Passage,
  rows: [Row],
  own: Registration,
  other: Registration,
  tolerance: u32,
) -> Assessment {
  claim result.verdict == axles.classify(passage, rows)
  claim result.flags == axles.mismatches(passage, own, tolerance)

  axles.assess(passage, rows, plate => if plate == passage.plate { own } else { other }, tolerance)
}
