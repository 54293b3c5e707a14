// What the caller's lookup says of the towing vehicle and its trailers.

part of axles

// One axle on a registration. As with a sensor's, the front axle's gap is ignored.
pub data RegisteredAxle { gap_mm: u32, wheels: u8, is_liftable: Bool = false }

// What the caller's lookup found for a plate. A layout lists every axle, front first.
pub type Registration =
  | found(List<RegisteredAxle>)
  | not_registered
  | unavailable
  // The allowance is the most axles that may follow the vehicle without a plate. With :found,
  // it's 0.
  | found_with_allowance(List<RegisteredAxle>, allowance: Size)

// Returns the registered axles and the allowance, or none if the lookup didn't find them.
fn Registration.if_found(self) -> ([RegisteredAxle], Size)? {
  match self {
    :found(axles) => (axles, 0)
    :found_with_allowance(axles, allowance) => (axles, allowance)
    :not_registered | :unavailable => none
  }
}

// A passage with its vehicles' registrations, just as `mismatches` was given them. The vehicles are
// numbered from the front: 0 tows the others, so the trailers start at 1. It's only public because
// the claims of `mismatches` are about it.
pub data Rig { passage: read Passage, towing: read Registration, trailers: [Registration] }

fn Rig.size(self) -> Size { @passage.trailers.size + 1 }

// A trailer may show the towing vehicle's plate, as some countries require of a caravan. That plate
// says nothing about the trailer, so it counts as having none.
fn Rig.has_own_plate(self, vehicle: Size) -> Bool {
  vehicle == 0 or @passage.trailers[vehicle - 1] != @passage.plate
}

const not_given: Registration = :unavailable

fn Rig.registration(self, vehicle: Size) -> read Registration {
  if vehicle == 0 { return @towing }
  @trailers.get(vehicle - 1) else not_given
}
