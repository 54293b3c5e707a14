// The reasons for flagging a passage, and their wording.

part of axles

// What each loop saw, beside what the registration says.
pub data Readings { entry: Size, exit: Size, registered: Size }

// How many axles each loop saw, beside the least and the most that are acceptable. There's no
// most if a trailer's registration wasn't found.
pub data Counts { entry: Size, exit: Size, least: Size, most: Int? }

pub type Loop = entry | exit

// What just one loop saw, beside what the registration says.
pub data LoopReading { source: Loop, seen: Size, registered: Size }

// Why a passage is flagged. An axle is named by its index in the passage's lists, from 0.
pub type Flag =
  | not_registered
  | registration_unavailable
  | axle_count(Readings)
  | wheels(axle: Size, Readings)
  | gap(axle: Size, Readings)
  | lifted(axle: Size)
  // These stand in for the last three when just one loop reported an acceptable number of axles.
  // The index is in that loop's list.
  | loop_wheels(axle: Size, LoopReading)
  | loop_gap(axle: Size, LoopReading)
  | loop_lifted(axle: Size, Loop)
  // This stands in for :axle_count when more than one number is acceptable.
  | axle_count_outside(Counts)
  // Holds a flag about the plate or an axle of a trailer. Trailers are numbered from 1.
  | trailer(number: Size, Flag)
  // An earlier trailer has this trailer's plate. It holds the number of the first that does, and is
  // always inside a :trailer.
  | shared_plate(first_trailer: Size)

Readings is Shown {
  fn text(self) -> Text {
    "{@entry} at the entry, {@exit} at the exit, {@registered} registered"
  }
}

Counts is Shown {
  fn text(self) -> Text {
    limits = if @most is some(most) { "{@least} to {most}" } else { "at least {@least}" }
    "{@entry} at the entry, {@exit} at the exit, {limits} expected"
  }
}

LoopReading is Shown {
  fn text(self) -> Text { "{@seen} at the {@source.name}, {@registered} registered" }
}

// People number axles from 1.
Flag is Shown {
  fn text(self) -> Text {
    match self {
      :not_registered => "the plate isn't registered"
      :registration_unavailable => "the registration couldn't be looked up"
      :shared_plate(first) => "the plate is also on trailer {first}"
      :axle_count(readings) => "number of axles: {readings}"
      :axle_count_outside(counts) => "number of axles: {counts}"
      :wheels(axle, readings) => "wheels on axle {axle + 1}: {readings}"
      :loop_wheels(axle, reading) => "wheels on axle {axle + 1}: {reading}"
      :gap(axle, readings) => "gap before axle {axle + 1}, in mm: {readings}"
      :loop_gap(axle, reading) => "gap before axle {axle + 1}, in mm: {reading}"
      :lifted(axle) | :loop_lifted(axle, _) =>
        "axle {axle + 1} was lifted, but isn't registered as liftable"
      :trailer(number, flag) => "trailer {number}: {flag}"
    }
  }
}
