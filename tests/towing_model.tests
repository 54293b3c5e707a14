// Compares the flags with a plain reading of the rules for trailers, on small and generated rigs.
import axles { Axle, Flag, Passage, RegisteredAxle, Registration, Row }

const tolerance_mm = 50

// A registered axle in the joined list, with the words that its flags begin with.
data Joined { axle: RegisteredAxle, is_front: Bool, prefix: Text }

fn prefix_for(vehicle: Int) -> Text {
  if vehicle == 0 { "" } else { "trailer {vehicle}: " }
}

// The flags in words, given each vehicle's registration, front first.
fn model_flags(passage: Passage, rig: [Registration]) -> List<Text> {
  Passage { entry, exit, .. } = passage
  plates = [passage.plate] + passage.trailers
  var flags = List<Text>(), joined = List<Joined>(), is_all_found = true, last = 0
  for vehicle, registration in rig {
    if vehicle > 0 and plates[vehicle] == plates[0] { continue }

    last = vehicle
    prefix = prefix_for(vehicle)
    match registration {
      :not_registered => flags.push("{prefix}the plate isn't registered")
      :unavailable => flags.push("{prefix}the registration couldn't be looked up")
      :found(listed) | :found_with_allowance(listed, _) => if is_all_found {
        for at, axle in listed { joined.push(Joined { axle, is_front: at == 0, prefix }) }
      }
    }

    if registration is :not_registered | :unavailable { is_all_found = false }
    if plates[..vehicle].find(plates[vehicle]) is some(first) {
      flags.push("{prefix}the plate is also on trailer {first}")
    }
  }

  if rig[0] is :not_registered | :unavailable { return flags }

  least = joined.size
  most = least + if rig[last] is :found_with_allowance(_, allowance) { allowance } else { 0 }
  loops = [("entry", copy entry), ("exit", copy exit)].filter(
    ((_, seen)) => seen.size >= least and (seen.size <= most or not is_all_found)
  )
  if loops.size < 2 {
    ending = if not is_all_found {
      "at least {least} expected"
    } else if least == most {
      "{least} registered"
    } else {
      "{least} to {most} expected"
    }

    flags.push("number of axles: {entry.size} at the entry, {exit.size} at the exit, {ending}")
  }

  for at, Joined { axle, is_front, prefix } in joined {
    compared = loops.map(((name, seen)) => (name, seen[at]))
    if not is_front
        and compared.any(((_, seen)) => (Int(seen.gap_mm) - axle.gap_mm).abs() > tolerance_mm) {
      gaps = compared.map(((name, seen)) => "{seen.gap_mm} at the {name}").join(", ")
      flags.push("{prefix}gap before axle {at + 1}, in mm: {gaps}, {axle.gap_mm} registered")
    }

    if compared.any(((_, seen)) => seen.wheels != axle.wheels) {
      wheels = compared.map(((name, seen)) => "{seen.wheels} at the {name}").join(", ")
      flags.push("{prefix}wheels on axle {at + 1}: {wheels}, {axle.wheels} registered")
    }

    if not axle.is_liftable and compared.any(((_, seen)) => not seen.is_grounded) {
      flags.push("{prefix}axle {at + 1} was lifted, but isn't registered as liftable")
    }
  }

  flags
}

// Vehicles with no axles, with allowances and with neither, and both kinds of missing registration.
const register: List<Registration> = [
  :not_registered,
  :unavailable,
  :found([]),
  :found_with_allowance([], 1),
  :found([RegisteredAxle { gap_mm: 9000, wheels: 4 }]),
  :found_with_allowance(
    [
      RegisteredAxle { gap_mm: 0, wheels: 2, is_liftable: true },
      RegisteredAxle { gap_mm: 1000, wheels: 2 },
    ],
    2,
  ),
]

// Readings that are within the tolerance and just outside it, with either number of wheels.
fn reading(at: Int) -> Axle {
  Axle { gap_mm: u32(1050 + at % 2), wheels: u8(2 + at / 2 % 2 * 2), is_grounded: at % 3 != 0 }
}

test "every small rig gets the model's flags, and the verdict that it has with no trailers" {
  chosen = List.filled_by(each(1..=3), _ => each(0..register.size))
  rig = chosen.map(at => register[at])

  // A plate starts with its place in the register. The rest lets two vehicles be alike, with the
  // same plate or with their own.
  is_shared = each(false, true)
  plates = List.filled_by(chosen.size, at => "{chosen[at]} {if is_shared { 0 } else { at }}")
  rows = [Row { class: "short", axles: :at_most(2) }, Row { class: "long" }]
  for entry_size in 0..=7 {
    for exit_size in 0..=7 {
      for shift in 0..4 {
        entry = List.filled_by(entry_size, at => reading(at + shift))
        exit = List.filled_by(exit_size, at => reading(at + 2 * shift))
        alone = Passage { plate: plates[0], entry, exit }
        passage = Passage { ..alone, trailers: plates[1..] }
        assessment = axles.assess(
          passage,
          rows,
          plate => register[plate[..1].to_int() else panic("a plate starts with a digit")],
          tolerance_mm,
        )

        expect assessment.flags.map(flag => "{flag}") == model_flags(passage, rig)
        expect assessment.verdict == axles.classify(alone, rows)
      }
    }
  }
}

test "any readings and registrations get the model's flags" (
  passage: Passage,
  towing: Registration,
  given: List<Registration>,
) {
  trailers = List.filled_by(passage.trailers.size, at => given.get(at) else :unavailable)
  expect axles.mismatches(passage, towing, tolerance_mm, given).map(flag => "{flag}")
    == model_flags(passage, [towing] + trailers)
}

// With so few plates, most rigs repeat one. Each listing gets its own answer from the register.
type Plate = towing | red | blue
type Answer = Int where 0 <= it < 6
type AxleCount = Int where 0 <= it <= 7
data Listing { plate: Plate, answer: Answer }
type Listings = List<Listing> where it.size <= 6
data Rig { towing: Answer, trailers: Listings, entry_size: AxleCount, exit_size: AxleCount }

fn Rig.passage(self) -> Passage {
  Passage {
    plate: Plate.towing.name,
    trailers: @trailers.map(trailer => Text(trailer.plate.name)),
    entry: List.filled_by(@entry_size, at => reading(at)),
    exit: List.filled_by(@exit_size, at => reading(at + 1)),
  }
}

fn Rig.flags(self) -> List<Flag> {
  given = @trailers.map(trailer => register[trailer.answer])
  axles.mismatches(@passage(), register[@towing], tolerance_mm, given)
}

test "a rig with repeated plates gets the model's flags" (rig: Rig) {
  given = [register[rig.towing]] + rig.trailers.map(trailer => register[trailer.answer])
  expect rig.flags().map(flag => "{flag}") == model_flags(rig.passage(), given)
}

// Calls trailer 1 by the first of these numbers, and so on.
fn renumbered(flag: Flag, numbers: [Int]) -> Flag {
  :trailer(number, own) = flag else return flag
  :shared_plate(first) = own else return :trailer(numbers[number - 1], own)
  :trailer(numbers[number - 1], :shared_plate(numbers[first - 1]))
}

test "showing the towing vehicle's plate on trailers gets the same flags as leaving it out" (
  rig: Rig,
) {
  kept = List
    .filled_by(rig.trailers.size, at => at + 1)
    .filter(number => rig.trailers[number - 1].plate != :towing)
  left_out = Rig { ..rig, trailers: kept.map(number => rig.trailers[number - 1]) }
  expect rig.flags() == left_out.flags().map(flag => renumbered(flag, kept))
}
