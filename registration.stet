// Compares a passage with the vehicle's registration.

part of axles

// One axle on a registration. As with a sensor's, the front axle's gap is ignored.
pub data RegisteredAxle { gap_mm: u32, wheels: u8, is_liftable: Bool = false }

// What the caller's lookup found for a plate. A layout lists every axle, front first.
pub type Registration =
  | found(List<RegisteredAxle>)
  | not_registered
  | unavailable
  // The allowance is the most axles that may follow the vehicle without a plate. With :found,
  // it's 0.
  | found_with_allowance(List<RegisteredAxle>, allowance: Size)

// What each loop saw, beside what the registration says.
pub data Readings { entry: Size, exit: Size, registered: Size }

// How many axles each loop saw, beside the least and the most that are acceptable.
pub data Counts { entry: Size, exit: Size, least: Size, most: Int }

pub type Loop = entry | exit

// What just one loop saw, beside what the registration says.
pub data LoopReading { source: Loop, seen: Size, registered: Size }

// Why a passage is flagged. An axle is named by its index in the passage's lists, from 0.
pub type Flag =
  | not_registered
  | registration_unavailable
  | axle_count(Readings)
  | wheels(axle: Size, Readings)
  | gap(axle: Size, Readings)
  | lifted(axle: Size)
  // These stand in for the last three when just one loop reported an acceptable number of axles.
  // The index is in that loop's list.
  | loop_wheels(axle: Size, LoopReading)
  | loop_gap(axle: Size, LoopReading)
  | loop_lifted(axle: Size, Loop)
  // This stands in for :axle_count when more than one number is acceptable.
  | axle_count_outside(Counts)

Readings is Shown {
  fn text(self) -> Text {
    "{@entry} at the entry, {@exit} at the exit, {@registered} registered"
  }
}

Counts is Shown {
  fn text(self) -> Text {
    "{@entry} at the entry, {@exit} at the exit, {@least} to {@most} expected"
  }
}

LoopReading is Shown {
  fn text(self) -> Text { "{@seen} at the {@source.name}, {@registered} registered" }
}

// People number axles from 1.
Flag is Shown {
  fn text(self) -> Text {
    match self {
      :not_registered => "the plate isn't registered"
      :registration_unavailable => "the registration couldn't be looked up"
      :axle_count(readings) => "number of axles: {readings}"
      :axle_count_outside(counts) => "number of axles: {counts}"
      :wheels(axle, readings) => "wheels on axle {axle + 1}: {readings}"
      :loop_wheels(axle, reading) => "wheels on axle {axle + 1}: {reading}"
      :gap(axle, readings) => "gap before axle {axle + 1}, in mm: {readings}"
      :loop_gap(axle, reading) => "gap before axle {axle + 1}, in mm: {reading}"
      :lifted(axle) | :loop_lifted(axle, _) =>
        "axle {axle + 1} was lifted, but isn't registered as liftable"
    }
  }
}

// Lists each way in which either loop's report differs from the registration, front first. A gap
// may be off by up to gap_tolerance_mm. A loop with an unacceptable number of axles is flagged for
// that alone, and the axles after the registered ones aren't compared.
pub fn mismatches(
  passage: Passage,
  registration: Registration,
  gap_tolerance_mm: u32 = 0,
) -> List<Flag> {
  claim every flag: Flag {
    result.has(flag) == is_due(flag, passage, registration, gap_tolerance_mm)
  }

  claim is_front_first(result)

  (registered, allowance) = registration.details() else return [
    if registration is :not_registered { :not_registered } else { :registration_unavailable },
  ]

  counts = Counts {
    entry: passage.entry.size,
    exit: passage.exit.size,
    least: registered.size,
    most: registered.size + allowance,
  }

  if counts.accepts(counts.entry) and counts.accepts(counts.exit) {
    return layout_mismatches(passage.entry, passage.exit, registered, gap_tolerance_mm)
  }

  // In a report with an unacceptable number of axles, nothing says which is which, so they aren't
  // compared one by one. The other loop's report still may be.
  var flags: List<Flag> = [counts.flag()]
  if counts.accepts(counts.entry) {
    flags.append(loop_mismatches(:entry, passage.entry, registered, gap_tolerance_mm))
  } else if counts.accepts(counts.exit) {
    flags.append(loop_mismatches(:exit, passage.exit, registered, gap_tolerance_mm))
  }

  flags
}

// Returns the registered axles and the allowance, or none if the lookup didn't find them.
fn Registration.details(self) -> ([RegisteredAxle], Size)? {
  match self {
    :found(axles) => (axles, 0)
    :found_with_allowance(axles, allowance) => (axles, allowance)
    :not_registered | :unavailable => none
  }
}

fn Counts.accepts(self, count: Size) -> Bool { @least <= count <= @most }

fn Counts.flag(self) -> Flag {
  if @most != @least { return :axle_count_outside(self) }
  :axle_count(Readings { entry: @entry, exit: @exit, registered: @least })
}

// Compares both loops' reports with the registration, axle by axle.
fn layout_mismatches(
  entry: [Axle],
  exit: [Axle],
  registered: [RegisteredAxle],
  gap_tolerance_mm: u32,
) -> List<Flag> {
  proved require entry.size >= registered.size, exit.size >= registered.size
  claim every flag: Flag {
    result.has(flag) == is_mismatch(flag, entry, exit, registered, gap_tolerance_mm)
  }

  claim is_front_first(result)

  var flags = List<Flag>()
  for at, axle in registered {
    invariant every flag: Flag {
      flags.has(flag)
        == (is_mismatch(flag, entry, exit, registered, gap_tolerance_mm)
          and flag is :gap(about, _) | :wheels(about, _) | :lifted(about)
          and about < at)
    }

    // The flags so far are for earlier axles, so this axle's belong after them.
    invariant is_front_first(flags) and every flag in flags { rank(flag) < 3 * at }

    gaps = Readings { entry: entry[at].gap_mm, exit: exit[at].gap_mm, registered: axle.gap_mm }
    if at > 0 and gaps.differ_by_more_than(gap_tolerance_mm) { flags.push(:gap(at, gaps)) }

    wheels = Readings { entry: entry[at].wheels, exit: exit[at].wheels, registered: axle.wheels }
    if wheels.differ_by_more_than(0) { flags.push(:wheels(at, wheels)) }

    is_lifted = not entry[at].is_grounded or not exit[at].is_grounded
    if is_lifted and not axle.is_liftable { flags.push(:lifted(at)) }
  }

  flags
}

// Compares one loop's report with the registration, axle by axle.
fn loop_mismatches(
  source: Loop,
  seen: [Axle],
  registered: [RegisteredAxle],
  gap_tolerance_mm: u32,
) -> List<Flag> {
  proved require seen.size >= registered.size
  claim every flag: Flag {
    result.has(flag) == is_loop_mismatch(flag, source, seen, registered, gap_tolerance_mm)
  }

  claim is_front_first(result) and every flag in result { rank(flag) >= 0 }

  var flags = List<Flag>()
  for at, axle in registered {
    invariant every flag: Flag {
      flags.has(flag)
        == (is_loop_mismatch(flag, source, seen, registered, gap_tolerance_mm)
          and rank(flag) < 3 * at)
    }

    gap = LoopReading { source, seen: seen[at].gap_mm, registered: axle.gap_mm }
    if at > 0 and (gap.seen - gap.registered).abs() > gap_tolerance_mm {
      flags.push(:loop_gap(at, gap))
    }

    wheels = LoopReading { source, seen: seen[at].wheels, registered: axle.wheels }
    if wheels.seen != wheels.registered { flags.push(:loop_wheels(at, wheels)) }

    if not seen[at].is_grounded and not axle.is_liftable { flags.push(:loop_lifted(at, source)) }
  }

  flags
}

fn Readings.differ_by_more_than(self, tolerance: Int) -> Bool {
  (@entry - @registered).abs() > tolerance or (@exit - @registered).abs() > tolerance
}

// The claims are written in terms of these definitions, which are never compiled.

// Whether a flag tells the truth about a passage, and about a mismatch.
pub spec fn is_due(
  flag: Flag,
  passage: Passage,
  registration: Registration,
  tolerance: Int,
) -> Bool {
  if registration is :not_registered { return flag is :not_registered }
  if registration is :unavailable { return flag is :registration_unavailable }

  registered = axles_of(registration)
  most = registered.size + allowance_of(registration)
  is_entry_compared = registered.size <= passage.entry.size <= most
  is_exit_compared = registered.size <= passage.exit.size <= most
  if is_entry_compared and is_exit_compared {
    return is_mismatch(flag, passage.entry, passage.exit, registered, tolerance)
  }

  match flag {
    :axle_count(counts) => most == registered.size
      and shows_difference(counts, passage.entry.size, passage.exit.size, registered.size, 0)
    :axle_count_outside(counts) => most != registered.size
      and counts.entry == passage.entry.size
      and counts.exit == passage.exit.size
      and counts.least == registered.size
      and counts.most == most
    else => (is_entry_compared
        and is_loop_mismatch(flag, :entry, passage.entry, registered, tolerance))
      or (is_exit_compared and is_loop_mismatch(flag, :exit, passage.exit, registered, tolerance))
  }
}

pub spec fn axles_of(registration: Registration) -> [RegisteredAxle] {
  if registration is :found(axles) | :found_with_allowance(axles, _) { axles } else { [] }
}

pub spec fn allowance_of(registration: Registration) -> Int {
  if registration is :found_with_allowance(_, allowance) { allowance } else { 0 }
}

pub spec fn is_mismatch(
  flag: Flag,
  entry: [Axle],
  exit: [Axle],
  registered: [RegisteredAxle],
  tolerance: Int,
) -> Bool {
  entry.size >= registered.size and exit.size >= registered.size and match flag {
    :gap(at, gaps) => 0 < at < registered.size
      and shows_difference(
        gaps,
        entry[at].gap_mm,
        exit[at].gap_mm,
        registered[at].gap_mm,
        tolerance,
      )
    :wheels(at, wheels) => at < registered.size
      and shows_difference(wheels, entry[at].wheels, exit[at].wheels, registered[at].wheels, 0)
    :lifted(at) => at < registered.size
      and not (registered[at].is_liftable or (entry[at].is_grounded and exit[at].is_grounded))
    :not_registered | :registration_unavailable | :axle_count(_) | :axle_count_outside(_) => false
    :loop_gap(_, _) | :loop_wheels(_, _) | :loop_lifted(_, _) => false
  }
}

pub spec fn is_loop_mismatch(
  flag: Flag,
  source: Loop,
  seen: [Axle],
  registered: [RegisteredAxle],
  tolerance: Int,
) -> Bool {
  seen.size >= registered.size and match flag {
    :loop_gap(at, gap) => 0 < at < registered.size
      and gap == LoopReading { source, seen: seen[at].gap_mm, registered: registered[at].gap_mm }
      and not (gap.registered - tolerance <= gap.seen <= gap.registered + tolerance)
    :loop_wheels(at, wheels) => at < registered.size
      and wheels == LoopReading { source, seen: seen[at].wheels, registered: registered[at].wheels }
      and wheels.seen != wheels.registered
    :loop_lifted(at, named) => at < registered.size
      and named == source
      and not (registered[at].is_liftable or seen[at].is_grounded)
    :not_registered | :registration_unavailable | :axle_count(_) | :axle_count_outside(_) => false
    :gap(_, _) | :wheels(_, _) | :lifted(_) => false
  }
}

pub spec fn shows_difference(
  shown: Readings,
  entry: Int,
  exit: Int,
  registered: Int,
  tolerance: Int,
) -> Bool {
  shown.entry == entry
    and shown.exit == exit
    and shown.registered == registered
    and (min(entry, exit) < registered - tolerance or max(entry, exit) > registered + tolerance)
}

// Whether the flags go from the front axle to the back, with none repeated.
pub spec fn is_front_first(flags: [Flag]) -> Bool {
  every later in 0..flags.size {
    every earlier in 0..later { rank(flags[earlier]) < rank(flags[later]) }
  }
}

// An axle's gap comes before its wheels, and those before its lifting.
pub spec fn rank(flag: Flag) -> Int {
  match flag {
    :not_registered | :registration_unavailable | :axle_count(_) | :axle_count_outside(_) => -1
    :gap(axle, _) | :loop_gap(axle, _) => 3 * axle
    :wheels(axle, _) | :loop_wheels(axle, _) => 3 * axle + 1
    :lifted(axle) | :loop_lifted(axle, _) => 3 * axle + 2
  }
}
