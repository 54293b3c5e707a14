// Compares a passage with the registrations of the towing vehicle and its trailers.

part of axles

// One axle on a registration. As with a sensor's, the front axle's gap is ignored.
pub data RegisteredAxle { gap_mm: u32, wheels: u8, is_liftable: Bool = false }

// What the caller's lookup found for a plate. A layout lists every axle, front first.
pub type Registration =
  | found(List<RegisteredAxle>)
  | not_registered
  | unavailable
  // The allowance is the most axles that may follow the vehicle without a plate. With :found,
  // it's 0.
  | found_with_allowance(List<RegisteredAxle>, allowance: Size)

// What each loop saw, beside what the registration says.
pub data Readings { entry: Size, exit: Size, registered: Size }

// How many axles each loop saw, beside the least and the most that are acceptable. There's no
// most if a trailer's registration wasn't found.
pub data Counts { entry: Size, exit: Size, least: Size, most: Int? }

pub type Loop = entry | exit

// What just one loop saw, beside what the registration says.
pub data LoopReading { source: Loop, seen: Size, registered: Size }

// Why a passage is flagged. An axle is named by its index in the passage's lists, from 0.
pub type Flag =
  | not_registered
  | registration_unavailable
  | axle_count(Readings)
  | wheels(axle: Size, Readings)
  | gap(axle: Size, Readings)
  | lifted(axle: Size)
  // These stand in for the last three when just one loop reported an acceptable number of axles.
  // The index is in that loop's list.
  | loop_wheels(axle: Size, LoopReading)
  | loop_gap(axle: Size, LoopReading)
  | loop_lifted(axle: Size, Loop)
  // This stands in for :axle_count when more than one number is acceptable.
  | axle_count_outside(Counts)
  // Holds a flag about the plate or an axle of a trailer. Trailers are numbered from 1.
  | trailer(number: Size, Flag)
  // An earlier trailer has this trailer's plate. It holds the number of the first that does, and is
  // always inside a :trailer.
  | shared_plate(first_trailer: Size)

Readings is Shown {
  fn text(self) -> Text {
    "{@entry} at the entry, {@exit} at the exit, {@registered} registered"
  }
}

Counts is Shown {
  fn text(self) -> Text {
    limits = if @most is some(most) { "{@least} to {most}" } else { "at least {@least}" }
    "{@entry} at the entry, {@exit} at the exit, {limits} expected"
  }
}

LoopReading is Shown {
  fn text(self) -> Text { "{@seen} at the {@source.name}, {@registered} registered" }
}

// People number axles from 1.
Flag is Shown {
  fn text(self) -> Text {
    match self {
      :not_registered => "the plate isn't registered"
      :registration_unavailable => "the registration couldn't be looked up"
      :shared_plate(first) => "the plate is also on trailer {first}"
      :axle_count(readings) => "number of axles: {readings}"
      :axle_count_outside(counts) => "number of axles: {counts}"
      :wheels(axle, readings) => "wheels on axle {axle + 1}: {readings}"
      :loop_wheels(axle, reading) => "wheels on axle {axle + 1}: {reading}"
      :gap(axle, readings) => "gap before axle {axle + 1}, in mm: {readings}"
      :loop_gap(axle, reading) => "gap before axle {axle + 1}, in mm: {reading}"
      :lifted(axle) | :loop_lifted(axle, _) =>
        "axle {axle + 1} was lifted, but isn't registered as liftable"
      :trailer(number, flag) => "trailer {number}: {flag}"
    }
  }
}

// Lists the plates whose registrations weren't found or that trailers share, an unacceptable number
// of axles, and then each way in which either loop's report differs from the registrations, front
// first. A gap may be off by up to gap_tolerance_mm.
//
// `trailers` has the registrations of the passage's trailers, in order. A trailer that's given none
// couldn't be looked up, and spare ones are ignored. So is whatever is given for a trailer with the
// towing vehicle's plate, which counts as having no plate.
pub fn mismatches(
  passage: Passage,
  registration: Registration,
  gap_tolerance_mm: u32 = 0,
  trailers: [Registration] = [],
) -> List<Flag> {
  spec vehicles = rig_of(passage, registration, trailers)

  claim every flag: Flag {
    result.has(flag) == is_due(flag, passage, vehicles, gap_tolerance_mm)
  }

  claim is_in_order(result)
  claim if result.is_empty() {
    is_acceptable(passage.entry.size, vehicles) and is_acceptable(passage.exit.size, vehicles)
  }

  rig = Rig { passage, towing: registration, trailers }
  var flags = rig.plate_flags()
  prove if compared_count(vehicles) == 0 {
    flags.has(:not_registered) or flags.has(:registration_unavailable)
  }

  counts = rig.counts() else return flags
  is_entry_compared = counts.accepts(counts.entry)
  is_exit_compared = counts.accepts(counts.exit)
  if not (is_entry_compared and is_exit_compared) { flags.push(counts.flag()) }

  // So far, the flags are just those for the plates and the number of axles.
  prove every flag: Flag {
    flags.has(flag)
      == (is_plate_flag(flag, passage, vehicles) or is_count_flag(flag, passage, vehicles))
  }

  // Nothing says which axle is which in a report with an unacceptable number of them, or behind a
  // vehicle whose registration wasn't found.
  var first = 0
  for number in 0..rig.size() {
    invariant number <= compared_count(vehicles) and first == axles_ahead_of(number, vehicles)
    invariant every flag: Flag {
      flags.has(flag)
        == (is_due(flag, passage, vehicles, gap_tolerance_mm)
          and (stage(flag) < 2 or vehicle_of(flag) < number))
    }

    invariant is_in_order(flags) and stop_short_of(first, flags)

    prove rig.registration(number) == vehicles[number]
    answer = rig.registration(number) else continue
    (axles, _) = answer.details() else break

    prove number < compared_count(vehicles) and axles == axles_of(vehicles[number])
    proof axles_add_up(number + 1, compared_count(vehicles), vehicles)
    vehicle = Vehicle { number, first, axles }
    if is_entry_compared and is_exit_compared {
      vehicle.compare(passage.entry, passage.exit, gap_tolerance_mm, edit flags)
    } else if is_entry_compared {
      vehicle.compare_loop(:entry, passage.entry, gap_tolerance_mm, edit flags)
    } else if is_exit_compared {
      vehicle.compare_loop(:exit, passage.exit, gap_tolerance_mm, edit flags)
    }

    first += axles.size
  }

  flags
}

// The registrations of a passage's vehicles. Vehicle 0 tows the others, so a trailer's number is
// also its place.
type Rig { passage: read Passage, towing: read Registration, trailers: [Registration] }

spec fn Rig.vehicles(self) -> [Registration?] { rig_of(@passage, @towing, @trailers) }

fn Rig.size(self) -> Size { @passage.trailers.size + 1 }

const not_given: Registration = :unavailable

// Returns none for a trailer with the towing vehicle's plate, as some countries require of a
// caravan. That plate says nothing about the trailer, so it counts as having none.
fn Rig.registration(self, vehicle: Size) -> read Registration? {
  if vehicle == 0 { return @towing }
  if @passage.trailers[vehicle - 1] == @passage.plate { return none }
  @trailers.get(vehicle - 1) else not_given
}

fn Rig.plate_flags(self) -> List<Flag> {
  claim every flag: Flag {
    result.has(flag) == is_plate_flag(flag, @passage, @vehicles())
  }

  claim is_in_order(result)

  var flags = List<Flag>(), first_trailers = Map<Str, Size>()
  for vehicle in 0..@size() {
    invariant every flag: Flag {
      flags.has(flag) == (is_plate_flag(flag, @passage, @vehicles()) and vehicle_of(flag) < vehicle)
    }

    invariant is_in_order(flags)
    invariant every flag in flags { stage(flag) == 0 and rank(flag) < 2 * vehicle }
    invariant every plate, first in first_trailers {
      first < vehicle and is_first_with(plate, first, @passage)
    }

    invariant every at in 0..vehicle - 1 {
      @passage.trailers[at] == @passage.plate or first_trailers.has(@passage.trailers[at])
    }

    registration = @registration(vehicle) else continue
    match registration {
      :not_registered => flags.push(against(vehicle, :not_registered))
      :unavailable => flags.push(against(vehicle, :registration_unavailable))
      :found(_) | :found_with_allowance(_, _) => {}
    }

    if vehicle > 0 {
      first = first_trailers.get_or_insert(@passage.trailers[vehicle - 1], vehicle)
      if first != vehicle { flags.push(:trailer(vehicle, :shared_plate(first))) }
    }
  }

  flags
}

// Returns none if the towing vehicle's registration wasn't found, since nothing is then compared.
fn Rig.counts(self) -> Counts? {
  claim (result is none) == (compared_count(@vehicles()) == 0)
  claim if result is some(found) { are_counts_of(found, @passage, @vehicles()) }

  (axles, allowance) = try @towing.details()
  var counts = Counts {
    entry: @passage.entry.size,
    exit: @passage.exit.size,
    least: axles.size,
    most: axles.size + allowance,
  }

  for vehicle in 1..@size() {
    invariant vehicle <= compared_count(@vehicles())
    invariant counts.least == axles_ahead_of(vehicle, @vehicles())
    invariant counts.most is some(most)
      and most == counts.least + last_allowance(@vehicles()[..vehicle])

    registration = @registration(vehicle) else continue
    (trailer_axles, trailer_allowance) = registration.details()
      else return Counts { ..counts, most: none }
    counts.least += trailer_axles.size
    counts.most = counts.least + trailer_allowance
  }

  counts
}

fn against(vehicle: Size, take flag: Flag) -> Flag {
  if vehicle == 0 { flag } else { :trailer(vehicle, flag) }
}

// Returns the registered axles and the allowance, or none if the lookup didn't find them.
fn Registration.details(self) -> ([RegisteredAxle], Size)? {
  match self {
    :found(axles) => (axles, 0)
    :found_with_allowance(axles, allowance) => (axles, allowance)
    :not_registered | :unavailable => none
  }
}

fn Counts.accepts(self, count: Size) -> Bool {
  @least <= count and not (@most is some(most) and count > most)
}

fn Counts.flag(self) -> Flag {
  if @most != @least { return :axle_count_outside(self) }
  :axle_count(Readings { entry: @entry, exit: @exit, registered: @least })
}

// A vehicle that's compared. Its front axle is at `first` in the loops' reports.
type Vehicle { number: Size, first: Size, axles: [RegisteredAxle] }

// Compares both loops' reports with the registration, axle by axle.
fn Vehicle.compare(
  self,
  entry: [Axle],
  exit: [Axle],
  gap_tolerance_mm: u32,
  edit flags: List<Flag>,
) {
  proved require @first + @axles.size <= min(entry.size, exit.size)
  proved require is_in_order(flags) and stop_short_of(@first, flags)
  claim every flag: Flag {
    flags.has(flag)
      == ((old flags).has(flag)
        or (is_against(@number, flag)
          and is_mismatch(without_trailer(flag), entry, exit, @first, @axles, gap_tolerance_mm)))
  }

  claim is_in_order(flags) and stop_short_of(@first + @axles.size, flags)

  for own, axle in @axles {
    invariant every flag: Flag {
      flags.has(flag)
        == ((old flags).has(flag)
          or (is_against(@number, flag)
            and is_mismatch(without_trailer(flag), entry, exit, @first, @axles, gap_tolerance_mm)
            and rank(flag) < 3 * (@first + own)))
    }

    // The flags so far are for earlier axles, so this axle's belong after them.
    invariant is_in_order(flags) and stop_short_of(@first + own, flags)

    at = @first + own
    gaps = Readings { entry: entry[at].gap_mm, exit: exit[at].gap_mm, registered: axle.gap_mm }
    if own > 0 and gaps.differ_by_more_than(gap_tolerance_mm) {
      flags.push(against(@number, :gap(at, gaps)))
    }

    wheels = Readings { entry: entry[at].wheels, exit: exit[at].wheels, registered: axle.wheels }
    if wheels.differ_by_more_than(0) { flags.push(against(@number, :wheels(at, wheels))) }

    is_lifted = not entry[at].is_grounded or not exit[at].is_grounded
    if is_lifted and not axle.is_liftable { flags.push(against(@number, :lifted(at))) }
  }
}

// Compares one loop's report with the registration, axle by axle.
fn Vehicle.compare_loop(
  self,
  source: Loop,
  seen: [Axle],
  gap_tolerance_mm: u32,
  edit flags: List<Flag>,
) {
  proved require @first + @axles.size <= seen.size
  proved require is_in_order(flags) and stop_short_of(@first, flags)
  claim every flag: Flag {
    flags.has(flag)
      == ((old flags).has(flag)
        or (is_against(@number, flag)
          and is_loop_mismatch(
            without_trailer(flag),
            source,
            seen,
            @first,
            @axles,
            gap_tolerance_mm,
          )))
  }

  claim is_in_order(flags) and stop_short_of(@first + @axles.size, flags)

  for own, axle in @axles {
    invariant every flag: Flag {
      flags.has(flag)
        == ((old flags).has(flag)
          or (is_against(@number, flag)
            and is_loop_mismatch(
              without_trailer(flag),
              source,
              seen,
              @first,
              @axles,
              gap_tolerance_mm,
            )
            and rank(flag) < 3 * (@first + own)))
    }

    // The flags so far are for earlier axles, so this axle's belong after them.
    invariant is_in_order(flags) and stop_short_of(@first + own, flags)

    at = @first + own
    gap = LoopReading { source, seen: seen[at].gap_mm, registered: axle.gap_mm }
    if own > 0 and (gap.seen - gap.registered).abs() > gap_tolerance_mm {
      flags.push(against(@number, :loop_gap(at, gap)))
    }

    wheels = LoopReading { source, seen: seen[at].wheels, registered: axle.wheels }
    if wheels.seen != wheels.registered { flags.push(against(@number, :loop_wheels(at, wheels))) }

    if not seen[at].is_grounded and not axle.is_liftable {
      flags.push(against(@number, :loop_lifted(at, source)))
    }
  }
}

fn Readings.differ_by_more_than(self, tolerance: Int) -> Bool {
  (@entry - @registered).abs() > tolerance or (@exit - @registered).abs() > tolerance
}

// The claims are written in terms of these definitions, which are never compiled.

// The registration of each of a passage's vehicles, front first. It's none for a trailer with the
// towing vehicle's plate.
pub spec fn rig_of(
  passage: Passage,
  towing: Registration,
  trailers: [Registration],
) -> [Registration?] {
  range_list(0, passage.trailers.size + 1).map(vehicle => if vehicle == 0 {
    some(towing)
  } else if passage.trailers.get(vehicle - 1) == passage.plate {
    none
  } else if 0 < vehicle <= trailers.size {
    trailers[vehicle - 1]
  } else {
    :unavailable
  })
}

// Whether a flag tells the truth about a passage, and about a mismatch.
pub spec fn is_due(flag: Flag, passage: Passage, rig: [Registration?], tolerance: Int) -> Bool {
  is_plate_flag(flag, passage, rig)
    or is_count_flag(flag, passage, rig)
    or is_axle_flag(flag, passage, rig, tolerance)
}

pub spec fn is_plate_flag(flag: Flag, passage: Passage, rig: [Registration?]) -> Bool {
  vehicle = vehicle_of(flag)
  is_against(vehicle, flag) and vehicle < rig.size and match without_trailer(flag) {
    :not_registered => rig[vehicle] is some(:not_registered)
    :registration_unavailable => rig[vehicle] is some(:unavailable)
    :shared_plate(first) => first < vehicle <= passage.trailers.size
      and is_first_with(passage.trailers[vehicle - 1], first, passage)
      and rig[vehicle] is not none
    else => false
  }
}

// Whether this is the number of the first trailer that has the plate.
pub spec fn is_first_with(plate: Str, trailer: Int, passage: Passage) -> Bool {
  0 < trailer <= passage.trailers.size
    and passage.trailers[trailer - 1] == plate
    and every ahead in 0..trailer - 1 { passage.trailers[ahead] != plate }
}

pub spec fn is_count_flag(flag: Flag, passage: Passage, rig: [Registration?]) -> Bool {
  if compared_count(rig) == 0 { return false }
  if is_acceptable(passage.entry.size, rig) and is_acceptable(passage.exit.size, rig) {
    return false
  }

  if compared_count(rig) == rig.size and last_allowance(rig) == 0 {
    flag is :axle_count(counts)
      and shows_difference(
        counts,
        passage.entry.size,
        passage.exit.size,
        axles_ahead_of(rig.size, rig),
        0,
      )
  } else {
    flag is :axle_count_outside(counts) and are_counts_of(counts, passage, rig)
  }
}

pub spec fn are_counts_of(counts: Counts, passage: Passage, rig: [Registration?]) -> Bool {
  counts.entry == passage.entry.size
    and counts.exit == passage.exit.size
    and counts.least == axles_ahead_of(compared_count(rig), rig)
    and if rig.size > 0 and compared_count(rig) == rig.size {
      counts.most is some(most) and most == counts.least + last_allowance(rig)
    } else {
      counts.most is none
    }
}

pub spec fn is_axle_flag(
  flag: Flag,
  passage: Passage,
  rig: [Registration?],
  tolerance: Int,
) -> Bool {
  vehicle = vehicle_of(flag)
  if not is_against(vehicle, flag) or vehicle >= compared_count(rig) { return false }

  own = without_trailer(flag)
  first = axles_ahead_of(vehicle, rig)
  registered = axles_of(rig[vehicle])
  if is_acceptable(passage.entry.size, rig) and is_acceptable(passage.exit.size, rig) {
    is_mismatch(own, passage.entry, passage.exit, first, registered, tolerance)
  } else if is_acceptable(passage.entry.size, rig) {
    is_loop_mismatch(own, :entry, passage.entry, first, registered, tolerance)
  } else {
    is_acceptable(passage.exit.size, rig)
      and is_loop_mismatch(own, :exit, passage.exit, first, registered, tolerance)
  }
}

// The vehicles are compared up to the first whose registration wasn't found.
pub spec fn compared_count(rig: [Registration?]) -> Int {
  rig.find_where(registration => registration is some(:not_registered | :unavailable)) else rig.size
}

pub spec fn axles_ahead_of(vehicle: Int, rig: [Registration?]) -> Int {
  if 0 <= vehicle <= rig.size {
    rig[..vehicle].sum(registration => axles_of(registration).size)
  } else {
    0
  }
}

pub proof fn axles_add_up(ahead: Int, behind: Int, rig: [Registration?]) {
  require 0 <= ahead <= behind <= rig.size

  claim 0 <= axles_ahead_of(ahead, rig) <= axles_ahead_of(behind, rig)
}

// Whether a loop may report this many axles.
pub spec fn is_acceptable(count: Int, rig: [Registration?]) -> Bool {
  compared = compared_count(rig)
  least = axles_ahead_of(compared, rig)
  compared > 0 and count >= least and (compared < rig.size or count <= least + last_allowance(rig))
}

pub spec fn axles_of(registration: Registration?) -> [RegisteredAxle] {
  if registration is some(:found(axles) | :found_with_allowance(axles, _)) { axles } else { [] }
}

pub spec fn allowance_of(registration: Registration) -> Int {
  if registration is :found_with_allowance(_, allowance) { allowance } else { 0 }
}

// The allowance of the last vehicle that has a plate of its own.
pub spec fn last_allowance(rig: [Registration?]) -> Int {
  if rig.is_empty() { return 0 }
  if rig[rig.size - 1] is some(last) {
    allowance_of(last)
  } else {
    last_allowance(rig[..rig.size - 1])
  }
}

// In these two, the vehicle's front axle is at `first` in the loops' reports.
pub spec fn is_mismatch(
  flag: Flag,
  entry: [Axle],
  exit: [Axle],
  first: Int,
  registered: [RegisteredAxle],
  tolerance: Int,
) -> Bool {
  end = first + registered.size
  end <= entry.size and end <= exit.size and match flag {
    :gap(at, gaps) => first < at < end
      and shows_difference(
        gaps,
        entry[at].gap_mm,
        exit[at].gap_mm,
        registered[at - first].gap_mm,
        tolerance,
      )
    :wheels(at, wheels) => first <= at < end
      and shows_difference(
        wheels,
        entry[at].wheels,
        exit[at].wheels,
        registered[at - first].wheels,
        0,
      )
    :lifted(at) => first <= at < end
      and not (registered[at - first].is_liftable
        or (entry[at].is_grounded and exit[at].is_grounded))
    :not_registered | :registration_unavailable | :shared_plate(_) => false
    :axle_count(_) | :axle_count_outside(_) => false
    :loop_gap(_, _) | :loop_wheels(_, _) | :loop_lifted(_, _) | :trailer(_, _) => false
  }
}

pub spec fn is_loop_mismatch(
  flag: Flag,
  source: Loop,
  seen: [Axle],
  first: Int,
  registered: [RegisteredAxle],
  tolerance: Int,
) -> Bool {
  end = first + registered.size
  end <= seen.size and match flag {
    :loop_gap(at, gap) => first < at < end
      and gap
        == LoopReading { source, seen: seen[at].gap_mm, registered: registered[at - first].gap_mm }
      and not (gap.registered - tolerance <= gap.seen <= gap.registered + tolerance)
    :loop_wheels(at, wheels) => first <= at < end
      and wheels
        == LoopReading { source, seen: seen[at].wheels, registered: registered[at - first].wheels }
      and wheels.seen != wheels.registered
    :loop_lifted(at, named) => first <= at < end
      and named == source
      and not (registered[at - first].is_liftable or seen[at].is_grounded)
    :not_registered | :registration_unavailable | :shared_plate(_) => false
    :axle_count(_) | :axle_count_outside(_) => false
    :gap(_, _) | :wheels(_, _) | :lifted(_) | :trailer(_, _) => false
  }
}

pub spec fn shows_difference(
  shown: Readings,
  entry: Int,
  exit: Int,
  registered: Int,
  tolerance: Int,
) -> Bool {
  shown.entry == entry
    and shown.exit == exit
    and shown.registered == registered
    and (min(entry, exit) < registered - tolerance or max(entry, exit) > registered + tolerance)
}

// Whether the flags are for the plates, the number of axles and then the axles, each front first,
// with none repeated.
pub spec fn is_in_order(flags: [Flag]) -> Bool {
  every later in 0..flags.size {
    every earlier in 0..later { comes_before(flags[earlier], flags[later]) }
  }
}

pub spec fn comes_before(a: Flag, b: Flag) -> Bool {
  stage(a) < stage(b) or (stage(a) == stage(b) and rank(a) < rank(b))
}

// Whether none of the flags is for the axle at this position, or for one behind it.
spec fn stop_short_of(at: Int, flags: [Flag]) -> Bool {
  every flag in flags { stage(flag) < 2 or rank(flag) < 3 * at }
}

pub spec fn stage(flag: Flag) -> Int {
  match without_trailer(flag) {
    :not_registered | :registration_unavailable | :shared_plate(_) => 0
    :axle_count(_) | :axle_count_outside(_) => 1
    else => 2
  }
}

// An axle's gap comes before its wheels, and those before its lifting. A plate's lookup comes
// before its being shared.
pub spec fn rank(flag: Flag) -> Int {
  match without_trailer(flag) {
    :gap(axle, _) | :loop_gap(axle, _) => 3 * axle
    :wheels(axle, _) | :loop_wheels(axle, _) => 3 * axle + 1
    :lifted(axle) | :loop_lifted(axle, _) => 3 * axle + 2
    :shared_plate(_) => 2 * vehicle_of(flag) + 1
    else => 2 * vehicle_of(flag)
  }
}

// The place of the vehicle that a flag is against.
pub spec fn vehicle_of(flag: Flag) -> Int {
  if flag is :trailer(number, _) { number } else { 0 }
}

pub spec fn is_against(vehicle: Int, flag: Flag) -> Bool {
  vehicle_of(flag) == vehicle and (flag is :trailer(_, _)) == (vehicle > 0)
}

pub spec fn without_trailer(flag: Flag) -> Flag {
  if flag is :trailer(_, own) { own } else { flag }
}
