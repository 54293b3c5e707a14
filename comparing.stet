// Compares a passage with the registrations of the towing vehicle and its trailers.

part of axles

// Lists the plates whose registrations weren't found or that trailers share, an unacceptable number
// of axles, and then each way in which either loop's report differs from the registrations, front
// first. A gap may be off by up to gap_tolerance_mm.
//
// `trailers` has the registrations of the passage's trailers, in order. A trailer that's given none
// couldn't be looked up, and spare ones are ignored. So is whatever is given for a trailer with the
// towing vehicle's plate, which counts as having no plate.
pub fn mismatches(
  passage: Passage,
  registration: Registration,
  gap_tolerance_mm: u32 = 0,
  trailers: [Registration] = [],
) -> List<Flag> {
  spec given_rig = Rig { passage, towing: registration, trailers }

  claim every flag: Flag {
    result.has(flag) == is_due(flag, given_rig, gap_tolerance_mm)
  }

  claim is_in_order(result)
  claim if result.is_empty() {
    is_acceptable(passage.entry.size, given_rig) and is_acceptable(passage.exit.size, given_rig)
  }

  rig = Rig { passage, towing: registration, trailers }
  var flags = rig.plate_flags()
  prove if compared_count(rig) == 0 {
    flags.has(:not_registered) or flags.has(:registration_unavailable)
  }

  counts = rig.counts() else return flags
  is_entry_compared = counts.accepts(counts.entry)
  is_exit_compared = counts.accepts(counts.exit)
  if not (is_entry_compared and is_exit_compared) { flags.push(counts.flag()) }

  // So far, the flags are just those for the plates and the number of axles.
  prove every flag: Flag {
    flags.has(flag) == (is_plate_flag(flag, rig) or is_count_flag(flag, rig))
  }

  // Nothing says which axle is which in a report with an unacceptable number of them, or behind a
  // vehicle whose registration wasn't found.
  var first = 0
  for number in 0..rig.size() {
    invariant number <= compared_count(rig) and first == axles_ahead_of(number, rig)
    invariant every flag: Flag {
      flags.has(flag)
        == (is_due(flag, rig, gap_tolerance_mm)
          and (stage(flag) != :axles or vehicle_of(flag) < number))
    }

    invariant is_in_order(flags) and stop_short_of(first, flags)

    if not rig.has_own_plate(number) { continue }
    prove (rig.registration(number).if_found() is none) == (number == compared_count(rig))
    (axles, _) = rig.registration(number).if_found() else break

    prove number < compared_count(rig) and axles == own_axles(number, rig)
    proof axles_add_up(number + 1, compared_count(rig), rig)
    vehicle = Vehicle { number, first, axles }
    if is_entry_compared and is_exit_compared {
      vehicle.compare(Reports.both(passage), gap_tolerance_mm, edit flags)
    } else if is_entry_compared {
      vehicle.compare(Reports.alone(:entry, passage.entry), gap_tolerance_mm, edit flags)
    } else if is_exit_compared {
      vehicle.compare(Reports.alone(:exit, passage.exit), gap_tolerance_mm, edit flags)
    }

    first += axles.size
  }

  flags
}

fn Rig.plate_flags(self) -> List<Flag> {
  claim every flag: Flag { result.has(flag) == is_plate_flag(flag, self) }

  claim is_in_order(result)

  var flags = List<Flag>(), first_trailers = Map<Str, Size>()
  for vehicle in 0..@size() {
    invariant every flag: Flag {
      flags.has(flag) == (is_plate_flag(flag, self) and vehicle_of(flag) < vehicle)
    }

    invariant is_in_order(flags)
    invariant every flag in flags { stage(flag) == :plates and place(flag) < vehicle }
    invariant every plate, first in first_trailers {
      first < vehicle and is_first_with(plate, first, @passage)
    }

    invariant every at in 0..vehicle - 1 {
      @passage.trailers[at] == @passage.plate or first_trailers.has(@passage.trailers[at])
    }

    if not @has_own_plate(vehicle) { continue }
    match @registration(vehicle) {
      :not_registered => flags.push(against(vehicle, :not_registered))
      :unavailable => flags.push(against(vehicle, :registration_unavailable))
      :found(_) | :found_with_allowance(_, _) => {}
    }

    if vehicle > 0 {
      first = first_trailers.get_or_insert(@passage.trailers[vehicle - 1], vehicle)
      if first != vehicle { flags.push(:trailer(vehicle, :shared_plate(first))) }
    }
  }

  flags
}

// Returns none if the towing vehicle's registration wasn't found, since nothing is then compared.
fn Rig.counts(self) -> Counts? {
  claim (result is none) == (compared_count(self) == 0)
  claim if result is some(found) { are_counts_of(found, self) }

  (axles, allowance) = try @towing.if_found()
  var counts = Counts {
    entry: @passage.entry.size,
    exit: @passage.exit.size,
    least: axles.size,
    most: axles.size + allowance,
  }

  for vehicle in 1..@size() {
    // Every registration so far was found.
    invariant vehicle <= compared_count(self)
    invariant counts.least == axles_ahead_of(vehicle, self)
    invariant counts.most is some(most) and most == counts.least + last_allowance(vehicle, self)

    if not @has_own_plate(vehicle) { continue }
    (trailer_axles, trailer_allowance) = @registration(vehicle).if_found()
      else return Counts { ..counts, most: none }
    counts.least += trailer_axles.size
    counts.most = counts.least + trailer_allowance
  }

  counts
}

fn against(vehicle: Size, take flag: Flag) -> Flag {
  if vehicle == 0 { flag } else { :trailer(vehicle, flag) }
}

fn Counts.accepts(self, count: Size) -> Bool {
  @least <= count and not (@most is some(most) and count > most)
}

fn Counts.flag(self) -> Flag {
  if @most != @least { return :axle_count_outside(self) }
  :axle_count(Readings { entry: @entry, exit: @exit, registered: @least })
}

// The reports that are compared with the registrations. If just one loop's is, `only` names it, and
// its report stands on both sides, so that the same checks serve for one loop and for two.
type Reports { entry: [Axle], exit: [Axle], only: Loop? }

fn Reports.both(passage: Passage) -> Reports {
  Reports { entry: passage.entry, exit: passage.exit, only: none }
}

fn Reports.alone(source: Loop, seen: [Axle]) -> Reports {
  Reports { entry: seen, exit: seen, only: source }
}

fn Reports.gap_flag(self, at: Size, gaps: Readings) -> Flag {
  if @only is some(source) { :loop_gap(at, gaps.at_loop(source)) } else { :gap(at, gaps) }
}

fn Reports.wheels_flag(self, at: Size, wheels: Readings) -> Flag {
  if @only is some(source) { :loop_wheels(at, wheels.at_loop(source)) } else { :wheels(at, wheels) }
}

fn Reports.lifted_flag(self, at: Size) -> Flag {
  if @only is some(source) { :loop_lifted(at, source) } else { :lifted(at) }
}

// A vehicle that's compared. Its front axle is at `first` in the loops' reports.
type Vehicle { number: Size, first: Size, axles: [RegisteredAxle] }

// Compares the reports with the registration, axle by axle. It's inline so that a report which
// stands on both sides is only checked once, which halves the work.
inline fn Vehicle.compare(self, reports: Reports, gap_tolerance_mm: u32, edit flags: List<Flag>) {
  proved require @first + @axles.size <= min(reports.entry.size, reports.exit.size)
  proved require if reports.only is not none { reports.entry == reports.exit }
  proved require is_in_order(flags) and stop_short_of(@first, flags)
  claim every flag: Flag {
    flags.has(flag) == ((old flags).has(flag) or @is_due(flag, reports, gap_tolerance_mm))
  }

  claim is_in_order(flags) and stop_short_of(@first + @axles.size, flags)

  for own, axle in @axles {
    invariant every flag: Flag {
      flags.has(flag)
        == ((old flags).has(flag)
          or (@is_due(flag, reports, gap_tolerance_mm) and place(flag) < @first + own))
    }

    // The flags so far are for earlier axles, so this axle's belong after them.
    invariant is_in_order(flags) and stop_short_of(@first + own, flags)

    at = @first + own
    entry = reports.entry[at]
    exit = reports.exit[at]
    gaps = Readings { entry: entry.gap_mm, exit: exit.gap_mm, registered: axle.gap_mm }
    if own > 0 and gaps.differ_by_more_than(gap_tolerance_mm) {
      flags.push(against(@number, reports.gap_flag(at, gaps)))
    }

    wheels = Readings { entry: entry.wheels, exit: exit.wheels, registered: axle.wheels }
    if entry.wheels != axle.wheels or exit.wheels != axle.wheels {
      flags.push(against(@number, reports.wheels_flag(at, wheels)))
    }

    is_lifted = not entry.is_grounded or not exit.is_grounded
    if is_lifted and not axle.is_liftable { flags.push(against(@number, reports.lifted_flag(at))) }
  }
}

// Whether a flag is for one of this vehicle's mismatches. The rules see only the real reports.
spec fn Vehicle.is_due(self, flag: Flag, reports: Reports, tolerance: Int) -> Bool {
  entry = if reports.only == :exit { [] } else { reports.entry }
  exit = if reports.only == :entry { [] } else { reports.exit }
  is_against(@number, flag)
    and is_mismatch(without_trailer(flag), entry, exit, @first, @axles, tolerance)
}

fn Readings.at_loop(self, source: Loop) -> LoopReading {
  LoopReading {
    source,
    seen: if source == :entry { @entry } else { @exit },
    registered: @registered,
  }
}

fn Readings.differ_by_more_than(self, tolerance: Int) -> Bool {
  (@entry - @registered).abs() > tolerance or (@exit - @registered).abs() > tolerance
}
