// Sorts the vehicles that pass under a toll gantry into classes, by their axles.

pub module

must be proved

part counting, classes, registration, flags, comparing, rig_rules, flag_rules, metres
part proofs/rounding

// What the two sensor loops reported of one vehicle and what it tows. Each lists every axle, front
// first. `trailers` has the trailers' plates, also front first.
pub data Passage { plate: Text, entry: List<Axle>, exit: List<Axle>, trailers: List<Text> = [] }

pub type Verdict = classified(class: Text, layout: Layout) | review(ReviewReason)

pub type ReviewReason =
  | counts_differ(entry: Int, exit: Int)
  | no_axle_counts
  | no_row_fits(Layout)
  | loops_disagree(entry: Finding, exit: Finding)

ReviewReason is Shown {
  fn text(self) -> Text {
    match self {
      :counts_differ(entry, exit) => "axle counts differ: {entry} at the entry, {exit} at the exit"
      :no_axle_counts => "no axle was grounded at both the entry and the exit"
      :no_row_fits(layout) => "no row of the table fits {layout}"
      :loops_disagree(entry, exit) =>
        "the loops disagree: {entry.text_at("entry")}, {exit.text_at("exit")}"
    }
  }
}

pub data Assessment { verdict: Verdict, flags: List<Flag> }

// Classifies a passage, and checks it against the registrations of its plates. The lookup is called
// once for each, front first, even for a passage that goes to review. It can't fail, since that
// would cost the passage its class, so one that gets no answer returns :unavailable. Nor can it
// send an HTTP request, so ask a remote register first, and pass a lookup that reads its answers.
pub fn assess(
  passage: Passage,
  rows: [Row],
  look_up: readonly fn(Str) -> Registration,
  gap_tolerance_mm: u32 = 0,
) -> Assessment {
  claim result.verdict == classify(passage, rows)

  verdict = classify(passage, rows)
  registration = look_up(passage.plate)
  trailers = passage.trailers.map(plate => look_up(plate))
  Assessment { verdict, flags: mismatches(passage, registration, gap_tolerance_mm, trailers) }
}

// Gives a passage the class that both loops' readings of its counted axles have in the table, or
// marks it for review. Where just one layout is returned, it's the entry's.
pub fn classify(passage: Passage, rows: [Row]) -> Verdict {
  spec positions = counted_positions(passage.entry, passage.exit)

  claim (result is :review(:counts_differ(_, _))) == (passage.entry.size != passage.exit.size)
  claim match result {
    :classified(class, layout) => is_layout_of(layout, passage.entry, positions)
      and is_class_of(class, layout, rows)
      and any other: Layout {
        is_layout_of(other, passage.exit, positions) and is_class_of(class, other, rows)
      }
    :review(:counts_differ(entry, exit)) =>
      entry == passage.entry.size and exit == passage.exit.size
    :review(:no_axle_counts) => positions.is_empty()
    :review(:no_row_fits(layout)) => is_layout_of(layout, passage.entry, positions)
      and has_no_class(layout, rows)
      and any other: Layout {
        is_layout_of(other, passage.exit, positions) and has_no_class(other, rows)
      }
    :review(:loops_disagree(entry, exit)) => entry.class != exit.class
      and is_layout_of(entry.layout, passage.entry, positions)
      and is_layout_of(exit.layout, passage.exit, positions)
      and follows_table(entry, rows)
      and follows_table(exit, rows)
  }

  if passage.entry.size != passage.exit.size {
    return :review(:counts_differ(passage.entry.size, passage.exit.size))
  }

  // The same axles count whichever loop measures them.
  prove counted_positions(passage.exit, passage.entry) == positions

  entry_layout = count_axles(passage.entry, passage.exit) else return :review(:no_axle_counts)
  exit_layout = count_axles(passage.exit, passage.entry) else panic("the same axles count")
  entry = find_class(entry_layout, rows)
  exit = find_class(exit_layout, rows)
  if entry.class != exit.class { return :review(:loops_disagree(entry, exit)) }

  class = entry.class else return :review(:no_row_fits(entry.layout))
  :classified(class, entry.layout)
}
