// Compares the package with a plain reading of the spec, on every small vehicle.
import axles { Axle, Row }
import ./helpers { in_words, passage_with }

// Where an axle was on the road.
type Contact = both | entry_only | exit_only | neither

// Every sum of these is different, so a gap that's lost or misplaced shows.
const gaps_mm: [u32] = [16_000, 1000, 2000, 4000, 8000]

test "the layout is that of the counted axles, measured from the front of the vehicle" {
  var entry = List<Axle>(), exit = List<Axle>(), wheels = List<u8>(), offsets = List<Int>()
  for at in 0..each(0..=gaps_mm.size) {
    contact = each(Contact.all)
    axle = Axle {
      gap_mm: gaps_mm[at],
      wheels: u8(at + 1),
      is_grounded: contact is :both | :entry_only,
    }

    entry.push(axle)
    exit.push(Axle { ..axle, is_grounded: contact is :both | :exit_only })
    if contact == :both {
      wheels.push(axle.wheels)
      offsets.push(gaps_mm[..at + 1].sum(gap => Int(gap)))
    }
  }

  rows = List.filled_by(6, count => Row { class: "{count} axles", axles: :exactly(count) })
  match axles.classify(passage_with(entry, exit), rows) {
    :classified(class, layout) => {
      expect class == "{wheels.size} axles" and layout.wheels == wheels
      expect layout.gaps_mm == List.filled_by(offsets.size - 1, at => offsets[at + 1] - offsets[at])
      expect layout.wheelbase_mm == offsets[offsets.size - 1] - offsets[0]
    }
    :review(reason) => expect reason == :no_axle_counts and wheels.is_empty()
  }
}

// A table with a hole in it, and with two rows for one class.
const patchy_table: List<Row> = [
  Row { class: "car", most_wheels: :at_most(2), wheelbase_mm: :at_most(1000) },
  Row { class: "car", most_wheels: :at_most(2), wheelbase_mm: :at_most(2000) },
  Row { class: "truck", most_wheels: :at_least(4) },
]

// What that table makes of one loop's report of the counted axles, and their layout in words.
fn read_off(seen: [Axle], counted: [Int]) -> (Text, Text) {
  wheels = counted.map(at => Int(seen[at].wheels))
  offsets = counted.map(at => seen[..at + 1].sum(axle => Int(axle.gap_mm)))
  gaps = List.filled_by(offsets.size - 1, at => offsets[at + 1] - offsets[at])
  wheelbase = offsets[offsets.size - 1] - offsets[0]
  class = if wheels.has(4) { "truck" } else if wheelbase <= 2000 { "car" } else { "no class" }
  (class, "wheels {wheels}, gaps {gaps} mm, wheelbase {wheelbase} mm")
}

// An axle as a loop might read it.
fn any_axle() -> Axle {
  (gap_mm, wheels, is_grounded) =
    each((1000, 2, true), (1001, 2, true), (1000, 4, true), (1000, 4, false))
  Axle { gap_mm: u32(gap_mm), wheels: u8(wheels), is_grounded }
}

test "the verdict comes from both loops' readings of the counted axles" {
  size = each(1..=3)
  entry = List.filled_by(size, _ => any_axle())
  exit = List.filled_by(size, _ => any_axle())
  verdict = in_words(axles.classify(passage_with(entry, exit), patchy_table))
  counted =
    List.filled_by(size, at => at).filter(at => entry[at].is_grounded and exit[at].is_grounded)
  if counted.is_empty() {
    expect verdict == "for review: no axle was grounded at both the entry and the exit"
    return
  }

  (class, layout) = read_off(entry, counted)
  (exit_class, exit_layout) = read_off(exit, counted)
  expect verdict
    == if class != exit_class {
      "for review: the loops disagree: "
        + "{class} at the entry ({layout}), {exit_class} at the exit ({exit_layout})"
    } else if class == "no class" {
      "for review: no row of the table fits {layout}"
    } else {
      "{class}: {layout}"
    }
}
