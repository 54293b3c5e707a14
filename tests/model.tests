// Compares the package with a plain reading of the spec, on every small vehicle.
import axles { Axle, Passage, Row }

// Where an axle was on the road.
type Contact = both | entry_only | exit_only | neither

// Every sum of these is different, so a gap that's lost or misplaced shows.
const gaps_mm: [u32] = [16_000, 1000, 2000, 4000, 8000]

test "the layout is that of the counted axles, measured from the front of the vehicle" {
  var entry = List<Axle>(), exit = List<Axle>(), wheels = List<u8>(), offsets = List<Int>()
  for at in 0..each(0..=gaps_mm.size) {
    contact = each(Contact.all)
    axle = Axle {
      gap_mm: gaps_mm[at],
      wheels: u8(at + 1),
      is_grounded: contact is :both | :entry_only,
    }

    entry.push(axle)
    exit.push(Axle { ..axle, is_grounded: contact is :both | :exit_only })
    if contact == :both {
      wheels.push(axle.wheels)
      offsets.push(gaps_mm[..at + 1].sum(gap => Int(gap)))
    }
  }

  rows = List.filled_by(6, count => Row { class: "{count} axles", axles: :exactly(count) })
  match axles.classify(Passage { plate: "AB12", entry, exit }, rows) {
    :classified(class, layout) => {
      expect class == "{wheels.size} axles" and layout.wheels == wheels
      expect layout.gaps_mm == List.filled_by(offsets.size - 1, at => offsets[at + 1] - offsets[at])
      expect layout.wheelbase_mm == offsets[offsets.size - 1] - offsets[0]
    }
    :review(reason) => expect reason == :no_axle_counts and wheels.is_empty()
  }
}
