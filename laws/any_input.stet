// No input that's within the limits makes a call panic or hang.

import ../axles { Assessment, Layout, Passage, Places, Registration, Row }
import ./lookup { find_in }

// Every passage gets a verdict and its flags, however odd its readings, the table or the
// registrations. The first limit is the most gaps whose sum is sure to fit in an Int. The second
// keeps the total of the registered axles within a Size.
pub fn assess_anything(
  passage: Passage,
  rows: [Row],
  register: Map<Text, Registration>,
  tolerance: u32,
) -> Assessment {
  require passage.entry.size <= 1 << 31
  proved require passage.trailers.sum(
    plate => axles.axles_of(register.get(plate) else :not_registered).size
  ) <= 1 << 55

  claim never panics
  claim terminates

  spec given = passage.trailers.map(plate => find_in(register, plate))
  spec rig = axles.rig_of(passage, find_in(register, passage.plate), given)
  prove given.sum(registration => axles.axles_of(registration).size) <= 1 << 55
  prove every at, registration in given {
    axles.axles_of(rig[at + 1]).size <= axles.axles_of(registration).size
  }

  proof no_more_axles(rig[1..], given)
  prove axles.axles_ahead_of(rig.size, rig) <= (1 << 55) + (1 << 48)
  axles.assess(passage, rows, plate => find_in(register, plate), tolerance)
}

// Every layout can be shown in metres, with each number of places.
pub fn show_anything(layout: Layout, places: Places) -> Text {
  require layout.wheels.size <= 1 << 31

  claim never panics
  claim terminates

  layout.in_metres(places)
}

// Lemmas

proof fn no_more_axles(rig: [Registration?], given: [Registration]) {
  require rig.size == given.size
  require every at, registration in given { rig[at] is none or rig[at] == registration }

  claim rig.sum(registration => axles.axles_of(registration).size)
    <= given.sum(registration => axles.axles_of(registration).size)

  if not rig.is_empty() { no_more_axles(rig[..rig.size - 1], given[..given.size - 1]) }
}
