// No input that's within the limits makes a call panic or hang.

import ../axles { Assessment, Layout, Passage, Places, Registration, Rig, Row }
import ./lookup { find_in }

// Every passage gets a verdict and its flags, however odd its readings, the table or the
// registrations. The first limit is the most gaps whose sum is sure to fit in an Int. The second
// keeps the total of the registered axles within a Size, which holds 2^56. The towing vehicle's
// need no limit, since no list has more than 2^48 items.
pub fn assess_anything(
  passage: Passage,
  rows: [Row],
  register: Map<Text, Registration>,
  tolerance: u32,
) -> Assessment {
  require passage.entry.size <= 1 << 31
  proved require passage.trailers.sum(
    plate => axles.axles_of(register.get(plate) else :not_registered).size
  ) <= 1 << 55

  claim never panics
  claim terminates

  spec trailers = passage.trailers.map(plate => find_in(register, plate))
  spec rig = Rig { passage, towing: find_in(register, passage.plate), trailers }
  prove trailers.sum(registration => axles.axles_of(registration).size) <= 1 << 55
  proof no_more_axles(trailers.size, rig)
  prove every vehicle in 0..=axles.vehicle_count(rig) {
    axles.axles_ahead_of(vehicle, rig) <= 1 << 56
  } by {
    axles.axles_add_up(vehicle, axles.vehicle_count(rig), rig)
  }

  axles.assess(passage, rows, plate => find_in(register, plate), tolerance)
}

// Every layout can be shown in metres, with each number of places.
pub fn show_anything(layout: Layout, places: Places) -> Text {
  require layout.wheels.size <= 1 << 31

  claim never panics
  claim terminates

  layout.in_metres(places)
}

// Lemmas

// The towing vehicle and its first few trailers have no more axles than their registrations list.
proof fn no_more_axles(count: Size, rig: Rig) {
  require count <= rig.trailers.size

  claim axles.axles_ahead_of(count + 1, rig)
    <= axles.axles_of(rig.towing).size
      + rig.trailers[..count].sum(registration => axles.axles_of(registration).size)

  if count > 0 { no_more_axles(count - 1, rig) }
}
