// Decides which axles count, and measures the vehicle that they make up.

part of axles

// One axle, as one sensor loop reported it. The gap is to the axle before it, grounded or not. The
// front axle has none before it, so its gap is ignored.
pub data Axle { gap_mm: u32, wheels: u8, is_grounded: Bool }

// The counted axles of a vehicle, front first. gaps_mm[0] lies between the first two of them.
pub type Layout {
  pub readonly wheels: List<u8>,
  pub readonly gaps_mm: List<Int>,
  pub readonly wheelbase_mm: Int,
}
  claim @wheels.size == @gaps_mm.size + 1
  claim @gaps_mm.sum() == @wheelbase_mm
  claim every gap in @gaps_mm { gap >= 0 }

pub fn Layout.axle_count(self) -> Int {
  claim result == @wheels.size

  @wheels.size
}

Layout is Shown {
  fn text(self) -> Text {
    "wheels {@wheels.map(Int)}, gaps {@gaps_mm} mm, wheelbase {@wheelbase_mm} mm"
  }
}

// Returns the layout of the axles that count, as one loop saw them, or none if none does. The other
// loop's report only says which were grounded there.
fn count_axles(seen: [Axle], other: [Axle]) -> Layout? {
  proved require seen.size == other.size
  claim (result is none) == counted_positions(seen, other).is_empty()
  claim if result is some(layout) { is_layout_of(layout, seen, counted_positions(seen, other)) }

  var wheels = List<u8>(), gaps_mm = List<Int>(), wheelbase_mm = 0, since_counted_mm = 0
  spec var counted = List<Int>()
  for at, axle in seen {
    invariant counted == range_list(0, at).filter(i => seen[i].is_grounded and other[i].is_grounded)
    invariant wheels.size == counted.size and gaps_mm.size == max(counted.size - 1, 0)
    invariant every i, place in counted { 0 <= place < at and wheels[i] == seen[place].wheels }
    invariant every i, gap in gaps_mm { gap == distance_mm(seen, counted[i], counted[i + 1]) }
    invariant wheelbase_mm == gaps_mm.sum()
    invariant if counted.last() is some(last) {
      wheelbase_mm == distance_mm(seen, counted[0], last)
        and since_counted_mm == distance_mm(seen, last, at - 1)
    }

    // A lifted axle still takes up room, so its gap becomes part of the next counted axle's.
    since_counted_mm += axle.gap_mm
    if not (axle.is_grounded and other[at].is_grounded) { continue }

    if not wheels.is_empty() {
      gaps_mm.push(since_counted_mm)
      wheelbase_mm += since_counted_mm
    }

    wheels.push(axle.wheels)
    since_counted_mm = 0
    spec counted = counted + [at]
  }

  if wheels.is_empty() { none } else { Layout { wheels, gaps_mm, wheelbase_mm } }
}

// The claims are written in terms of these definitions, which are never compiled.

// The positions of the axles that were grounded at both loops.
pub spec fn counted_positions(entry: [Axle], exit: [Axle]) -> [Int] {
  range_list(0, min(entry.size, exit.size))
    .filter(at => entry[at].is_grounded and exit[at].is_grounded)
}

// The distance from the axle at one position to the axle at a later one.
pub spec fn distance_mm(axles: [Axle], from: Int, to: Int) -> Int {
  if 0 <= from <= to < axles.size { axles[from + 1..to + 1].sum(axle => axle.gap_mm) } else { 0 }
}

// Whether a layout has just the axles at these positions, each with its wheels and in its place.
pub spec fn is_layout_of(layout: Layout, axles: [Axle], positions: [Int]) -> Bool {
  layout.wheels.size == positions.size
    and (every i, at in positions {
      0 <= at < axles.size and layout.wheels[i] == axles[at].wheels
    })
    and (every i, gap in layout.gaps_mm {
      gap == distance_mm(axles, positions[i], positions[i + 1])
    })
    and layout.wheelbase_mm == distance_mm(axles, positions[0], positions[positions.size - 1])
}
