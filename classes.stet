// The operator's table of classes.

part of axles

pub type Interval = anything | exactly(Int) | at_least(Int) | at_most(Int) | between(Int, Int)

// The numbers that a row accepts. Both ends are included. They can't be swapped, since the row
// would then silently pass its vehicles on to a later one.
pub type Bounds = Interval where not (it is :between(low, high) and low > high)

// One row of the table. A vehicle fits it if its counted axles are within all of these bounds.
// Several rows may have the same class.
pub data Row {
  class: Text,
  axles: Bounds = :anything,
  wheelbase_mm: Bounds = :anything,
  // The most wheels on any one axle, so :at_least(4) asks for twin tyres somewhere.
  most_wheels: Bounds = :anything,
  // These two start at the front. A vehicle may have more gaps or axles than they list, but it
  // doesn't fit if it has fewer.
  gaps_mm: List<Bounds> = [],
  wheels: List<Bounds> = [],
}

// The counted axles as one loop measured them, and their class, which is none if no row fits.
pub data Finding { class: Text?, layout: Layout }

fn Finding.text_at(self, place: Str) -> Text {
  "{@class else "no class"} at the {place} ({@layout})"
}

fn find_class(take layout: Layout, rows: [Row]) -> Finding {
  at = rows.find_where(row => row.fits(layout)) else return Finding { class: none, layout }
  Finding { class: rows[at].class, layout }
}

fn Interval.has(self, number: Int) -> Bool {
  match self {
    :anything => true
    :exactly(wanted) => number == wanted
    :at_least(low) => number >= low
    :at_most(high) => number <= high
    :between(low, high) => low <= number <= high
  }
}

fn Row.fits(self, layout: Layout) -> Bool {
  claim result == describes(self, layout)

  if @gaps_mm.size > layout.gaps_mm.size or @wheels.size > layout.wheels.size { return false }
  if not @axles.has(layout.axle_count()) or not @wheelbase_mm.has(layout.wheelbase_mm) {
    return false
  }

  for at, bounds in @gaps_mm {
    if not bounds.has(layout.gaps_mm[at]) { return false }
  }

  for at, bounds in @wheels {
    if not bounds.has(layout.wheels[at]) { return false }
  }

  @most_wheels.has(layout.wheels.max() else panic("a layout has an axle"))
}

// The claims are written in terms of these definitions, which are never compiled.

pub spec fn is_within(number: Int, bounds: Bounds) -> Bool {
  (if bounds is :exactly(low) | :at_least(low) | :between(low, _) { number >= low })
    and (if bounds is :exactly(high) | :at_most(high) | :between(_, high) { number <= high })
}

pub spec fn describes(row: Row, layout: Layout) -> Bool {
  is_within(layout.wheels.size, row.axles)
    and is_within(layout.wheelbase_mm, row.wheelbase_mm)
    and (layout.wheels.max() is some(most) and is_within(most, row.most_wheels))
    and (every i, bounds in row.gaps_mm {
      i < layout.gaps_mm.size and is_within(layout.gaps_mm[i], bounds)
    })
    and (every i, bounds in row.wheels {
      i < layout.wheels.size and is_within(layout.wheels[i], bounds)
    })
}

// Whether this is the class of the first row that describes the layout.
pub spec fn is_class_of(class: Str, layout: Layout, rows: [Row]) -> Bool {
  rows.find_where(row => describes(row, layout)) is some(at) and rows[at].class == class
}

pub spec fn has_no_class(layout: Layout, rows: [Row]) -> Bool {
  every row in rows { not describes(row, layout) }
}

pub spec fn follows_table(finding: Finding, rows: [Row]) -> Bool {
  if finding.class is some(class) {
    is_class_of(class, finding.layout, rows)
  } else {
    has_no_class(finding.layout, rows)
  }
}
