// A layout as a driver reads it, in metres.
import axles { Layout, Places, Row }
import ./helpers { passage_of, passage_with, report }

fn layout_of(wheels: [u8], gaps_mm: [u32], lifted: Int? = none) -> Layout {
  seen = report(wheels, gaps_mm, lifted)
  :classified(_, layout) =
    axles.classify(passage_of(seen), [Row { class: "any" }]) else panic("the row fits")
  layout
}

test "a layout has 2 places, unless the caller asks for 1 or 3" {
  layout = layout_of([2, 4, 2, 2, 2], [3700, 5600, 1310, 1310])
  expect layout.in_metres()
    == "wheels [2, 4, 2, 2, 2], gaps [3.70, 5.60, 1.31, 1.31] m, wheelbase 11.92 m"
  expect layout.in_metres(1)
    == "wheels [2, 4, 2, 2, 2], gaps [3.7, 5.6, 1.3, 1.3] m, wheelbase 11.9 m"
  expect layout.in_metres(3)
    == "wheels [2, 4, 2, 2, 2], gaps [3.700, 5.600, 1.310, 1.310] m, wheelbase 11.920 m"
}

test "any other number of places is refused" {
  expect Places.of(each(Int.min_value(), -1, 0, 4, Int.max_value())) is none
}

test "lengths are rounded to the nearest, and a half goes up" {
  expect layout_of([2, 2, 4], [3912, 1338]).in_metres()
    == "wheels [2, 2, 4], gaps [3.91, 1.34] m, wheelbase 5.25 m"
  expect layout_of([2, 2], [2685]).in_metres() == "wheels [2, 2], gaps [2.69] m, wheelbase 2.69 m"
  expect layout_of([2, 2], [2684]).in_metres() == "wheels [2, 2], gaps [2.68] m, wheelbase 2.68 m"
  expect layout_of([2, 2], [2650]).in_metres(1) == "wheels [2, 2], gaps [2.7] m, wheelbase 2.7 m"
  expect layout_of([2, 2], [2649]).in_metres(1) == "wheels [2, 2], gaps [2.6] m, wheelbase 2.6 m"
}

test "a gap that spans a lifted axle is rounded once, and still prints in millimetres" {
  layout = layout_of([2, 2, 4], [3914, 1344], lifted: 2)
  expect layout.in_metres() == "wheels [2, 4], gaps [5.26] m, wheelbase 5.26 m"
  expect "{layout}" == "wheels [2, 4], gaps [5258] mm, wheelbase 5258 mm"
}

test "a length has all of its places, and a digit before the point" {
  expect layout_of([2, 2, 2], [9996, 40]).in_metres()
    == "wheels [2, 2, 2], gaps [10.00, 0.04] m, wheelbase 10.04 m"
}

test "a review's layout can be shown, even with one axle" {
  seen = report([2], [])
  :review(:no_row_fits(layout)) = axles.classify(passage_of(seen), []) else panic("no row fits")
  expect layout.in_metres() == "wheels [2], gaps [] m, wheelbase 0.00 m"
}

const by_length: List<Row> = [
  Row { class: "short", wheelbase_mm: :at_most(3000) },
  Row { class: "long" },
]

test "the class goes by the measured millimetres" {
  seen = report([2, 2], [3002])
  :classified(class, layout) = axles.classify(passage_of(seen), by_length) else panic("a row fits")
  expect class == "long"
  expect layout.in_metres() == "wheels [2, 2], gaps [3.00] m, wheelbase 3.00 m"
}

test "loops that disagree each have their own layout" {
  passage = passage_with(report([2, 2], [2994]), report([2, 2], [3006]))
  :review(:loops_disagree(entry, exit)) =
    axles.classify(passage, by_length) else panic("they disagree")
  expect entry.layout.in_metres() == "wheels [2, 2], gaps [2.99] m, wheelbase 2.99 m"
  expect exit.layout.in_metres() == "wheels [2, 2], gaps [3.01] m, wheelbase 3.01 m"
}

test "the widest gaps are exact with 3 places, and thousands aren't separated" {
  expect layout_of([2, 2, 2], [4294967295, 4294967295]).in_metres(3)
    == "wheels [2, 2, 2], gaps [4294967.295, 4294967.295] m, wheelbase 8589934.590 m"
}

test "where the nearest gaps wouldn't add up, those closest to a half go the other way" {
  expect layout_of([2, 2, 4], [3913, 1344]).in_metres()
    == "wheels [2, 2, 4], gaps [3.91, 1.35] m, wheelbase 5.26 m"
  expect layout_of([2, 2, 4], [3916, 1347]).in_metres()
    == "wheels [2, 2, 4], gaps [3.91, 1.35] m, wheelbase 5.26 m"
  expect layout_of([2, 4, 2, 2, 2], [3700, 5630, 1340, 1310]).in_metres(1)
    == "wheels [2, 4, 2, 2, 2], gaps [3.7, 5.6, 1.4, 1.3] m, wheelbase 12.0 m"
}

test "of gaps that are as close to a half, the front ones go up" {
  expect layout_of([2, 2, 2], [1005, 1005]).in_metres()
    == "wheels [2, 2, 2], gaps [1.01, 1.00] m, wheelbase 2.01 m"
  expect layout_of([2, 2, 2, 2, 2], [1004, 1004, 1004, 1004]).in_metres()
    == "wheels [2, 2, 2, 2, 2], gaps [1.01, 1.01, 1.00, 1.00] m, wheelbase 4.02 m"
}

test "a gap that's exact takes no part in a tie" {
  expect layout_of([2, 2, 2, 2, 2], [1050, 0, 1050, 1050]).in_metres(1)
    == "wheels [2, 2, 2, 2, 2], gaps [1.1, 0.0, 1.1, 1.0] m, wheelbase 3.2 m"
}

test "gaps that add up when rounded to the nearest are left so" {
  expect layout_of([2, 2, 2, 2], [1004, 1004, 1005]).in_metres()
    == "wheels [2, 2, 2, 2], gaps [1.00, 1.00, 1.01] m, wheelbase 3.01 m"
}
