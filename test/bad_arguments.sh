#!/bin/sh
# How swapped ends and a wrong number of places are refused.
. test/common.sh

# Ends that are only known at run time can be checked first. If they aren't, swapped ones panic.
build bounds <<'END'
import toll/axles { Bounds, Row }

fn main() {
  [low, high] = Env.args().filter_map(arg => arg.to_int()) else return
  Console.print("valid: {Bounds.of(:between(low, high)) is not none}")
  row = Row { class: "made", axles: :between(low, high) }
  Console.print(row.class)
}
END
test "$(tmp/bounds 2 5)" = "valid: true
made"
stops_after "valid: false" '^stopped: Where' tmp/bounds 5 2

# So can a number of places. If it isn't, any but 1, 2 or 3 panics, and nothing is shown.
build places <<'END'
import toll/axles { Axle, Passage, Places }

fn main() {
  [places] = Env.args().filter_map(arg => arg.to_int()) else return
  Console.print("valid: {Places.of(places) is not none}")
  seen = [Axle { gap_mm: 0, wheels: 2, is_grounded: true }]
  :review(:no_row_fits(layout)) = axles.classify(Passage { plate: "", entry: seen, exit: seen }, [])
    else return
  Console.print(layout.in_metres(places))
}
END
test "$(tmp/places 1)" = "valid: true
wheels [2], gaps [] m, wheelbase 0.0 m"
for places in 0 4; do
  stops_after "valid: false" '^stopped: Where' tmp/places $places
done

# A wrong number of places that's written in the code doesn't compile.
for places in 0 4; do
  readme_block stet 'places: 3' | sed "s/places: 3/places: $places/" | is_refused Places
done
