#!/bin/sh
# Callers copy the README's first table, so this checks what it charges, just as it's written there.
set -e
package=$PWD
work=$(mktemp -d)
trap 'rm -rf "$work"' EXIT
cd "$work"
mkdir src
cp "$package/package.stet" .
stet add "$package" toll/axles >/dev/null

{
  echo 'import toll/axles { Axle, Passage, Row }'
  awk '/^const tariff/ { inside = 1 } inside { print } inside && /^]/ { exit }' "$package/README.md"
} >src/tariff.stet

cat >src/tariff.tests <<'TESTS'
// The gaps are from the second axle on.
fn class_of(wheels: [u8], gaps_mm: [u32]) -> Text {
  seen = List.filled_by(wheels.size, at => Axle {
    gap_mm: if at == 0 { 0 } else { gaps_mm[at - 1] },
    wheels: wheels[at],
    is_grounded: true,
  })

  match axles.classify(Passage { plate: "", entry: seen, exit: seen }, tariff) {
    :classified(class, _) => class
    :review(:no_row_fits(_)) => "no row fits"
    :review(reason) => "{reason}"
  }
}

test class_of {
  [2, 2, 2], [3200, 3500] => "car with trailer"
  [2, 2, 2], [3201, 3500] => "heavy truck"
  [2, 2], [500]           => "car"
  [2, 2], [499]           => "no row fits"
  [0, 0], [0]             => "no row fits"
  [2, 0], [2700]          => "no row fits"
  [0, 4, 4], [3900, 1350] => "no row fits"
}
TESTS
stet test src/tariff.tests
