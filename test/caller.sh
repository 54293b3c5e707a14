#!/bin/sh
# Adds the package to a new project, and uses it as a stranger would.
set -e
package=$PWD
work=$(mktemp -d)
trap 'rm -rf "$work"' EXIT
cd "$work"
mkdir src
cp "$package/package.stet" .
stet add "$package" toll/axles >/dev/null

readme_block() { sed -n "/^\`\`\`$1\$/,/^\`\`\`\$/p" "$package/README.md" | sed '1d;$d'; }

# The README's example prints what the README says.
readme_block stet >src/main.stet
stet build --dev -o tmp/example >/dev/null
readme_block text >tmp/expected
tmp/example | diff tmp/expected -

# A lookup that tampers with the axles doesn't compile.
cat >src/main.stet <<'END'
import toll/axles { Axle, Passage }

fn main() {
  var seen: List<Axle> = [Axle { gap_mm: 0, wheels: 2, is_grounded: true }]
  _ = axles.assess(Passage { plate: "", entry: copy seen, exit: copy seen }, [], _ => {
    seen.clear()
    :not_registered
  })
}
END
if stet build --dev -o tmp/misuse >tmp/refusal 2>&1; then exit 1; fi
grep -q 'capture-edited.*readonly' tmp/refusal

# Nor does one that changes the outside world.
cat >src/main.stet <<'END'
import io
import toll/axles { Passage }

fn main() {
  _ = axles.assess(Passage { plate: "", entry: [], exit: [] }, [], _ => {
    io.remove("tariff.txt") catch _ {}
    :not_registered
  })
}
END
if stet build --dev -o tmp/misuse >tmp/refusal 2>&1; then exit 1; fi
grep -q effect-not-allowed tmp/refusal

# Ends that are only known at run time can be checked first. If they aren't, swapped ones panic.
cat >src/main.stet <<'END'
import toll/axles { Bounds, Row }

fn main() {
  [low, high] = Env.args().filter_map(arg => arg.to_int()) else return
  Console.print("valid: {Bounds.of(:between(low, high)) is not none}")
  row = Row { class: "made", axles: :between(low, high) }
  Console.print(row.class)
}
END
stet build --dev -o tmp/bounds >/dev/null
test "$(tmp/bounds 2 5)" = "valid: true
made"
if tmp/bounds 5 2 >tmp/printed 2>tmp/panic; then exit 1; fi
test "$(cat tmp/printed)" = "valid: false"
grep -q '^stopped: Where' tmp/panic

# No limit is set on a vehicle's length, so try a million axles with the widest gaps.
cat >src/main.stet <<'END'
import toll/axles { Axle, Passage, RegisteredAxle, Row }

fn main() {
  count = 1_000_001
  seen = List.filled_by(count, at => Axle { gap_mm: 0xffff_ffff, wheels: 2, is_grounded: at % 2 == 0 })
  registered = List.filled(count, RegisteredAxle { gap_mm: 0xffff_ffff, wheels: 2 })
  passage = Passage { plate: "", entry: seen, exit: seen }
  assessment = axles.assess(passage, [Row { class: "train" }], _ => :found(registered))
  :classified(class, layout) = assessment.verdict else return
  Console.print("{class} {layout.axle_count()} {layout.wheelbase_mm} {assessment.flags.size}")
}
END
stet build --dev -o tmp/long >/dev/null
test "$(tmp/long)" = "train 500001 4294967295000000 500000"
