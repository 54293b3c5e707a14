#!/bin/sh
# Adds the package to a new project, and uses it as a stranger would.
set -e
package=$PWD
work=$(mktemp -d)
trap 'rm -rf "$work"' EXIT
cd "$work"
mkdir src
cp "$package/package.stet" .
stet add "$package" toll/axles >/dev/null

readme_block() { sed -n "/^\`\`\`$1\$/,/^\`\`\`\$/p" "$package/README.md" | sed '1d;$d'; }

# The README's example prints what the README says.
readme_block stet >src/main.stet
stet build --dev -o tmp/example >/dev/null
readme_block text >tmp/expected
tmp/example | diff tmp/expected -

# A lookup that tampers with the axles doesn't compile.
cat >src/main.stet <<'END'
import toll/axles { Axle, Passage }

fn main() {
  var seen: List<Axle> = [Axle { gap_mm: 0, wheels: 2, is_grounded: true }]
  _ = axles.assess(Passage { plate: "", entry: copy seen, exit: copy seen }, [], _ => {
    seen.clear()
    :not_registered
  })
}
END
if stet build --dev -o tmp/misuse >tmp/refusal 2>&1; then exit 1; fi
grep -q readonly tmp/refusal

# No limit is set on a vehicle's length, so try a million axles with the widest gaps.
cat >src/main.stet <<'END'
import toll/axles { Axle, Passage, RegisteredAxle, Row }

fn main() {
  count = 1_000_001
  seen = List.filled_by(count, at => Axle { gap_mm: 0xffff_ffff, wheels: 2, is_grounded: at % 2 == 0 })
  registered = List.filled(count, RegisteredAxle { gap_mm: 0xffff_ffff, wheels: 2 })
  passage = Passage { plate: "", entry: seen, exit: seen }
  assessment = axles.assess(passage, [Row { class: "train" }], _ => :found(registered))
  :classified(class, layout) = assessment.verdict else return
  Console.print("{class} {layout.axle_count()} {layout.wheelbase_mm} {assessment.flags.size}")
}
END
stet build --dev -o tmp/long >/dev/null
test "$(tmp/long)" = "train 500001 4294967295000000 500000"
