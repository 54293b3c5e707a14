#!/bin/sh
# Adds the package to a new project, and uses it as a stranger would.
set -e
package=$PWD
work=$(mktemp -d)
trap 'rm -rf "$work"' EXIT
cd "$work"
mkdir src
cp "$package/package.stet" .
stet add "$package" toll/axles >/dev/null

# Prints the README's nth block in a language.
readme_block() {
  awk -v start="\`\`\`$1" -v nth="$2" '
    $0 == "```" { inside = 0 }
    inside { print }
    $0 == start { inside = ++seen == nth }' "$package/README.md"
}

# Callers copy the README's examples, so each has to build as it stands.
for nth in $(seq "$(grep -c '^```stet$' "$package/README.md")"); do
  readme_block stet "$nth" >src/main.stet
  stet build --dev -o "tmp/example$nth" >/dev/null
done

# The first four print what the README says.
for nth in 1 2 3 4; do
  readme_block text "$nth" >tmp/expected
  "tmp/example$nth" | diff tmp/expected -
done

# The fifth asks a real service. Whatever that answers, or if it's down, the class is the same.
mkdir -p tmp/register/plates
echo '{"axles": [{"gap_mm": 0, "wheels": 2}]}' >"tmp/register/plates/OK 1"
echo '{"axles": [{"gap_mm": 0, "wheels": 4}]}' >tmp/register/plates/TWIN
echo '{"axles": [' >tmp/register/plates/CUT
echo '{"axles": [], "allowance": 1}' >tmp/register/plates/HITCH
echo '{"registered": false}' >tmp/register/plates/NEW
echo '{}' >tmp/register/plates/EMPTY
echo '{"registered": true}' >tmp/register/plates/YES
echo '{"axles": [], "alowance": 1}' >tmp/register/plates/TYPO
echo '{"axles": [{"gap_mm": 0, "wheels": 2, "is_liftabel": true}]}' >tmp/register/plates/DEEP

timeout 60 python3 -u -m http.server -b 127.0.0.1 -d tmp/register 0 >tmp/served 2>&1 &
register=$!
trap 'kill $register 2>/dev/null || true; rm -rf "$work"' EXIT
for _ in $(seq 100); do
  if REGISTER_URL=$(grep -os 'http://127.0.0.1:[0-9]*' tmp/served); then break; fi
  sleep 0.2
done
export REGISTER_URL
test "$(tmp/example5 "OK 1" TWIN NEW CUT)" = "OK 1: any
TWIN: any
flag: wheels on axle 1: 2 at the entry, 2 at the exit, 4 registered
NEW: any
flag: the plate isn't registered
CUT: any
flag: the registration couldn't be looked up"
test "$(tmp/example5 HITCH)" = "HITCH: any"

# Neither a wrong address nor a reply that isn't understood is held against the driver.
test "$(REGISTER_URL=$REGISTER_URL/wrong tmp/example5 "OK 1")" = "OK 1: any
flag: the registration couldn't be looked up"
for plate in ABSENT EMPTY YES TYPO DEEP; do
  test "$(tmp/example5 $plate)" = "$plate: any
flag: the registration couldn't be looked up"
done

# Each of a passage's plates gets its own answer, with its allowance.
test "$(tmp/example5 "OK 1,TWIN,NEW,CUT" "OK 1,HITCH")" = "OK 1: any
flag: trailer 2: the plate isn't registered
flag: trailer 3: the registration couldn't be looked up
flag: trailer 1: wheels on axle 2: 2 at the entry, 2 at the exit, 4 registered
OK 1: any"

kill $register
wait $register || true
trap 'rm -rf "$work"' EXIT
test "$(tmp/example5 "OK 1")" = "OK 1: any
flag: the registration couldn't be looked up"

# The sixth reads a table. It refuses a misspelled key, which would otherwise lose its bound.
readme_block json 1 >table.json
test "$(tmp/example6)" = "five axles: truck"
readme_block json 1 | sed s/axles/axels/ >table.json
if tmp/example6 >tmp/printed 2>tmp/refusal; then exit 1; fi
test ! -s tmp/printed
grep -q axels tmp/refusal

# A lookup can read memory, read a file, log and print.
cat >src/main.stet <<'END'
import io
import toll/axles { Passage }

fn main() {
  known = Set.of(["AB12"])
  assessment = axles.assess(Passage { plate: "AB12", entry: [], exit: [] }, [], plate => {
    note = io.read("tmp/note") catch _ { return :unavailable }
    Log.line("logged")
    Console.print(note.utf8_lossy())
    if known.has(plate) { :found([]) } else { :not_registered }
  })

  Console.print("{assessment.flags.size} flags")
}
END
stet build --dev -o tmp/reading >/dev/null
printf printed >tmp/note
test "$(tmp/reading 2>tmp/log)" = "printed
0 flags"
grep -q logged tmp/log

# A lookup that tampers with the axles doesn't compile.
cat >src/main.stet <<'END'
import toll/axles { Axle, Passage }

fn main() {
  var seen: List<Axle> = [Axle { gap_mm: 0, wheels: 2, is_grounded: true }]
  _ = axles.assess(Passage { plate: "", entry: copy seen, exit: copy seen }, [], _ => {
    seen.clear()
    :not_registered
  })
}
END
if stet build --dev -o tmp/misuse >tmp/refusal 2>&1; then exit 1; fi
grep -q 'capture-edited.*readonly' tmp/refusal

# Nor does one that changes the outside world.
cat >src/main.stet <<'END'
import io
import toll/axles { Passage }

fn main() {
  _ = axles.assess(Passage { plate: "", entry: [], exit: [] }, [], _ => {
    io.remove("tariff.txt") catch _ {}
    :not_registered
  })
}
END
if stet build --dev -o tmp/misuse >tmp/refusal 2>&1; then exit 1; fi
grep -q effect-not-allowed tmp/refusal

# A lookup that panics takes assess with it, unless the caller runs it first, in a task of its own.
cat >src/main.stet <<'END'
import tasks
import toll/axles { Axle, Passage, Registration, Row }

fn faulty(plate: Str) -> Registration { panic("no entry for {plate}") }

fn main() {
  seen = [Axle { gap_mm: 0, wheels: 2, is_grounded: true }]
  passage = Passage { plate: "AB12", entry: seen, exit: seen }
  rows = [Row { class: "any" }]
  registration: Registration = tasks.isolated(() => faulty(passage.plate)) catch _ { :unavailable }
  assessment = axles.assess(passage, rows, _ => registration)
  :classified(class, _) = assessment.verdict else return
  Console.print("{class}: {assessment.flags[0]}")

  _ = axles.assess(passage, rows, faulty)
  Console.print("carried on")
}
END
stet build --dev -o tmp/faulty >/dev/null
if tmp/faulty >tmp/printed 2>tmp/panic; then exit 1; fi
test "$(cat tmp/printed)" = "any: the registration couldn't be looked up"
grep -q '^stopped: .*no entry for' tmp/panic

# Ends that are only known at run time can be checked first. If they aren't, swapped ones panic.
cat >src/main.stet <<'END'
import toll/axles { Bounds, Row }

fn main() {
  [low, high] = Env.args().filter_map(arg => arg.to_int()) else return
  Console.print("valid: {Bounds.of(:between(low, high)) is not none}")
  row = Row { class: "made", axles: :between(low, high) }
  Console.print(row.class)
}
END
stet build --dev -o tmp/bounds >/dev/null
test "$(tmp/bounds 2 5)" = "valid: true
made"
if tmp/bounds 5 2 >tmp/printed 2>tmp/panic; then exit 1; fi
test "$(cat tmp/printed)" = "valid: false"
grep -q '^stopped: Where' tmp/panic

# So can a number of places. If it isn't, any but 1, 2 or 3 panics, and nothing is shown.
cat >src/main.stet <<'END'
import toll/axles { Axle, Passage, Places }

fn main() {
  [places] = Env.args().filter_map(arg => arg.to_int()) else return
  Console.print("valid: {Places.of(places) is not none}")
  seen = [Axle { gap_mm: 0, wheels: 2, is_grounded: true }]
  :review(:no_row_fits(layout)) = axles.classify(Passage { plate: "", entry: seen, exit: seen }, [])
    else return
  Console.print(layout.in_metres(places))
}
END
stet build --dev -o tmp/places >/dev/null
test "$(tmp/places 1)" = "valid: true
wheels [2], gaps [] m, wheelbase 0.0 m"
for places in 0 4; do
  if tmp/places $places >tmp/printed 2>tmp/panic; then exit 1; fi
  test "$(cat tmp/printed)" = "valid: false"
  grep -q '^stopped: Where' tmp/panic
done

# A wrong number of places that's written in the code doesn't compile.
for places in 0 4; do
  readme_block stet 3 | sed "s/places: 3/places: $places/" >src/main.stet
  if stet build --dev -o tmp/misuse >tmp/refusal 2>&1; then exit 1; fi
  grep -q Places tmp/refusal
done

# No limit is set on a vehicle's length, so try a million axles with the widest gaps.
cat >src/main.stet <<'END'
import toll/axles { Axle, Passage, RegisteredAxle, Row }

fn main() {
  count = 1_000_001
  seen = List.filled_by(count, at => Axle { gap_mm: 0xffff_ffff, wheels: 2, is_grounded: at % 2 == 0 })
  registered = List.filled(count, RegisteredAxle { gap_mm: 0xffff_ffff, wheels: 2 })
  passage = Passage { plate: "", entry: seen, exit: seen }
  assessment = axles.assess(passage, [Row { class: "train" }], _ => :found(registered))
  :classified(class, layout) = assessment.verdict else return
  Console.print("{class} {layout.axle_count()} {layout.wheelbase_mm} {assessment.flags.size}")

  // Each gap is 8589934.59 m, so to add up with 1 place, a tenth of them have to go down.
  shown = layout.in_metres(places: 1)
  Console.print("{shown.count("8589934.6")} {shown.count("8589934.5")} {shown.last_bytes(27)}")

  // The exit reads one gap a millimetre short.
  var misread = copy seen
  misread[1].gap_mm -= 1
  rows = [Row { class: "train", wheelbase_mm: :at_least(layout.wheelbase_mm) }]
  :review(:loops_disagree(entry, exit)) = axles.classify(Passage { ..passage, exit: misread }, rows)
    else return
  Console.print("{entry.layout.wheelbase_mm} {exit.layout.wheelbase_mm}")

  // The entry misses an axle.
  Console.print("{axles.mismatches(Passage { ..passage, entry: seen[1..] }, :found(registered)).size}")
}
END
stet build --dev -o tmp/long >/dev/null
test "$(tmp/long)" = "train 500001 4294967295000000 500000
450000 50000 wheelbase 4294967295000.0 m
4294967295000000 4294967294999999
500001"

# Nor is one set on the number of trailers.
cat >src/main.stet <<'END'
import toll/axles { Axle, Passage, RegisteredAxle, Registration, Row }

fn look_up(plate: Str) -> Registration {
  if plate == "FAKE" { :not_registered } else { :found([RegisteredAxle { gap_mm: 0, wheels: 4 }]) }
}

fn main() {
  count = 1_000_000
  seen = List.filled(count + 1, Axle { gap_mm: 5000, wheels: 2, is_grounded: true })
  trailers = List.filled_by(count, at => if at == count - 1 { "FAKE" } else { "T{at}" })
  passage = Passage { plate: "", trailers, entry: seen, exit: seen }
  flags = axles.assess(passage, [Row { class: "train" }], look_up).flags
  Console.print("{flags.size}\n{flags[0]}\n{flags[flags.size - 1]}")

  // Every other trailer has the towing vehicle's plate, and each of the other plates is on two.
  repeated = List.filled_by(count, at => if at % 2 == 0 { "" } else { "T{at % (count / 2)}" })
  shared = axles.assess(Passage { ..passage, trailers: repeated }, [], look_up).flags
  Console.print("{shared.size}\n{shared[shared.size - 2]}\n{shared[shared.size - 1]}")
}
END
stet build --dev -o tmp/train >/dev/null
test "$(timeout 60 tmp/train)" = "1000001
trailer 1000000: the plate isn't registered
trailer 999999: wheels on axle 1000000: 2 at the entry, 2 at the exit, 4 registered
250001
trailer 1000000: the plate is also on trailer 500000
number of axles: 1000001 at the entry, 1000001 at the exit, 500001 registered"
