#!/bin/sh
# Callers copy the README's remote register, so this tries it on each kind of reply. It may only
# hold against a driver what the register plainly said.
. test/common.sh

readme_block stet 'fn ask(' | build example

cat >src/main.tests <<'TESTS'
import system { FakeEnv, FakeLog, FakeStdout }

fn answer_to(status: Int, body: Str) -> Registration {
  var http = web.FakeHttp { replies: [web.reply(u16(status), body)] }
  register = web.Client { site: web.site("https://register.example") }
  with Http = edit http { ask(register, "AB12") }
}

const unlisted = `{"registered": false}`

const listed = `{"axles": [{"gap_mm": 0, "wheels": 2}, `
  + `{"gap_mm": 2700, "wheels": 4, "is_liftable": true}], "allowance": 1}`

test "the register's two answers are believed just when its reply is successful" {
  status = each(200, 203, 301, 302, 400, 401, 403, 404, 409, 410, 429, 500, 503)
  (body, meaning) = each<(Text, Registration)>(
    (unlisted, :not_registered),
    (
      listed,
      :found_with_allowance(
        [
          RegisteredAxle { gap_mm: 0, wheels: 2 },
          RegisteredAxle { gap_mm: 2700, wheels: 4, is_liftable: true },
        ],
        1,
      ),
    ),
  )

  expect answer_to(status, body) == if status < 300 { meaning } else { :unavailable }
}

test "an answer that's cut off, or has a key misspelled or added at any depth, isn't believed" {
  body = each(unlisted, listed)
  for at in 0..body.size {
    expect answer_to(200, body[..at]) == :unavailable
    if body[at..].starts_with(`":`) {
      expect answer_to(200, body[..at] + "x" + body[at..]) == :unavailable
    }

    if body[at] == '}' {
      expect answer_to(200, body[..at] + `, "note": null` + body[at..]) == :unavailable
    }
  }
}

test "nor is a reply that's neither answer, or both" {
  body = each(
    `{}`,
    `null`,
    `false`,
    `[false]`,
    `[[], 1]`,
    `<html></html>`,
    `{"registered": true}`,
    `{"registered": null}`,
    `{"registered": "false"}`,
    `{"registered": true, "registered": false}`,
    `{"registered": false, "axles": []}`,
    `{"registered": true, "axles": []}`,
    `{"allowance": 1}`,
    `{"axles": null}`,
    `{"axles": [{"gap_mm": 0}]}`,
    `{"axles": [], "allowance": -1}`,
    `{"axles": [], "alowance": 1}`,
    `{"axles": [{"gap_mm": 0, "wheels": 2, "is_liftabel": true}]}`,
  )

  expect answer_to(200, body) == :unavailable
}

test "showing the towing vehicle's plate on a trailer can't cost it its registration" {
  car = `{"axles": [{"gap_mm": 0, "wheels": 2}], "allowance": 1}`
  later = each(web.reply(429), web.reply(200, unlisted), web.reply(200, listed))
  var http = web.FakeHttp { replies: [web.reply(200, car), later] }, stdout = FakeStdout.new()
  env = FakeEnv {
    vars: Map.of_pairs([("REGISTER_URL", "https://register.example")]),
    arguments: ["CAR,CAR"],
    trusts_arguments: true,
  }

  _ = with Http = edit http, Console = edit stdout, Env = take env, Log = FakeLog.new() { main() }
  expect stdout.out.utf8_lossy() == "CAR: any\n"
}
TESTS
stet test --thorough src/main.tests

# On a real server, whatever it answers, or if it's down, the class is the same.
mkdir -p tmp/register/plates
echo '{"axles": [{"gap_mm": 0, "wheels": 2}]}' >"tmp/register/plates/OK 1"
echo '{"axles": [{"gap_mm": 0, "wheels": 4}]}' >tmp/register/plates/TWIN
echo '{"axles": [], "allowance": 1}' >tmp/register/plates/HITCH
echo '{"registered": false}' >tmp/register/plates/NEW

timeout 60 python3 -u -m http.server -b 127.0.0.1 -d tmp/register 0 >tmp/served 2>&1 &
register=$!
trap 'kill $register 2>/dev/null || true; rm -rf "$work"' EXIT
for _ in $(seq 100); do
  if REGISTER_URL=$(grep -os 'http://127.0.0.1:[0-9]*' tmp/served); then break; fi
  sleep 0.2
done
export REGISTER_URL
test "$(tmp/example "OK 1" TWIN NEW ABSENT)" = "OK 1: any
TWIN: any
flag: wheels on axle 1: 2 at the entry, 2 at the exit, 4 registered
NEW: any
flag: the plate isn't registered
ABSENT: any
flag: the registration couldn't be looked up"
test "$(tmp/example HITCH)" = "HITCH: any"

# A wrong address isn't held against the driver.
test "$(REGISTER_URL=$REGISTER_URL/wrong tmp/example "OK 1")" = "OK 1: any
flag: the registration couldn't be looked up"

# Each of a passage's plates gets its own answer, with its allowance.
test "$(tmp/example "OK 1,TWIN,NEW,ABSENT" "OK 1,HITCH")" = "OK 1: any
flag: trailer 2: the plate isn't registered
flag: trailer 3: the registration couldn't be looked up
flag: trailer 1: wheels on axle 2: 2 at the entry, 2 at the exit, 4 registered
OK 1: any"

kill $register
wait $register || true
trap 'rm -rf "$work"' EXIT
test "$(tmp/example "OK 1")" = "OK 1: any
flag: the registration couldn't be looked up"
