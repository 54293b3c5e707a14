# Reviews

## 2027-01-07, at 4de80d3
**No bug found.**

### What was tried
All of it from a caller's project.
- 60,000 generated passages, against a separate model written from SPEC.md, README.md and NOTES.md. They had lifted axles, miscounts, trailers, allowances, missing and repeated plates, and gaps at the tolerance, at a half, at 0 and at 2^32 - 1. Every verdict, flag and text in metres matched.
- Passages of 100,000 to 1.6 million axles, with every remainder tied and every gap flagged. The answers matched, and the time grew in step with the size, to about 2 seconds.
- README.md's JSON table, with swapped ends, two bounds in one, nulls, a repeated key and a fraction. Each was refused.
- README.md's remote register, with broken replies and with plates that are empty or have `?`, `#`, `..` or `Ü`. No plate got another's registration, and the class never changed.
- Making a layout whose gaps don't add up, by hand or from JSON. Neither compiles.

### For the owner to decide
README.md or NOTES.md names each of these, so none counts as a bug, but each could hurt a user. The most serious is first.
1. **A gap in metres often isn't the nearest,** though the ticket asks for that. It's the open question in NOTES.md. With random gaps and 2 places, it happened on 25% of three-axle layouts and 41% of five-axle ones. With 1 place, gaps of [3710, 5610, 1310, 1310, 1310] mm show as `[3.8, 5.6, 1.3, 1.3, 1.3]`, so a driver who disputes a charge is told that 3.71 m is 3.8 m. Rounding each to the nearest would show gaps that add up to 13.2 m beside a wheelbase of 13.3 m, which SPEC.md rules out.
2. **A repeated plate stands for another vehicle.** Take a two-axle car with an allowance of 2, whose one-axle caravan carries the car's own plate, as some countries require. If that's listed as a trailer's, it's flagged with `number of axles: 3 at the entry, 3 at the exit, 4 to 6 expected`. And two trailers on one plate raise no flag.
3. **Axles within an allowance are unchecked.** That car, with two eight-wheel axles behind it, raises no flag. They do count toward its class.
4. **A miscount within an allowance blames an honest vehicle.** If the exit sees an extra axle between that car's two, the passage goes to review with `gap before axle 2, in mm: 2700 at the entry, 1000 at the exit, 2700 registered`, and no flag for the number.
5. **Impossible readings get a class unless the table refuses them.** Two axles with no wheels, 0 mm apart, fit a row with no lower bounds. README.md's first table has none on wheels or gaps, and callers will copy it.

A dolly with no plate is flagged, as README.md says. The ticket settled that.

## 2027-01-07, a second review, at 7410194
**No bug found.**

### What was tried
All of it from a caller's project, and where the review above didn't look.
- 1.1 million layouts in metres, against a search through every way to round their gaps. They had every three remainders with 1 place, and every five with 2. Which gaps go the other way always matched NOTES.md.
- 500,000 passages, each given lifted axles at the front, at the back and inside a gap, and a table with its rows repeated. No verdict changed.
- 2,000 calls at once, with a lookup that waits, and one call past its deadline. Each got its own answer, and the late one kept its class.
- Large tables. A million rows take about 50 ms a passage, and a million ordinary passages take 0.35 s.
- README.md's remote register, when it stalls, drips its reply, redirects, refuses, or gives an allowance of -1 or 2^56, and with plates that have `/`, `%` or a line break. The class never changed, and no plate got another's registration.
- JSON tables that are cut short or doubled, or have bounds past the range of a reading. Each was refused or read rightly. Swapped ends were stopped inside a list, and when edited in place. A layout can't be edited.
- Shipping: `stet release` and `stet prove deps` in a caller, `stet publish`, and a Python wheel that wraps `in_metres`. All passed.

### For the owner to decide
None of these breaks SPEC.md, README.md or NOTES.md, but each could hurt a user. The most serious is first, and the five above still stand.
1. **A driver's statement can show a faulty loop's reading, with no warning.** The entry reads a car as wheels [2, 4] and a gap of 5400, and the exit as [2, 2] and 2700. If the table goes by the number of axles, both give "car", and the only layout is the entry's: `wheels [2, 4], gaps [5.40] m, wheelbase 5.40 m`. If the registration wasn't found, nothing says that the loops differed.
2. **A failed lookup for a trailer can blame an honest tractor.** Take README.md's semi, and let the exit miss its front axle. That's flagged for the number of axles alone. But if the trailer's lookup is `:unavailable`, that flag goes, and the tractor gets three others, such as `gap before axle 2, in mm: 3700 at the entry, 5600 at the exit, 3700 registered`. It goes to review either way. This is case 4 above, with no allowance needed.
3. **A failed lookup hides the mismatches of every trailer behind it.** A second trailer with 8 wheels on an axle that's registered with 2 is flagged, unless the first is `:unavailable`. Then the only flag is for that lookup, which an operator may well ignore.
4. **README.md's remote register turns a mistake in setting it up into flags on honest drivers.** With a wrong path in REGISTER_URL, a registered plate gets `the plate isn't registered`, since any 404 means that. And a reply that spells a key `alowance` is taken to have no allowance, though the table's example refuses such a key. Callers will copy both.

### Awkward for callers
- An `Assessment` or a `Flag` can't be written as JSON, and `json.encode(layout.wheels)` gives `"AgIE"` for [2, 2, 4]. So an operator who keeps results for a dispute has to convert them by hand.
- A caller with `must not panic` can't release a call of `assess` or `in_metres`, even on three axles, though README.md says that it's proved not to panic at that size.
- `stet publish` warns that importers have to prove again any claim that they rely on, since six functions in proved.stet aren't proved for every importer.
