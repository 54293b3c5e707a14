# Reviews

## 2027-01-07, at 4de80d3
**No bug found.**

### What was tried
All of it from a caller's project.
- 60,000 generated passages, against a separate model written from SPEC.md, README.md and NOTES.md. They had lifted axles, miscounts, trailers, allowances, missing and repeated plates, and gaps at the tolerance, at a half, at 0 and at 2^32 - 1. Every verdict, flag and text in metres matched.
- Passages of 100,000 to 1.6 million axles, with every remainder tied and every gap flagged. The answers matched, and the time grew in step with the size, to about 2 seconds.
- README.md's JSON table, with swapped ends, two bounds in one, nulls, a repeated key and a fraction. Each was refused.
- README.md's remote register, with broken replies and with plates that are empty or have `?`, `#`, `..` or `Ü`. No plate got another's registration, and the class never changed.
- Making a layout whose gaps don't add up, by hand or from JSON. Neither compiles.

### For the owner to decide
README.md or NOTES.md names each of these, so none counts as a bug, but each could hurt a user. The most serious is first.
1. **A gap in metres often isn't the nearest,** though the ticket asks for that. It's the open question in NOTES.md. With random gaps and 2 places, it happened on 25% of three-axle layouts and 41% of five-axle ones. With 1 place, gaps of [3710, 5610, 1310, 1310, 1310] mm show as `[3.8, 5.6, 1.3, 1.3, 1.3]`, so a driver who disputes a charge is told that 3.71 m is 3.8 m. Rounding each to the nearest would show gaps that add up to 13.2 m beside a wheelbase of 13.3 m, which SPEC.md rules out.
2. **A repeated plate stands for another vehicle.** Take a two-axle car with an allowance of 2, whose one-axle caravan carries the car's own plate, as some countries require. If that's listed as a trailer's, it's flagged with `number of axles: 3 at the entry, 3 at the exit, 4 to 6 expected`. And two trailers on one plate raise no flag.
3. **Axles within an allowance are unchecked.** That car, with two eight-wheel axles behind it, raises no flag. They do count toward its class.
4. **A miscount within an allowance blames an honest vehicle.** If the exit sees an extra axle between that car's two, the passage goes to review with `gap before axle 2, in mm: 2700 at the entry, 1000 at the exit, 2700 registered`, and no flag for the number.
5. **Impossible readings get a class unless the table refuses them.** Two axles with no wheels, 0 mm apart, fit a row with no lower bounds. README.md's first table has none on wheels or gaps, and callers will copy it.

A dolly with no plate is flagged, as README.md says. The ticket settled that.
