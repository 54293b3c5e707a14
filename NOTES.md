# Notes

## Open questions about the spec
None.

## Rules that must always hold
1. I'm charged for an axle only if it was on the road at both the entry and the exit, and for every axle that was.
2. In every layout that's reported, the gaps add up to the wheelbase, which is the distance from my first counted axle to my last.
3. If the entry and the exit reported different numbers of axles, lifted or not, my passage goes to review and gets no class.
4. My class comes from the operator's table, by my counted axles and their gaps alone.
5. Nothing that my registration says, and no trouble in finding it, changes my class. That's so long as the lookup returns: one that panics or hangs takes `assess` with it, and I get no verdict.
6. Every mismatch between my registration and a loop that reported the registered number of axles is flagged with its reason, whatever the other loop reported, and a vehicle that matches is never flagged. A loop that reported another number is flagged for that alone. A gap is a mismatch only if it's off by more than the tolerance, and a lifted axle only if it isn't registered as liftable.
7. I'm given a class only if both loops' readings of my counted axles give that class, and then I always am. Swapping the two reports never changes my class.

## Other rules
- The front axle's gap is ignored, in a loop's report and in a registration, since it has no axle of the same vehicle before it.
- Impossible readings are left to the table. A gap of 0, an axle with no wheels or a vehicle with one counted axle gets a class if a row fits it, so an operator refuses them with lower bounds in each row.
- A row doesn't fit a vehicle that has fewer gaps or axles than the row's lists. The vehicle may have more.
- A lifted axle is still compared with the registration, so it isn't taken to be missing. It's flagged unless it's registered as liftable.
- The gap tolerance is the operator's, and 0 by default.
- The lookup is `readonly`, and the package needs no grants. A caller with a remote register asks it first, and it's up to them to ask for the right plate.
- Two rows have the same class only if it's spelled exactly alike in both.
- The plate goes to the lookup just as it was given, once for each passage, even one that goes to review.
- A flag holds an axle's index in the passage's lists, from 0. Its text numbers the axles from 1.
- One axle's flags come in this order: its gap, its wheels, its lifting.
