# Notes

## Open questions about the spec
None.

## Rules that must always hold
1. I'm charged for an axle only if it was on the road at both the entry and the exit, and for every axle that was.
2. In every layout that's reported, the gaps add up to the wheelbase, which is the distance from my first counted axle to my last. In metres, the numbers that I'm shown add up too.
3. If the entry and the exit reported different numbers of axles, lifted or not, my passage goes to review and gets no class.
4. My class comes from the operator's table, by my counted axles and their gaps alone.
5. Nothing that my registration says, and no trouble in finding it, changes my class. No trailer's plate, registration or allowance changes my verdict. That's so long as the lookup returns: one that panics or hangs takes `assess` with it, and I get no verdict.
6. Every mismatch between a loop with an acceptable number of axles and a compared vehicle is flagged with its reason, against that vehicle, whatever the other loop reported. A loop that reported another number is flagged for that alone. A gap is a mismatch only if it's off by more than the tolerance, and a lifted axle only if it isn't registered as liftable.
7. I'm given a class only if both loops' readings of my counted axles give that class, and then I always am. Swapping the two reports never changes my class.
8. If my vehicle and trailers are each as registered, no two trailers share a plate, I tow no more than I may, and both loops read me truly, I'm never flagged, however long my couplings are.
9. Trouble in finding a trailer's registration never hides a gap, wheel or lifting mismatch on a vehicle ahead of it.
10. No length that I'm shown in metres is off from the measured one by as much as 1 in its last place. With 3 places, it's exact.
11. In metres, I'm shown just my counted axles, in order, each with its wheels.
12. Showing the towing vehicle's plate on a trailer gets me the same flags as leaving it out, apart from the trailers' numbers.
13. Two trailers that share any other plate are always flagged.

A trailer with the towing vehicle's plate counts as having no plate, in all of these. The compared vehicles are the towing vehicle and the trailers that have plates, up to the first whose registration wasn't found, and N is the total of their registered axles. If every registration was found, an acceptable number is from N to N plus the last vehicle's allowance. Otherwise it's at least N. If the towing vehicle's wasn't found, nothing is compared. An allowance covers only the axles behind the last plate, so a dolly with no plate, ahead of a trailer that has one, is more than rule 8 lets me tow.

## Other rules
- The gap before each vehicle's front axle is never compared, since it has no axle of the same vehicle before it. A trailer's is still part of the layout.
- Impossible readings are left to the table. A gap of 0, an axle with no wheels or a vehicle with one counted axle gets a class if a row fits it, so an operator refuses them with lower bounds in each row.
- A row doesn't fit a vehicle that has fewer gaps or axles than the row's lists. The vehicle may have more.
- A lifted axle is still compared with the registration, so it isn't taken to be missing. It's flagged unless it's registered as liftable.
- The gap tolerance is the operator's, and 0 by default.
- The lookup is `readonly`, and the package needs no grants. A caller with a remote register asks it first, and it's up to them to ask for the right plates.
- Two rows have the same class only if it's spelled exactly alike in both.
- Each plate goes to the lookup once, just as it was given, the towing vehicle's first and then the trailers' in order. That holds for a repeated plate, after a failed lookup, and on a review.
- A trailer with an earlier trailer's plate is compared with the answer that the lookup gave for it, even if the earlier one got another.
- A registration with no axles is still a vehicle, so if it's the last, its allowance is the one that counts.
- A flag holds an axle's index in the passage's lists, from 0. Its text numbers the axles from 1.
- One axle's flags come in this order: its gap, its wheels, its lifting.
- A layout in metres has 1, 2 or 3 decimal places, and 2 by default. Any other number is refused. A length shows all of its places, after a point and at least one digit, and thousands aren't separated.
- In metres, lengths are rounded to the nearest, and a half goes up. If the gaps then wouldn't add up to the wheelbase, as few of them as it takes are rounded the other way, those closest to a half first. Of two that are as close, the front one goes up.
