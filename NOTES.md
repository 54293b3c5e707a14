# Notes

## Rules that must always hold
README.md says which vehicles are *compared*, and what an *acceptable* number of axles is. In all of these rules, a trailer with the towing vehicle's plate counts as having no plate.

1. I'm charged for an axle only if it was on the road at both the entry and the exit, and for every axle that was.
2. In every layout that's reported, the gaps add up to the wheelbase, which is the distance from my first counted axle to my last.
3. If the entry and the exit reported different numbers of axles, lifted or not, my passage goes to review and gets no class.
4. My class comes from the operator's table, by my counted axles and their gaps alone. I'm given a class only if both loops' readings of those give it, and then I always am, so swapping the two reports never changes it.
5. No plate, registration or allowance, mine or a trailer's, and no trouble in finding one, changes my verdict. That's so long as the lookup returns: one that panics or hangs takes `assess` with it, and I get no verdict.
6. Every mismatch between a compared vehicle and a loop with an acceptable number of axles is flagged with its reason, against that vehicle. Neither the other loop's report nor trouble in finding a later trailer's registration ever hides one. A loop that reported another number is flagged for that alone. A gap is a mismatch only if it's off by more than the tolerance, and a lifted axle only if it isn't registered as liftable.
7. If my vehicle and trailers are each as registered, no two trailers share a plate, I tow no more than I may, and both loops read me truly, I'm never flagged, however long my couplings are. A dolly with no plate, ahead of a trailer that has one, is more than I may tow.
8. Showing the towing vehicle's plate on a trailer gets me the same flags as leaving it out, apart from the trailers' numbers. Two trailers that share any other plate are always flagged.
9. In metres, I'm shown just my counted axles, in order, each with its wheels, and the gaps that I'm shown add up to the wheelbase that I'm shown. No length is off from the measured one by as much as 1 in its last place, and with 3 places it's exact.

## Other rules
- The gap before a trailer's front axle is part of the layout, though it's never compared with a registration.
- A row doesn't fit a vehicle that has fewer gaps or axles than the row's lists. The vehicle may have more.
- Two rows have the same class only if it's spelled exactly alike in both.
- A registration with no axles is still a vehicle, so if it's the last, its allowance is the one that counts.
- A flag holds an axle's index in the passage's lists, from 0. Its text numbers the axles from 1.
- One axle's flags come in this order: its gap, its wheels, its lifting.
- A length in metres shows all of its places, after a point and at least one digit, and thousands aren't separated.
