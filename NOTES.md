# Notes

## Open questions about the spec
- **Which "axle counts" have to agree?** We compare the axles that each loop reported, lifted or not. If only grounded axles were compared, an axle that drops between the loops would send the passage to review, and the rule about lifted axles would hardly ever apply.
- **Whose measurements are used when the loops differ?** The class goes by the entry's gaps and wheel counts, and the exit only says which axles were grounded. The spec gives no limit on how far the loops may differ, so a difference doesn't cause a review. With the README's table, a car that the entry misreads as having twin tyres is a light truck, though the exit read it rightly. Only a registration that's found shows that up, as a flag. The alternative is a review whenever the two loops' readings give different classes.
- **Is a lifted axle a mismatch with the registration?** The registration is compared with every reported axle, so a lifted one isn't taken to be missing. It's flagged unless the registration says that this axle can be lifted.
- **How far may a gap be from the registered one?** The operator says. If they don't, any difference is flagged.
- **Should a wrong number of axles hide the other mismatches?** It does, even when one loop counted as many as are registered and could be compared axle by axle. Such a passage is flagged and goes to review, but the reviewer sees only the count, which falls short of rule 6.
- **Should impossible readings go to review?** They're left to the table, so the README's table takes two axles with no wheels, 0 mm apart, for a car. An operator can refuse them with lower bounds in each row.
- **Should the lookup be able to call a remote register itself?** It's a `readonly fn`, as the spec advises, and Stet lets no such function send an HTTP request or open its own database query. So those callers ask first and pass in the answer, and it's up to them to ask for the right plate. A plain `fn` would let the lookup ask, but the compiler would no longer stop it from writing files or changing the caller's variables.
- **Should `assess` survive a lookup that panics or hangs?** It doesn't, so that passage gets no verdict, which falls short of rule 5. A caller can prevent that by asking first. To do it here, the package would need the `tasks` grant and a time limit, and a bug in a lookup would pass for `:unavailable`.

## Rules that must always hold
1. I'm charged for an axle only if it was on the road at both the entry and the exit, and for every axle that was.
2. The gaps that are reported add up to the wheelbase, which is the distance from my first counted axle to my last.
3. If the entry and the exit saw different numbers of axles, my passage goes to review and gets no class.
4. My class comes from the operator's table, by my counted axles and their gaps alone.
5. Nothing that my registration says, and no trouble in finding it, changes my class.
6. Every mismatch with my registration is flagged with its reason, and a vehicle that matches is never flagged.

## Other rules
- The front axle's gap is ignored, in a loop's report and in a registration, since it has no axle of the same vehicle before it.
- Readings are taken as they come. A gap of 0, an axle with no wheels or a vehicle with one counted axle is left for the table to accept or not.
- A row doesn't fit a vehicle that has fewer gaps or axles than the row's lists. The vehicle may have more.
- The plate goes to the lookup just as it was given, once for each passage, even one that goes to review.
- A flag holds an axle's index in the passage's lists, from 0. Its text numbers the axles from 1.
- One axle's flags come in this order: its gap, its wheels, its lifting.
