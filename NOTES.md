# Notes

## Open questions
- **Does a typical time include the wait for a taxi to fill?** SPEC.md doesn't say. A route may give a typical wait beside its ride, and a trip's time counts both for every leg, the first included.
- **Can a rider get off partway along a route?** A route is taken to run from one rank to one other for one fare. A stop on the way has to be supplied as a route of its own, with its own fare.
- **How small is small enough for a cheap phone?** SPEC.md gives no size. The aim is a few hundred kilobytes for a city of 600 ranks and 3,000 routes.

## Rules that must always hold
1. I'm never shown a trip that another one on the list beats or matches on fare, time and changes.
2. Every taxi that I'm told to take is a supplied route, going the way that it really goes.
3. A trip starts where I am and ends where I'm going, and each taxi leaves from where the last one dropped me.
4. A trip's fare is exactly the sum of its legs' fares, and its time is the sum of their times.
5. I never miss a better trip: whatever way I could go, a listed trip is at least as good on all three measures.
6. A damaged file is refused. It doesn't crash the program, or send me the wrong way.
7. A failed attempt to pack never costs me my routes, or the packed file that I had.
