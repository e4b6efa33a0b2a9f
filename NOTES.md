# Notes

## Open questions
SPEC.md is a brief. These are the guesses that the owner should look at first.

- **How does the service know when a reading was taken?** It doesn't trust a scale's clock. Each
  change and each reading raises the load's `revision`, and a reading has to name the revision at
  which it was taken, so one that arrives late is refused. A caller who sends old numbers under the
  new revision, or who doesn't report a change, can't be caught.
- **What is a bundle?** A number of logs from one pile at the landing, up to what the grapple holds.
  A position is a bunk, with the logs centered in it.
- **Is there one density, or one for each pile?** One for each load, since the brief speaks of "the
  wood's density".
- **How are road limits posted?** As a total weight, and a weight for each kind of axle group:
  steer, single, tandem and tridem. Formulas that depend on axle spacing aren't covered.
- **Should a cleared load be recalled if a road's limit drops afterward?** It isn't. A sheet records
  the limits that were in force when it was issued.

## Rules that must always hold
1. The service never tells me to add a bundle that it predicts will put an axle group, or the whole
   truck, over a limit.
2. The limit that I'm held to is the strictest of my truck's rating and every road on my route, on
   every day that I travel.
3. My load is cleared only from a scale reading that was taken after the last change, and only if
   that reading is within every limit.
4. The estimated axle weights add up to the estimated total, in whole kilograms.
5. A shift that I'm told to make is predicted to lessen the overload, and not to cause another.
6. A load sheet never changes once it's issued.
7. No other fleet can see or change my fleet's data, and only its manager can change its trucks and
   roads.
