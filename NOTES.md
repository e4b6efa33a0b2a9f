# Notes

## Rules that must always hold
1. The service never tells me to add a bundle that it predicts, at its own wood's density, will put
   an axle group, or the whole truck, over a limit.
2. The limit that I'm held to is the strictest of my truck's rating and every road on my route, on
   every day that I travel.
3. My load is cleared only from a scale reading that's within every limit, and was taken after the
   last change that I reported. That holds whether the report was accepted or refused, and even if
   memory was full.
4. The estimated axle weights add up to the estimated total, in whole kilograms.
5. A shift that I'm told to make is predicted to lessen the overload, and not to cause another.
6. A load sheet never changes once it's issued, even if one of its woods is edited or deleted.
7. No other fleet can see or change my fleet's data. Only its manager can change its trucks, roads
   and woods, except that clearing a load moves its woods' densities.
8. No change that I'm told to make is predicted to lift an axle group off the ground, or to lower
   one to below its least weight, and I'm never cleared with one below that.
9. The woods' weights on a sheet add up to its payload exactly, and none is under 0.
10. A retraction takes back one report, and never a pile or a trip. That report then leaves no trace
    in my sheet's woods, or in the densities that the fleet remembers.
11. A scale that stays still while logs go on or off that are predicted to move it by over a tonne
    never gets me a sheet. The exception is a scale that moved their way just before they were
    reported, by over 50 kg and by four fifths of what its group's share of them weighs at their
    least density, since a bundle may be weighed first.
12. Scales that show just what the service predicts, all through a load, are never taken for stuck.

## Other rules
Limits
- A road posts a total weight, and a weight for each kind of axle group. Formulas that depend on
  axle spacing aren't covered.
- A season comes every year, includes both of its ends, and may run over the new year. It replaces
  the road's usual limits, so it can raise them. Where seasons overlap, the lower of each applies.
- In a year with no 02-29, a season from that day starts on 03-01, one through it ends on 02-28, and
  one of just that day doesn't come.
- A weight that equals its limit, or its group's least weight, is legal.
- A trip's days are local dates. It's over when its last day has ended everywhere, at noon UTC on
  the next day.
- Any loader may choose a trip's roads, and any days that aren't over, however far off they are.
- A change to a road applies to open loads at once, but a sheet isn't recalled if its limits drop.

Woods
- A load starts a wood at the density that's saved when one of its piles first names it. The unnamed
  wood starts at the load's first guess (1,000 kg/m³ by default), and its least is 200.
- A `wood_id` that isn't the fleet's gets 422 `unknown_wood`.
- A wood can be edited while an open load names it. The load shows the new name at once, goes by the
  new least from its next reading, and ignores the new density.
- A load lists its woods in the order of its piles, and the unnamed wood has no id or name. The
  load's own density is their mean by volume, or with no logs on, the unnamed wood's.
- Clearing a load moves the saved density of each wood with at least 5 m³ on the sheet halfway to
  the sheet's, rounded down, and never below its least.
- A sheet lists the woods that are on the truck, and in print, each one's piles. A weight that's
  under 0 shows as 0, and the others shrink in proportion.

Reports
- A report that gets 507 `memory`, or 429 for too many keys in a day, counts as refused (3). Its
  error has no `revision`, and its idempotency key stays unused.
- A report doesn't reach its load, and so leaves the reading good, if:
  - It's malformed or too large (400, 413), as with over 100 logs.
  - It's a repeat, or has the idempotency key of a different request.
  - It isn't from someone who's signed in to the load's fleet, or has the wrong path or host.
  - The disk is full (507 `full`) or failing.
  - It's lost on the way, or the server is too busy for it, stops or fails (5xx, or no reply).
- Logs come off only the top bundle of a bunk, and those that are removed go back to their pile.
- A pile's count is a guess. An addition beyond it is recorded, and `logs_left` then shows 0.
- A reported change is recorded even if it overloads an axle or overfills a bunk. Clearance goes by
  weight alone, and doesn't wait for `stop`.

Estimates
- Readings are dated by revision, and not by a scale's clock. Old numbers under a new revision are
  doubted only once they've missed enough wood, and a change that isn't on record may go unnoticed.
- The estimate is the last reading, plus the predicted effect of the changes since.
- Each wood on a load has its own weight and density. A believable reading updates them from how
  they stood at the last believable reading before the latest accepted change, so reading again
  replaces the lesson.
  - A wood is expected to weigh what it did then, plus or minus the volume added or removed since,
    at its density then. One that's off the truck weighs 0.
  - The payload's difference from their sum is shared, in whole kilograms, among the woods on the
    truck whose volume has changed, by the size of the change. If there are none, all share it by
    volume.
  - A wood's density is its weight over its volume, with its starting density counting as half a
    cubic meter. It's rounded down, and kept between its least and 1,500 kg/m³.
- Every prediction and margin uses the density of the bundle's own wood. Piles of one wood share a
  density, so when a heavy pile follows a light one, a proposal can overload the truck, and is taken
  off again after the next reading.
- Wood is weighed against the load's last believable reading of the empty truck, or if there's
  none, against the truck's listed empty weights.

Doubtful readings
- A doubtful reading is saved, and replaces the one before, but it teaches nothing and can't clear
  the load. A reading is judged once, by the least densities saved at that time. It's doubtful if:
  - Any group is further from what the recorded logs would explain, at the densities that this
    reading gives, than 1,500 kg plus a fifth of the wood's weight.
  - There are logs on the truck, and its total is more than 1,500 kg under what they would give at
    their woods' least densities.
  - There are logs on the truck, and its total is more than 500 kg under that of the heaviest
    believable reading since the last accepted change.
  - Over half a cubic meter of wood has come onto a group or left it since its scale last moved by
    more than 50 kg, and the scale hasn't moved that way by so much. A fifth of each bundle is left
    out of every group's share, since it may lie elsewhere. Where one wood has come and another has
    gone, the one that would move the scale counts at its least density, the other cancels as much
    of it as it's estimated to weigh, and over half a cubic meter has to be left. The group's full
    shares also have to be predicted to move it 100 kg that way, and by over 50 kg at their least.
  - A scale has stayed within 50 kg of any earlier reading, and the reports since that one were
    predicted to move it by over 1,000 kg, net. Each counts as it was predicted when it was made.
- Rule 11's exception applies to both of those last two tests.
- A doubtful reading doesn't show that a scale has moved. A scale that stays at one is stuck only if
  it's also short, by rule 11's four fifths, of all the logs since its last believable movement. So
  a stuck scale is believed again once the logs that it missed have been moved back.
- A bundle that's reported only after a later change has been weighed looks like a stuck scale.
  Taking a bundle off, weighing, and putting it back shows that the scale works. The same clears
  the doubt after a reading that was too heavy, as with the grapple resting on the logs. So
  `check_scales` says to move the last logs back and report that, and not to retract.

Retractions
- A retraction raises the revision by one, and brings back the estimate from before the report, but
  not the reading (3). The margin, the empty truck's weights and what the tests for a doubtful
  reading remember all go back too. A wood that was first named since goes back to its starting
  density.
- It gets 409 `nothing_to_retract` if no report has been accepted since the last retraction, or at
  all. A wrong revision gets 409 `stale_revision` first.

Advice
- Nothing is proposed until the scales have been read since the last change or retraction.
- Each shift or removal that widens the margin adds 20 points to it, up to 50 times, so that the
  same logs don't go on and off for ever.
- A bundle is a number of logs from one pile, and lies centered in its bunk.
- An addition is a full grab, or as many logs as fit.
- A log takes a square of its own diameter at each end of a bunk, and a proposal has to fit at both.
- A shift is proposed before a removal if it does as much good.
- A shift or a removal may raise a group that stays under its least weight, or leave it as it is.
- An overload is dealt with before `too_light`. Even an empty truck that reads under a least weight
  is told `too_light`.

Accounts and sizes
- Account names are shared by all fleets.
- The manager chooses a loader's password, and so could sign in as them. Removing a loader deletes
  their account. There's no route to change a password or delete a fleet.
- A fleet may have 1,000 loaders (200 new ones an hour), 1,000 trucks, 10,000 roads, 1,000 woods and
  1,000,000 sheets. Sheets are never deleted, and like all rows are kept in memory as well as on
  disk.
- A truck has one open load at a time. Editing or deleting it then gets 409, as does deleting a road
  or a wood that an open load names.
- A truck may have 8 axle groups and 8 bunks, a road 24 seasons, a trip 50 roads and 14 days, a load
  20 piles and 500 bundles, and a bundle 100 logs.
- Axle groups are at least 1 m apart. A bunk's center or a hitch may overhang its vehicle's supports
  by half the distance between them.

Loads that earlier builds saved
- One from before there were woods has no record of what was on the truck at its last reading. If it
  had been weighed with logs on, all its logs count as weighed, at their estimate.
- A report from before there were retractions can't be retracted.
- A load from before rules 11 and 12 comes under them once it has a believable reading of all its
  logs. What's reported before then is judged as that build would have judged it.
