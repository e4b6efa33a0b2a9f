# Reviews

## 2027-01-09, at 638f51b

### What I tried
All of it went through the built server. Nothing was wrong but what's listed below.
- 900 generated loads on rigid trucks, semis, drawbars and B-trains, with up to three woods, a
  separate model of the truck and honest scales. All ended in `stop`, and no reading was doubted.
  Each had a twin that was also sent wrong reports and readings. After 1,953 retractions in all, the
  twins still gave the same advice and the same woods on their sheets.
- A stranger, another fleet, a loader and a removed loader. Repeats, twelve callers at once, a kill
  and a restart, a second server on the same data, a linked data folder and a journal cut in half.
- Odd names, dates, numbers and geometry, unknown and doubled fields, a road twice on a trip, paging.
- The largest load, with the largest logs too. No reading that I timed took over 30 ms.
- The gaps that README.md and NOTES.md name. I didn't try data that an older build had saved.

Cases use README.md's truck and pile, and its road without the thaw. Readings are steer, drive and
trailer, thick ends are to the front, and each load begins by reading 5000, 4500, 4500. The woods
are `pine` (density 500, least 400) and `birch` (1,000 and 900), each with a pile of its name.

### Bugs

**1. After a second reading that's 60 kg higher, frozen scales clear an overloaded truck.**
- Input: add 35 of `spruce` to `front` and 35 to `rear`. Read 6160, 14950, 20260, and read again:
  6160, 14950, 20320. Add 20 to `rear`. Read 6160, 14950, 20320 once more, and clear.
- Right answer: `check_scales`, and 409 `doubtful_reading`. 7.8 m³ went on and no scale moved by a
  kilogram, and README.md gives `check_scales` when "a scale didn't follow the last change". That's
  what happens if the trailer reads 20260 throughout. NOTES.md's 50 kg can be read as allowing this,
  but the 60 kg came before the logs did. Weighing twice is routine, since every refused report and
  retraction calls for it.
- What it did: it said to add 6 more logs, and issued a sheet for 41,430 kg. The truck weighs about
  49,200 kg on a 46,000 kg road, with 27,100 kg on a trailer that may have 24,000.

**2. Doing as told after a retraction puts the whole grab under the wrong wood.**
- Input: add 40 of `birch` to `rear`, and read 5240, 6650, 19110. Add 40 of `pine` to `front`, and
  read 5890, 12450, 21660. Put 6 birch logs in `front`, report them as `pine`, and read 6070, 14100,
  22380. Retract. The reply says "Read the scales.", so read 6070, 14100, 22380. Report the 6 as
  `birch`, read the same again, and clear.
- Right answer: 9,000 kg of pine and 19,550 of birch, and saved densities of 536 and 1042, or else
  advice to send the right report before weighing. Those are the numbers if the loader ignores the
  advice and reports first. This is the mistake that retractions are for, and the logs are still on
  the truck. README.md does say to report a bundle before weighing it, but of a retraction it says
  only that the truck has to be weighed again.
- What it did: it doubted nothing, and the sheet has 11,550 kg of pine and 17,000 of birch. The fleet
  remembers 615 and 973. That's 2,550 kg under the wrong wood, where correcting it with a removal
  and no retraction leaves 530.
- A first bundle is lost altogether. Report 60 of `pine` in `rear` for 6, and retract. Read 5020,
  4650, 5680 as told, report the 6, and read the same. Add 40 to `front`, and read 5670, 10490, 8150.
  The sheet's payload is 8,960 kg, and should be 10,310.

### For the owner to decide
These follow NOTES.md, but could hurt someone. The worst are first.
1. **A stuck scale is never noticed on a group that takes under a fifth of each bundle.** Take a
   rigid truck rated 32,000 kg, with `steer` at 0 (empty 6,000, rated 7,000), a tridem at 6,000 mm
   (empty 5,000, rated 24,000) and a bunk at 4,900. With wood of 900 kg/m³ and the steering scale
   stuck at 6000, following the advice ends in `stop` and a sheet, with 10,344 kg on that axle.
2. **A report of more than 100 logs is malformed, so it leaves the reading good.** After `"logs": 120`
   got 400, the load was cleared from the reading before. The same goes for a report under a used
   `Idempotency-Key`, and for a reading with a dead scale's 0 in it.
3. **A second reading can hide an overload.** With 40 of `pine` in `front` and 50 of `birch` in
   `rear`, 5950, 12990, 25300 is over the trailer's limit. With nothing moved, 5950, 14400, 23890 is
   believed and cleared, since the total is the same. So is 5890, 12700, 23000, once one log is
   reported as shifted to where it already lies.
4. **A reading that's typed too high is believed, and its excess stays with a wood.** With 40 of
   `pine` in `front` and then 40 of `birch` in `rear`, type 5890, 15450, 21660 for a drive of 12450.
   Add 6 of `pine` to `rear` as told, and read a true 5880, 12420, 23050. The sheet has 7,350 kg of
   pine for 10,340, and the fleet remembers 455 and 1134. A reading can't be retracted, and a true
   one that's sent at once is doubted for having dropped.
5. **`stop` can come far short of a full load.** With 56 logs in `rear` at 1,000 kg/m³, the advice
   stops at 36,683 kg, as it proposes no shift for a legal truck. From empty it reaches 45,678.
   Thin logs that go on one at a time are told "No more logs from these piles will fit" at 500
   bundles, which was 24,639 kg.
6. **A retraction after a refused report takes back the true one before it.** A loader who reports
   an unknown pile and then retracts that mistake loses the previous bundle from the record.

These are still as README.md or NOTES.md has them: a 57 t truck that reads 27 t is cleared, and so
is one whose overload was forgotten by retracting a true report, one with an overfilled bunk, and one
that's too heavy for today's season, once its trip is set to a day in 2099.
