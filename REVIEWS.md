# Reviews

## 2027-01-09, at 638f51b

### What I tried
All of it went through the built server. Nothing was wrong but what's listed below.
- 900 generated loads on rigid trucks, semis, drawbars and B-trains, with up to three woods, a
  separate model of the truck and honest scales. All ended in `stop`, and no reading was doubted.
  Each had a twin that was also sent wrong reports and readings. After 1,953 retractions in all, the
  twins still gave the same advice and the same woods on their sheets.
- A stranger, another fleet, a loader and a removed loader. Repeats, twelve callers at once, a kill
  and a restart, a second server on the same data, a linked data folder and a journal cut in half.
- Odd names, dates, numbers and geometry, unknown and doubled fields, a road twice on a trip, paging.
- The largest load, with the largest logs too. No reading that I timed took over 30 ms.
- The gaps that README.md and NOTES.md name. I didn't try data that an older build had saved.

Cases use README.md's truck and pile, and its road without the thaw. Readings are steer, drive and
trailer, thick ends are to the front, and each load begins by reading 5000, 4500, 4500. The woods
are `pine` (density 500, least 400) and `birch` (1,000 and 900), each with a pile of its name.

### Bugs

**1. After a second reading that's 60 kg higher, frozen scales clear an overloaded truck.**
- Input: add 35 of `spruce` to `front` and 35 to `rear`. Read 6160, 14950, 20260, and read again:
  6160, 14950, 20320. Add 20 to `rear`. Read 6160, 14950, 20320 once more, and clear.
- Right answer: `check_scales`, and 409 `doubtful_reading`. 7.8 m³ went on and no scale moved by a
  kilogram, and README.md gives `check_scales` when "a scale didn't follow the last change". That's
  what happens if the trailer reads 20260 throughout. NOTES.md's 50 kg can be read as allowing this,
  but the 60 kg came before the logs did. Weighing twice is routine, since every refused report and
  retraction calls for it.
- What it did: it said to add 6 more logs, and issued a sheet for 41,430 kg. The truck weighs about
  49,200 kg on a 46,000 kg road, with 27,100 kg on a trailer that may have 24,000.

**2. Doing as told after a retraction puts the whole grab under the wrong wood.**
- Input: add 40 of `birch` to `rear`, and read 5240, 6650, 19110. Add 40 of `pine` to `front`, and
  read 5890, 12450, 21660. Put 6 birch logs in `front`, report them as `pine`, and read 6070, 14100,
  22380. Retract. The reply says "Read the scales.", so read 6070, 14100, 22380. Report the 6 as
  `birch`, read the same again, and clear.
- Right answer: 9,000 kg of pine and 19,550 of birch, and saved densities of 536 and 1042, or else
  advice to send the right report before weighing. Those are the numbers if the loader ignores the
  advice and reports first. This is the mistake that retractions are for, and the logs are still on
  the truck. README.md does say to report a bundle before weighing it, but of a retraction it says
  only that the truck has to be weighed again.
- What it did: it doubted nothing, and the sheet has 11,550 kg of pine and 17,000 of birch. The fleet
  remembers 615 and 973. That's 2,550 kg under the wrong wood, where correcting it with a removal
  and no retraction leaves 530.
- A first bundle is lost altogether. Report 60 of `pine` in `rear` for 6, and retract. Read 5020,
  4650, 5680 as told, report the 6, and read the same. Add 40 to `front`, and read 5670, 10490, 8150.
  The sheet's payload is 8,960 kg, and should be 10,310.

### For the owner to decide
These follow NOTES.md, but could hurt someone. The worst are first.
1. **A stuck scale is never noticed on a group that takes under a fifth of each bundle.** Take a
   rigid truck rated 32,000 kg, with `steer` at 0 (empty 6,000, rated 7,000), a tridem at 6,000 mm
   (empty 5,000, rated 24,000) and a bunk at 4,900. With wood of 900 kg/m³ and the steering scale
   stuck at 6000, following the advice ends in `stop` and a sheet, with 10,344 kg on that axle.
2. **A report of more than 100 logs is malformed, so it leaves the reading good.** After `"logs": 120`
   got 400, the load was cleared from the reading before. The same goes for a report under a used
   `Idempotency-Key`, and for a reading with a dead scale's 0 in it.
3. **A second reading can hide an overload.** With 40 of `pine` in `front` and 50 of `birch` in
   `rear`, 5950, 12990, 25300 is over the trailer's limit. With nothing moved, 5950, 14400, 23890 is
   believed and cleared, since the total is the same. So is 5890, 12700, 23000, once one log is
   reported as shifted to where it already lies.
4. **A reading that's typed too high is believed, and its excess stays with a wood.** With 40 of
   `pine` in `front` and then 40 of `birch` in `rear`, type 5890, 15450, 21660 for a drive of 12450.
   Add 6 of `pine` to `rear` as told, and read a true 5880, 12420, 23050. The sheet has 7,350 kg of
   pine for 10,340, and the fleet remembers 455 and 1134. A reading can't be retracted, and a true
   one that's sent at once is doubted for having dropped.
5. **`stop` can come far short of a full load.** With 56 logs in `rear` at 1,000 kg/m³, the advice
   stops at 36,683 kg, as it proposes no shift for a legal truck. From empty it reaches 45,678.
   Thin logs that go on one at a time are told "No more logs from these piles will fit" at 500
   bundles, which was 24,639 kg.
6. **A retraction after a refused report takes back the true one before it.** A loader who reports
   an unknown pile and then retracts that mistake loses the previous bundle from the record.

These are still as README.md or NOTES.md has them: a 57 t truck that reads 27 t is cleared, and so
is one whose overload was forgotten by retracting a true report, one with an overfilled bunk, and one
that's too heavy for today's season, once its trip is set to a day in 2099.

## 2027-01-09, a second review, at 86611a7

### What I tried
I looked where the review above didn't. The code is the same, so its two bugs are still open. All of
it went through the built server, and nothing was wrong but what's listed below.
- Data from five older builds (9b14845, 081caca, 870eebc, dfb261e and 9858e87), with 150 loads each,
  some cleared. All read as before, but for the new words of `check_scales`. The open ones took a
  pile with a wood and a retraction. Old sessions and keys worked, and no old build started on the
  newer data.
- 1,600 generated loads whose loader ignores the advice, with honest scales and up to three changes
  between readings. 600 full loads whose road's limits then dropped, and rose again.
- Full memory, a fleet at its quota of woods, two open loads of one wood, and README.md's settings
  for a proxy.
- The largest load with four-byte characters in every name, and a key on every report. Its slowest
  reading that I timed took 66 ms. Printed sheets with wide and combining characters, and odd
  account names.
- A data folder swapped for a copy while in use. The next write got 200 and wasn't there after a
  restart, and one 3 s later got 503. I take that for the store's way. I didn't try a full disk.

The cases are set up as in the review above.

### Bugs

**1. With memory full, a report is refused, and the truck is cleared from the reading before it.**
- Input: start with `STET_MEMORY=256M`. Add 35 of `spruce` to `front` and 35 to `rear`, and read
  6160, 14950, 20260. Sign up five other fleets. Have each in turn post roads with 24 seasons and
  80-letter names, and then roads with none, until it's refused. That took 18 s, or 33 s with 512M
  and nine fleets. Report 20 more logs in `rear`, and clear.
- Right answer: no sheet. Rule 9 says that after a report, "accepted or refused", the load isn't
  cleared until it's weighed again. This report was well formed, and had no used key. NOTES.md also
  excepts one that meets a full disk, but the disk had room, and README.md doesn't name even that.
- What it did: the report got 507 `memory`, and the load went on saying to add 6 logs. The clearance
  got 201, with a sheet for 41,370 kg. The truck weighs about 49,200 kg on a 46,000 kg road.

**2. Doing as told after a refused report puts the whole grab under the wrong wood.** This is like
bug 2 above, but needs no retraction, so mending that one may not mend it.
- Input: add 40 of `birch` to `rear`, and read 5240, 6650, 19110. Add 40 of `pine` to `front`, and
  read 5890, 12450, 21660. Put 6 birch logs in `front`, and report them as `Birch`, which gets 422.
  The load now says "Read the scales.", so read 6070, 14100, 22380. Report the 6 as `birch`, read the
  same again, and clear.
- Right answer: 9,000 kg of pine and 19,550 of birch, and saved densities of 536 and 1042, or else
  advice to send the report again before weighing. Those are the numbers if the loader ignores the
  advice. The service knows that logs may have moved, since that's why it discards the reading.
- What it did: it doubted nothing. The sheet has 11,550 kg of pine and 17,000 of birch, and the fleet
  remembers 615 and 973.
- A first bundle is lost altogether. Report 6 of `Pine` in `rear`, read 5020, 4650, 5680 as told,
  report them as `pine`, and read the same. Add 40 to `front`, and read 5670, 10490, 8150. The
  sheet's payload is 8,960 kg, and should be 10,310.

**3. A true reading that's within 10 kg of the service's own estimate is doubted.**
- Input: add 20 of `spruce` to `rear`, and read 5100, 5370, 11350. Add 14 to `front`, and remove 4
  from `rear`. The estimate is 5477, 8761, 11489. Read 5470, 8770, 11490, and clear.
- Right answer: a sheet. None of README.md's reasons for `check_scales` applies, since the reading
  matches the record, and each scale moved the way and the amount that was predicted. NOTES.md's
  test for a stuck scale can be read as giving this doubt, but no scale is stuck, or looks it.
- What it did: `check_scales`, on a second reading too, and 409 `doubtful_reading`. The same numbers
  were believed once the 4 logs had been put back, weighed and taken off again. Honest scales were
  doubted on 32 of 1,200 generated loads with up to three changes between readings, and on none of
  400 with one.

**4. It proposes logs that can't go in the bunk.**
- Input: a pile of 3,000 mm logs, 1,450 mm at the thick end and 1,400 at the thin, with 3 to a grab.
  Or make the bunks 1,100 mm wide, with a pile of 4,000 mm logs of 1,200 and 1,150.
- Right answer: fewer than 3 logs in the first case, and `stop` in the second. NOTES.md says that a
  log takes a square of its diameter, and that a proposal has to fit the bunk's cross-section. Only
  one such square fits in 2,300 by 2,800 mm, and only two round logs. It takes unusually thick logs,
  and a loader would see it.
- What it did: "Put 3 logs from pile oak in bunk front", and "Put 1 log" in the narrower bunk.

### For the owner to decide
These follow NOTES.md, or it's silent on them. The worst are first.
1. **A stranger can stop every fleet's loading.** Anyone may sign up, and nothing limits all the
   fleets together. Once memory was full as in bug 1, another fleet's reports and new loads got 507.
2. **Yesterday's limits can clear a truck on the first day of a thaw.** With README.md's thaw moved
   to start today, a trip for yesterday was cleared at 11:45 UTC with 20,260 kg on a tridem that may
   have 18,000. That lasts until noon UTC, which in New Zealand is the whole working day. The only
   sign is the sheet's "Valid on".
3. **A wood that's all taken off forgets what it weighed, so the same overload is proposed again.**
   Set the road's total to 33,600, and load all of a pile of 45 `birch` in `rear`. Have a `pine` pile
   of 800 and 700 mm logs, one to a grab, that really weigh 900 kg/m³. One log was put on, weighed
   at 33,780 kg in all and taken off, three times over, before the margin had grown enough.
4. **Bunks may overlap.** With a third bunk at 10,500 mm and wood of 450 kg/m³, the advice put 61, 66
   and 54 logs of 5.5 m in bunks that are 3 m apart. That could be a trailer whose stakes can be set
   for either long or short logs.
5. **`stuck` says "Unload it" when taking off three logs would do.** Add a tandem `pup` at 22,000 mm
   (hitch 15,000, empty 3,500, rated 18,000) with a bunk at 19,500, and allow 63,000 kg in all. With
   50 logs in `front` and 58 on the pup, 6390, 17000, 19300, 17290 is `stuck`. With 1 off the front
   and 2 off the pup, it's cleared. Lowered limits led to `stuck` on 9 of the 600 loads, all B-trains.
6. **A pile can't be corrected or closed.** No route changes a wrong wood or measure, or says that a
   pile has run out before its count, short of abandoning the load.
7. **Some repeats don't get "the first reply again",** as README.md says that they do. A clearance
   that got 409 `not_weighed` issued a sheet when it was repeated under its key after a reading. A
   repeated `POST /loaders` or `POST /join` gets 409.

These are still as README.md or NOTES.md has them: scales that read 4.6 t low on 80 birch logs are
believed, and an empty truck that's 20 kg under a `min_kg` is told to move logs.
