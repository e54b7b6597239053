# Miles for Disrupted Trips

This program works out frequent flyer miles for trips that didn't go as booked. The older
calculation, legacy/mileage.py, credits only what was flown, so a member loses miles when the
airline moves them to a shorter path, a lower cabin or a partner's plane. This one makes up that
loss, and prints the old award beside the new one. It can also print the lines that bring a ledger
of posted miles up to date.

A **leg** is one takeoff and landing. The program lines up a trip's flown legs with its booked ones,
in groups. Each group is a **replacement**: some flown legs, and the booked legs that they took the
place of. If the airline's change leaves a replacement short of what was booked, the member gets
extra miles for it, which are a **top-up**. The new award is what was flown, plus the top-ups. Each
replacement is topped up by itself, so a detour on the way out doesn't pay for a downgrade on the
way home.

The arithmetic of the awards and of the ledger is [proved](#whats-proved). Reading the files,
printing the results and Python's distances are [only tested](#whats-only-tested). So is the guess
at which flight replaced which, and that [can be wrong](#the-lining-up-is-a-guess).

## Run it
You need Stet, Python 3.11 or later and a C compiler. From the top of this project, run `stet
build`. It writes the program to tmp/main, beside a folder, tmp/main.foreign, that has to stay with
it.

Give the program a file of earning charts and a file of trips. In this sample, the airline ZA moved
a member to its partner ZB, whose flight earns half as much:

```
$ tmp/main samples/charts.json samples/late.json
West (member M1, basic)
            Date        Flight  Route    Cabin    Distance   Base  +Cabin  +Status  Miles
  moved to another airline, by the airline:
    booked  2026-03-02  ZA 1    JFK-LAX  economy     2,469  2,469       0        0  2,469
    flown   2026-03-02  ZB 7    JFK-LAX  economy     2,469  1,235       0        0  1,235
    top-up                                                                          1,234
  Old award 1,235, new award 2,469

Change                    Old award  New award   Gain
moved to another airline      1,235      2,469  1,234
Total                         1,235      2,469  1,234
```

The airlines and trips in samples/ are made up. There are more trips in samples/trips.json, and
[samples/report.txt](samples/report.txt) is their report.

| Exit code | Meaning |
|-|-|
| 1 | The data was refused. |
| 2 | The command line is wrong, or a file can't be read. |
| 3 | Some of the output was lost. |
| 4 | Stet and Python disagree about what the flown legs earn. |

## The two files
**The charts file** is a list of earning charts. Each lasts until its carrier's next one starts. A
leg, booked or flown, goes by the chart for its own date.

```json
[{"carrier": "ZA", "since": "2026-01-01", "minimum": 500,
  "cabins": {"economy": 100, "premium": 110, "business": 150, "first": 200},
  "statuses": {"silver": 25, "gold": 50, "platinum": 100}}]
```

A leg's base miles are its cabin's percent of the distance, up to 100%, or the minimum if that's
more. A cabin's percent above 100 is a bonus, and so is the status's percent. Both are taken of the
base alone. Half a mile rounds up, in the base and in each bonus. The minimum and the statuses are 0
if they're left out. A cabin at 0% earns nothing, not even the minimum. Nor does a leg whose carrier
has no chart on that date, and the report marks it "no chart".

**The trips file** is a list of trips, with their legs in order. A trip has one status, which is
basic, silver, gold or platinum. A booked leg that wasn't flown exactly as booked needs
`changed_by`, which is airline or passenger. The known airports are listed in legacy/mileage.py.

```json
[{"name": "Downgraded", "member": "M1", "status": "gold",
  "booked": [{"date": "2026-03-01", "carrier": "ZA", "number": 1, "from": "JFK", "to": "LAX",
              "cabin": "business", "changed_by": "airline"}],
  "flown": [{"date": "2026-03-01", "carrier": "ZA", "number": 1, "from": "JFK", "to": "LAX",
             "cabin": "economy"}]}]
```

## Replacements and top-ups
The booked and the flown journey are split into pieces, and each piece is one replacement:
- A flown leg is always with the booked leg that has its date, carrier, number and origin. If it
  landed where it was booked to, the two stand alone. If it was diverted, they start a replacement,
  which later legs may join.
- Where a flown leg leaves from another city than the one before it landed in, and a booked leg
  leaves that city on that day, they're split just before those two legs. Such flown legs are taken
  in order, each with the first such booked leg that's left. The booked legs that are left are those
  after the last split, and after the booking of every flight that was flown earlier. A split that
  would break the first rule is skipped.
- The rest is a guess. They're split wherever both reach or leave the same city. Close dates are
  preferred, unless the whole trip has moved and the distances fit better. If the member was sent to
  the wrong city, they're also split where they stop over.

A replacement's top-up is what its flown legs fall short of all its booked legs, but never more than
the booked legs that the airline changed would have earned, with their minimums and bonuses. So a
leg that the airline canceled, and that nothing replaced, earns all that it would have.

## What's refused
One bad chart or trip refuses the whole file, with exit code 1 and no report. Besides JSON that
isn't in the form above, and an airport that Python doesn't know, the program refuses these:
- Two charts for one carrier and date.
- A trip's booked legs, or its flown ones, that list a flight twice, land where they took off, or go
  back by more than a day. Dates are local, so one day is allowed for the date line.
- A trip's booked legs, or its flown ones, that repeat a route on one day with no return to its
  origin's city in between. That's taken for a codeshare that both partners reported.
- A change that doesn't say who made it, and flights that were booked and flown in different orders.
- A flight that would earn in two of a member's trips, whether it was flown, the airline took it
  away, or a top-up pays for it.
- A trip whose report would show one leg as canceled by the airline, and another as added, with the
  same date, origin and destination airports. The added leg seems out of order, as when a partner's
  late report is put at the end of `flown`. Move it to where it was flown.

## Settling
`--settle LEDGER` prints the lines to append to a ledger, in place of the report. It writes no file.
Here the airline has canceled a flight, so the member is due a top-up:

    $ touch ledger.csv
    $ tmp/main --settle ledger.csv samples/charts.json samples/canceled.json > lines && tee -a ledger.csv < lines
    M1,West,top-up,2026-03-02,ZA,1,JFK,LAX,2469

Later, a partner reports that it flew the member. Settling the corrected trip pays for that flight,
and takes back as much of the top-up. A third run would print nothing.

    $ tmp/main --settle ledger.csv samples/charts.json samples/late.json > lines && tee -a ledger.csv < lines
    M1,West,flown,2026-03-02,ZB,7,JFK,LAX,1235
    M1,West,top-up,2026-03-02,ZA,1,JFK,LAX,-1235

**The ledger** is CSV with no header, and may be empty. A line has the member, the trip's name, the
kind (`flown` or `top-up`), the leg's date, carrier, number, origin and destination, and whole
miles, which may be negative. Lines that differ only in their miles are one entry, whose balance is
their sum. Lines end in LF or CRLF, and empty ones are ignored.

**What's due.** Each flown leg is due its own miles, with its bonuses. A replacement's top-up is
shared among its booked legs that the airline changed: in order, each takes what's left, up to what
it would have earned. Any other entry of the trip is due 0.

**What's printed.** A trip is known by its member and name. Each of its entries whose balance isn't
what's due gets a line with the difference: first the flown legs, then the booked legs' top-ups, and
then its other entries in the ledger's order. So a trip listed with no legs has all its miles taken
back. A trip that's only in the ledger is left alone.

**A settlement also refuses these,** with exit code 1 and no lines:
- A leg that would earn, if its flight or a codeshare of it has a balance above 0 in a trip of that
  member that's only in the ledger. To move a flight between trips, or rename a trip, list both.
- Two trips in the file with one member and name.
- A name that seems reused: the trip has legs, and entries with a balance above 0, but none of those
  is dated within a day of any of its legs, booked or flown. To really move a trip that far, list it
  with no legs for one run.
- A leg, booked or flown, that has no chart, if its trip has a balance above 0 for that leg, of
  either kind. To take those miles back, give its airline a chart at 0%.
- A ledger line without those nine fields, in the forms that the trips file allows. Its airports
  needn't be known ones.
- A last line with no line ending, since its miles may have been cut short.

A ledger that's missing or can't be read exits with 2.

## Letting recent trips wait
`--through DATE` goes with `--settle`, and leaves the trips that end after that date for a later
settlement. Here the trip above, of March 2, waits until the partner has reported its flight, so
nothing has to be taken back:

    $ touch new.csv
    $ tmp/main --settle new.csv --through 2026-02-28 samples/charts.json samples/canceled.json
    $ tmp/main --settle new.csv --through 2026-03-31 samples/charts.json samples/late.json
    M1,West,flown,2026-03-02,ZB,7,JFK,LAX,1235
    M1,West,top-up,2026-03-02,ZA,1,JFK,LAX,1234

A trip ends on the latest date of any of its legs, booked or flown, and one with no legs never
waits. A waiting trip gets no lines, whether it's owed miles or has too many. The others get their
usual lines. Every refusal above covers the waiting trips too. A DATE that isn't written as in the
trips file, or `--through` without `--settle`, exits with 2.

**A flight can't move out of a waiting trip,** since that trip keeps its miles. So the file is also
refused, with exit code 1 and no lines, if a leg would earn in a trip that doesn't wait, and its
flight or a codeshare of it has a balance above 0 in a waiting trip of that member. To move it,
settle through the day that the waiting trip ends. Or list that trip with no legs for one run, which
takes all its miles back until it's settled. Only that way works if its name would then seem reused.

## Limits
The miles here are for a basic member in economy, by the sample charts.

### The lining up is a guess
The files don't say which flight replaced which, and a wrong guess changes a top-up without warning.
These shapes are known to go wrong:
- A stay of two nights or less in the wrong city, with a connection. With BOS-ORD-LAX booked and
  LAX-BOS two days later, BOS-SFO covers both ways. So a return that the passenger skipped is topped
  up, by 2,512 miles, or an upgrade on the way home pays for a downgrade on the way out.
- A same-day return from the wrong city, even with no connection. With JFK-LAX diverted to SFO, and
  that day's LAX-JFK skipped by the passenger, the award is 4,938 miles where 2,580 is right.
- A way that wasn't flown, if the other way used its hub. With BOS-LAX and LAX-ORD-BOS booked, and
  only BOS-ORD-SFO flown, the journeys are split in Chicago. The top-up is 3,482 miles if the
  airline changed both ways, and 2,605 if the passenger skipped the way home. It happens even in the
  right city. With ORD-SEA rerouted through Denver, and SEA-DEN-ORD skipped by the passenger, the
  award is 3,624 miles where 1,908 is right.
- A weekly commute that's moved by a week. The flights that it shares with the booking cover
  themselves, so the first week is topped up as canceled, and the last also earns as added. Two
  weeks of BOS-LAX and back get 5,210 miles too many.
- A tour with a leg that wasn't flown, if the way out was late and the way home left on another day
  than booked. With JFK-YYZ flown a day late, YYZ-LAX skipped and LAX-JFK flown a day early through
  Boston, the skipped leg is topped up with the way home, by 1,535 miles.
- A hub that moves from the way home to the way out, if the way home is late or early. With LAX-DCA
  and DCA-JFK-LAX booked, LAX-JFK-DCA flown, and DCA-LAX flown a day late, the top-up is 337 miles
  where 663 is right.
- A side trip just after a late way out. With JFK-MIA-LAX booked, and JFK-LAX flown a day late, the
  next day's LAX-SFO-LAX uses up the top-up of 961 miles. An overnight connection that became a
  nonstop can go the same way, and a side trip that was booked and skipped can be paid for.

### Some flights can earn twice
**A rebooking that's filed as its own trip earns twice.** If one trip has JFK-LAX canceled by the
airline, and another has it flown the next day, each gets 2,469 miles. List both in one trip.

**A flight that's reported twice isn't always caught.** A same-day round trip that both codeshare
partners report looks like two round trips, so it earns twice: BOS-DCA-BOS gets 1,500 miles where
1,000 is right. So does a flight that's reported under two dates, or in two trips under two numbers
of one airline.

**A leg that's out of order is caught only if it has the canceled leg's date and airports.** A
replacement on the next day, through a hub or from another airport is still paid on top of the full
top-up if it's listed in the wrong place. Nor is it caught if either leg is lined up with others,
and so isn't shown as canceled or added.

**Between runs, only legs with a balance are known to have earned.** The ledger has no line for a
flown leg that earned nothing, or for a booked leg that got no share of a top-up, whether the
airline took it away or the top-up paid for it. Such a flight can earn in another trip in a later
run, though the two trips would be refused in one file. To catch that, list the earlier trip too.

### Two flights can be taken for one
The files can't tell a codeshare from two flights. So in two trips of one member, legs with the
same date, origin and destination airports, and different carriers, count as one flight. If both
would earn, the file is refused. Two flight numbers of one carrier are still two flights. If you
really flew a route twice in a day, on two airlines, list both flights in one trip, with the return
between them.

### A settlement trusts its files
**A settlement reprices each trip by the status in the file,** so give the status that the member
had at the time of the trip. A JFK-LAX that was settled as basic gets 1,235 more miles if it's later
listed as gold.

**A reused name is caught only by its dates.** If any paid entry is within a day of any leg, the two
trips are taken for one, and the earlier one's miles are taken back. So is a paid leg that's just
left out of its trip.

**A missing chart is caught only by a listed leg's own balance,** with the same date, carrier,
number and airports. A leg that hasn't been paid just earns nothing, and that can raise or lower a
top-up that's posted to another leg. If an older chart of the airline is still in the file, the leg
is repriced by that one.

**The ledger isn't locked.** Append one run's lines before you start the next, or both may pay.

**An option that's given twice isn't refused.** Only the last `--settle` or `--through` is read, so
lines that are only in the first of two ledgers are paid again.

**A closed /dev/stdin is read as an empty ledger,** so `--settle /dev/stdin` then pays everything
again. The same happens if the trips have already been read from it.

**A ledger of only a byte-order mark is refused,** as a line that was cut short. Some editors save
an empty file that way.

**A flight that would stay paid in a waiting trip holds up every member's lines,** since it refuses
the whole file.

### Errors, speed and memory
**The program exits with 101 if Python is killed** while it's needed, and prints no report or lines.

**A DATE with spaces gets the wrong message.** `--through March 31` exits with 2, but says that
there are too many arguments.

**Many charts for one airline are slow.** 20,000 trips took 2 seconds with the sample charts, and
about 40 with 500 charts for their airline.

**The files are held in memory.** A report of 200,000 trips (160 MB) took 1.3 GB, and 16 seconds
with 5 charts, or 26 with 500 charts of 25 airlines. Lining up one trip is quadratic in its changed
legs: 10,000 booked and 5,000 flown took a second and 230 MB. A ledger of a million lines took a
second and 440 MB, or 720 MB when every line was taken back. Settling those 200,000 trips against
one took as long as their report, and 1.7 GB, with or without `--through`.

## What's proved
The proofs cover the calculation. They take the charts, the trips and the ledger as they were read,
and trust Python's distances and cities. Reading the files and printing the results are only tested.

**A leg,** booked or flown, earns just what the rule above gives for its distance, its cabin and the
member's status. Its chart is the one in force for its carrier on its date, out of all that were
read. Each bonus is a rounded percent of the base alone.

**A trip** that isn't refused keeps these rules:
- It earns at least what its booked legs would have, apart from those that the passenger changed.
- Each flown leg is credited exactly once, and each booked leg is covered exactly once.
- A flown leg is in the same replacement as a booked leg with its date, carrier, number and origin,
  wherever it landed.
- A replacement earns at least what the legs that the airline changed in it would have.
- A top-up is exactly what the rule above gives. So it earns no bonus, and it's never more than the
  legs that the airline changed would have earned.
- Only a replacement that covers a leg which the airline changed is topped up. The rest earn just
  what was flown, and so does a trip that was flown as booked.

Otherwise, which flown legs replaced which booked ones is only tested, and so is the split after a
gap. A wrong guess keeps all of these rules, but it can let a gain on the way out cancel a top-up on
the way home, or pay for both a booked leg and the flight that replaced it (see Limits).

**The checks** of the charts and trips refuse exactly what's in the list under
[What's refused](#whats-refused), and no report is started until every trip has passed them.

**A settlement** keeps these rules, whatever the ledger held before:
- Each entry is due just what the rule above gives, and the shares of a top-up add up to it.
- A trip waits just when one of its legs, booked or flown, is dated after `--through`. The file's
  other trips are settled.
- Once the lines are appended, each entry of a settled trip has what it's due, and each of those
  trips has exactly its new award.
- No line is for 0 miles, for a waiting trip, or for a trip that's only in the ledger. Settling
  again, through the same date, gives no lines.
- Afterward, a flight with a balance above 0 in a settled trip has no such balance in any other trip
  of that member, waiting or not. A leg with no balance isn't remembered for later runs (see
  Limits).
- No line takes back miles from an entry for one of its trip's listed legs, if that leg has no
  chart.
- A trip with legs loses miles only if it had a balance above 0 within a day of one of them.
- Its own checks refuse exactly these: two trips with one member and name, a flight that's paid in a
  trip that's only in the ledger, a name that seems reused, a paid leg with no chart, and a flight
  that would stay paid in a waiting trip. No line is printed until they and the checks above have
  passed.

**Across trips, two legs are one flight** if they have the same date and origin, and either the same
airline and number, or different airlines and the same destination. So a flight that's reported
under two dates, or under two numbers of one airline, can still earn twice.

## What's checked as it runs
For every trip, the flown legs have to earn in Stet exactly what the Python module awards, or no
report is printed. Given that check, it's proved that the new award is the old one plus the top-ups.
So it's never the smaller, and it's exactly the old award if the trip was flown as booked, or if the
airline changed nothing.

## What's only tested
These have tests, but no proofs:
- The Python module, its distances and its cities.
- That Stet and Python do agree, so that a good trip gets its report. Generated charts and trips are
  compared with Python.
- That other airlines' charts make no difference to the old award. For each trip, Python is given
  only the charts of the airlines that were flown.
- Which other booked legs a replacement covers. The split after a gap is tried on generated
  journeys. The rest is a best guess, which is compared with generated tours and round trips whose
  replacements are known, including trips that were postponed or sent to the wrong city. A wrong
  guess keeps the rules above, but it can change a top-up by thousands of miles (see Limits).
- That settling again isn't refused for a reused name or a missing chart.
- The report. On generated trips, the printed figures are read back: each leg's have to match
  Python's, the rows have to add up to the awards, and the totals to the trips and to the Total. Its
  wording and layout are compared with fixed examples.
- Reading the ledger's CSV into balances, writing the lines as CSV, their order, and which trips and
  leg a refusal names. Generated lines are written and read back, and runs of generated settlements,
  with and without a date, are compared with a plain model.
- Reading the command line, decoding the files' JSON, passing the trips on to the checks and the
  awards on to the report, the error messages and the exit codes.

## The code
- src/main.stet reads the files and runs each step. src/refusals.stet has the refusals, and says
  where each check is.
- src/comparison.stet works out a trip's two awards. It uses src/earning.stet for each leg,
  src/align.stet for the lining up, and src/award.stet for the top-ups.
- src/settlement.stet works out the ledger's lines, and src/after_settling.stet proves what holds
  once they're appended.
- A module's tests are beside it, and those that run the whole command are in src/end_to_end/. The
  scripts in test/ run the built program.

To check a change, run `stet prove --thorough` and then `stet test --thorough --scripts`.
