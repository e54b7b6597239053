# Reviews

## 2027-01-07, of b1b440b
Miles are for a basic member, by samples/charts.json. Legs are in economy on ZA, in 2026, unless
they say otherwise.

### What was tried
- 28,000 generated round trips and tours with known replacements: other hubs, partners, delays of up
  to three days, same-day returns and dropped ways. By hand: diversions, trips in vain, and a city's
  other airports.
- 720 generated settlements, in runs of six, with and without `--through`. Each trip that was settled
  got its award, no waiting trip got a line, no flight was paid twice, and a second run printed nothing.
- Odd ledgers (quotes, CR, huge miles, bad UTF-8, cut short), odd trip names written and read back,
  bad JSON, and odd dates and command lines.
- A ledger through a link, through a pipe from the program, and appended to by the program itself.
  A folder as the ledger, and a full disk.
- 200,000 trips, alone and against a million lines (30 seconds each), one trip of 5,000 changed
  legs, and 50,000 trips of one member.

### Bugs
**1. A round trip gets the wrong top-up if its hub moves from the way home to the way out, and the
way home is late.** This shape isn't among README.md's Limits.

    booked, all changed by the airline:  03-02 LAX-DCA,  03-04 DCA-JFK,  03-04 JFK-LAX
    flown, under other numbers:          03-02 LAX-JFK,  03-02 JFK-DCA,  03-05 DCA-LAX

- Right: 5,938. The member reached Washington on the booked day, and came home a day late on a
  shorter path, which is due a top-up of 663. By NOTES.md, a detour on the way out doesn't pay for a
  loss on the way home. The program does give 5,938 if DCA-LAX is flown on 03-04.
- Got: 5,612, with no warning. The report has the LAX-JFK of March 2 covering the DCA-JFK of March 4,
  and the outward JFK-DCA as part of the way home. A stay of six nights goes the same way, if the
  flight home is three days late.
- It can overpay too. With the way out flown on ZB and the way home in first, 6,918 is right, and it
  gives 7,668.
- It can cost more. Book 03-02 SYD-CDG, 03-06 CDG-LHR and 03-06 LHR-SYD in business, and fly 03-02
  SYD-LHR in first, 03-03 LHR-CDG in business and 03-08 CDG-SYD in economy. Then 38,516 is right, and
  it gives 37,016.

**2. An empty ledger with a byte-order mark is refused.** The input is a ledger of just the bytes
EF BB BF, as some editors save an empty file.
- Right: it settles as an empty ledger. README.md says that a ledger may be empty, and NOTES.md that
  it may start with that mark.
- Got: exit code 1, and "line 1: has no line ending, so its miles may have been cut short".

**3. A DATE with spaces gets a message that doesn't name `--through`.** The input is
`--settle ledger.csv --through March 31 charts.json trips.json`.
- Right: exit code 2, and a message that names `--through`, as the ticket asks for any other DATE.
- Got: exit code 2, and "too many arguments for CHARTS TRIPS: expected 2".

### For the owner to decide
Each of these was run. Those that pay or take back miles do so with no warning.
- **A reused trip name takes back the earlier trip's miles.** With March's "West" paid in the ledger,
  a file with only a new "West", in May, pays May's flight and prints -2469 for March's.
- **A late partner flight that's added at the end of `flown` is paid on top of the full top-up,** if
  it's within a day of the legs before it. Book 03-02 JFK-LAX, which the airline changed, and 03-03
  LAX-JFK. List the LAX-JFK and then ZB's 03-02 JFK-LAX as flown. That gives 6,173, and in the right
  order 4,938. README.md asks for legs in order, but only a larger step back is refused.
- **The wrong guesses in README.md's Limits are real.** A short stay in the wrong city overpays by
  2,512, and a two-week BOS-LAX commute that's moved by a week by 5,210. A skipped way home that
  shares a hub overpays even in the right city: with 03-02 ORD-SEA rerouted through DEN, and 03-04
  SEA-DEN-ORD skipped by the passenger, 1,908 is right, and it gives 3,624.
- **Between runs, one booked flight can earn twice.** Trip A's JFK-LAX is rerouted through ORD, needs
  no top-up, and is settled. A later file's trip B lists that JFK-LAX as canceled, and gets 2,469.
  In one file the two are refused.
- **Some repeated reports of one flight earn twice:** a same-day round trip that both codeshare
  partners report (BOS-DCA-BOS gets 1,500 for 1,000), a codeshare that's dated a day later, and a
  flight under two numbers of one airline in two trips.
- **Two real flights on one route and day,** on two airlines and in two trips, refuse the whole file.
- **Two runs before either is appended both pay,** since the ledger isn't locked. So does `--settle`
  given twice, if the last ledger lacks the lines.
- **A charts file that lacks an airline takes back that airline's miles** in each trip that's
  settled. The report says "no chart", but a settlement says nothing.
- **A flight that moved out of a waiting trip holds up every member's lines.** That's the open
  question in NOTES.md. Both of README.md's ways round it work.
- **Many charts for one airline are slow.** 20,000 trips took 3 seconds with the sample charts, 7
  with 40 charts for their airline, and 45 with 500.

## 2027-01-07, of 2680f29
This looks where the review above didn't. No code has changed since, so its three bugs are still
open. Miles and legs are as above, and a changed flight has another number unless it says otherwise.

### What was tried
- 330,000 generated trips with known replacements: tours with a leg canceled or skipped, open jaws,
  side trips that weren't booked, ways flown a day early, overnight connections, and kept flights
  among changed ones. I read a sample of the wrong awards. Apart from the bugs below, they were
  mostly README.md's Limits, or bug 1 above, which also happens when a way is flown a day early.
- Python killed during a run (exit code 101, no lines) or paused for a minute, a hostile PYTHONPATH,
  an empty environment, and the program through a link or without main.foreign.
- A ledger that's replaced during a run, or that comes a minute late through a named pipe. A reader
  that waits a minute, and a closed output.
- Repeated and misplaced JSON names, two lists in one file, the years 1 and 9999, and options in other
  orders and forms. Trip names with nearly every allowed character, and one of 3 MB, were settled twice.
- A ledger of five million lines, a million entries in one trip, and one trip of 30,000 kept legs.
  Each took three seconds or less.

### Bugs
None of these shapes is among README.md's Limits, and each wrong award comes with no warning.

**1. A tour's skipped or canceled leg is merged with the way home, if the way out was a day late.**

    booked:  03-02 JFK-YYZ (airline),  03-12 YYZ-LAX (passenger),  03-14 LAX-JFK (airline)
    flown:   03-03 JFK-YYZ,                                        03-14 LAX-BOS,  03-14 BOS-JFK

- Right: 3,605, with no top-up. The member skipped YYZ-LAX, and came home on the booked day by a
  longer path. Both journeys leave Los Angeles on March 14, and README.md says that they're split
  wherever both leave the same city. The program does give 3,605 if JFK-YYZ is flown on 03-02.
- Got: 5,140. The way home covers the skipped leg too, and is topped up by 1,535.
- It can cost more. Book 03-02 BOS-ATL, 03-09 ATL-SIN (skipped) and 03-11 SIN-BOS, and fly 03-03
  BOS-ATL and 03-11 SIN-SEA-BOS. Then 11,499 is right, and it gives 20,303.
- It can underpay. Book 03-02 BOS-LHR, 03-09 LHR-CDG (canceled by the airline) and 03-11 CDG-BOS, and
  fly 03-03 BOS-LHR and 03-11 CDG-JFK-BOS. By NOTES.md the canceled leg earns its 500, so 7,881 is
  right. It gives 7,381.
- It can refuse a good file. Give the first member a second trip, on their own ticket, with ZB's 03-12
  YYZ-LAX. That leg "also earns miles in another of this member's trips", and nobody gets a report.

**2. A member's own side trip uses up the top-up for a late, shorter way out.**

    booked, both changed by the airline:  03-02 JFK-MIA,  03-02 MIA-LAX
    flown:                                03-03 JFK-LAX,  03-04 LAX-SFO,  03-04 SFO-LAX

- Right: 4,430. The member reached Los Angeles on March 3, by a path that's due a top-up of 961, and
  the next day's outing earns its own 1,000. The program does give 4,430 if the outing is on 03-05,
  or if JFK-LAX is flown on 03-02.
- Got: 3,469, with no top-up. The report has the outing as part of the airline's rerouting. If the
  trip was settled before the outing was reported, the next settlement prints -961.
- The member needn't be late. Book 03-02 JFK-MIA and 03-03 MIA-LAX, and fly ZB's 03-02 JFK-LAX, then
  03-03 LAX-DEN and 03-05 DEN-LAX. Then 5,152 is right, and it gives 3,430, just as without the side trip.
- A side trip that was booked and skipped is paid for. Book 03-02 JFK-LAX (airline) and 03-04
  LAX-SFO-LAX (passenger), and fly ZB's 03-03 JFK-MIA-LAX. Then 2,469 is right, and it gives 3,469.

**3. A diverted flight can cover another booking, while its own is paid as canceled.** It takes a
route that's booked twice in a day, so it's rare.

    booked on 03-02:  ZA 1 BOS-DCA (passenger),  ZA 2 DCA-BOS (passenger),  ZA 3 BOS-DCA (airline)
    flown on 03-02:   ZA 3 BOS-IAD

- Right: 500, as it gives if ZA 3 lands at DCA. This needs no guess: by NOTES.md a flight is its date,
  carrier, number and origin, and by README.md a booked flight that was flown covers itself.
- Got: 1,000. The flown ZA 3 covers ZA 1, and the booked ZA 3 is "canceled, by the airline" and topped
  up in full, so that flight earns twice.

### For the owner to decide
Each of these was run, and gives no warning.
- **A same-day return from the wrong city goes wrong even with no connection.** README.md's Limits
  gives this shape only with one, though it follows from NOTES.md's rule for stopovers. Book 03-02
  JFK-LAX, which is diverted to SFO, and 03-02 LAX-JFK, which the passenger skips. That gives 4,938,
  and 2,580 if the return was booked for 03-03.
- **A rebooking that's filed as a trip of its own earns twice.** One trip has 03-02 JFK-LAX, canceled
  by the airline, and another has the same flight number flown on 03-03. Each gets 2,469. In one trip
  they'd get 2,469 together.
- **A settlement reprices old trips by the status in the file.** If the file is made with each
  member's status today, a JFK-LAX that was settled as basic gets 1,235 more once the member is gold,
  and loses them again when that lapses. README.md doesn't say which day's status to give.
- **`--settle /dev/stdin` takes a closed or used-up input for an empty ledger,** and so pays everything
  again. That happens with `<&-`, or if the trips are piped to /dev/stdin too.
