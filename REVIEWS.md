# Reviews

## 2027-01-07, of b1b440b
Miles are for a basic member, by samples/charts.json. Legs are in economy on ZA, in 2026, unless
they say otherwise.

### What was tried
- 28,000 generated round trips and tours with known replacements: other hubs, partners, delays of up
  to three days, same-day returns and dropped ways. By hand: diversions, trips in vain, and a city's
  other airports.
- 720 generated settlements, in runs of six, with and without `--through`. Each trip that was settled
  got its award, no waiting trip got a line, no flight was paid twice, and a second run printed nothing.
- Odd ledgers (quotes, CR, huge miles, bad UTF-8, cut short), odd trip names written and read back,
  bad JSON, and odd dates and command lines.
- A ledger through a link, through a pipe from the program, and appended to by the program itself.
  A folder as the ledger, and a full disk.
- 200,000 trips, alone and against a million lines (30 seconds each), one trip of 5,000 changed
  legs, and 50,000 trips of one member.

### Bugs
**1. A round trip gets the wrong top-up if its hub moves from the way home to the way out, and the
way home is late.** This shape isn't among README.md's Limits.

    booked, all changed by the airline:  03-02 LAX-DCA,  03-04 DCA-JFK,  03-04 JFK-LAX
    flown, under other numbers:          03-02 LAX-JFK,  03-02 JFK-DCA,  03-05 DCA-LAX

- Right: 5,938. The member reached Washington on the booked day, and came home a day late on a
  shorter path, which is due a top-up of 663. By NOTES.md, a detour on the way out doesn't pay for a
  loss on the way home. The program does give 5,938 if DCA-LAX is flown on 03-04.
- Got: 5,612, with no warning. The report has the LAX-JFK of March 2 covering the DCA-JFK of March 4,
  and the outward JFK-DCA as part of the way home. A stay of six nights goes the same way, if the
  flight home is three days late.
- It can overpay too. With the way out flown on ZB and the way home in first, 6,918 is right, and it
  gives 7,668.
- It can cost more. Book 03-02 SYD-CDG, 03-06 CDG-LHR and 03-06 LHR-SYD in business, and fly 03-02
  SYD-LHR in first, 03-03 LHR-CDG in business and 03-08 CDG-SYD in economy. Then 38,516 is right, and
  it gives 37,016.

**2. An empty ledger with a byte-order mark is refused.** The input is a ledger of just the bytes
EF BB BF, as some editors save an empty file.
- Right: it settles as an empty ledger. README.md says that a ledger may be empty, and NOTES.md that
  it may start with that mark.
- Got: exit code 1, and "line 1: has no line ending, so its miles may have been cut short".

**3. A DATE with spaces gets a message that doesn't name `--through`.** The input is
`--settle ledger.csv --through March 31 charts.json trips.json`.
- Right: exit code 2, and a message that names `--through`, as the ticket asks for any other DATE.
- Got: exit code 2, and "too many arguments for CHARTS TRIPS: expected 2".

### For the owner to decide
Each of these was run. Those that pay or take back miles do so with no warning.
- **A reused trip name takes back the earlier trip's miles.** With March's "West" paid in the ledger,
  a file with only a new "West", in May, pays May's flight and prints -2469 for March's.
- **A late partner flight that's added at the end of `flown` is paid on top of the full top-up,** if
  it's within a day of the legs before it. Book 03-02 JFK-LAX, which the airline changed, and 03-03
  LAX-JFK. List the LAX-JFK and then ZB's 03-02 JFK-LAX as flown. That gives 6,173, and in the right
  order 4,938. README.md asks for legs in order, but only a larger step back is refused.
- **The wrong guesses in README.md's Limits are real.** A short stay in the wrong city overpays by
  2,512, and a two-week BOS-LAX commute that's moved by a week by 5,210. A skipped way home that
  shares a hub overpays even in the right city: with 03-02 ORD-SEA rerouted through DEN, and 03-04
  SEA-DEN-ORD skipped by the passenger, 1,908 is right, and it gives 3,624.
- **Between runs, one booked flight can earn twice.** Trip A's JFK-LAX is rerouted through ORD, needs
  no top-up, and is settled. A later file's trip B lists that JFK-LAX as canceled, and gets 2,469.
  In one file the two are refused.
- **Some repeated reports of one flight earn twice:** a same-day round trip that both codeshare
  partners report (BOS-DCA-BOS gets 1,500 for 1,000), a codeshare that's dated a day later, and a
  flight under two numbers of one airline in two trips.
- **Two real flights on one route and day,** on two airlines and in two trips, refuse the whole file.
- **Two runs before either is appended both pay,** since the ledger isn't locked. So does `--settle`
  given twice, if the last ledger lacks the lines.
- **A charts file that lacks an airline takes back that airline's miles** in each trip that's
  settled. The report says "no chart", but a settlement says nothing.
- **A flight that moved out of a waiting trip holds up every member's lines.** That's the open
  question in NOTES.md. Both of README.md's ways round it work.
- **Many charts for one airline are slow.** 20,000 trips took 3 seconds with the sample charts, 7
  with 40 charts for their airline, and 45 with 500.
