Nothing went wrong (member M1001, gold)
           Date        Flight  Route    Cabin     Distance   Base  +Cabin  +Status  Miles
  as booked:
    flown  2026-02-03  ZA 100  BOS-JFK  economy        187    500       0      250    750
  as booked:
    flown  2026-02-03  ZA 12   JFK-LHR  business     3,442  3,442   1,721    1,721  6,884
  Old award 7,634, new award 7,634

A storm in Miami (member M1002, silver)
            Date        Flight  Route    Cabin    Distance   Base  +Cabin  +Status  Miles
  rerouted, by the airline:
    booked  2026-03-02  ZA 210  JFK-MIA  economy     1,092  1,092       0      273  1,365
    booked  2026-03-02  ZA 415  MIA-LAX  economy     2,338  2,338       0      585  2,923
    flown   2026-03-02  ZA 21   JFK-LAX  economy     2,469  2,469       0      617  3,086
    top-up                                                                          1,202
  as booked:
    flown   2026-03-09  ZA 22   LAX-JFK  economy     2,469  2,469       0      617  3,086
  Old award 6,172, new award 7,374

Out on a partner, home the long way (member M1001, gold)
            Date        Flight  Route    Cabin    Distance   Base  +Cabin  +Status  Miles
  moved to another airline and rerouted, by the airline:
    booked  2026-04-11  ZA 12   JFK-LHR  economy     3,442  3,442       0    1,721  5,163
    flown   2026-04-11  ZB 80   EWR-LGW  economy     3,474  1,737       0      434  2,171
    top-up                                                                          2,992
  rerouted, by the airline:
    booked  2026-04-18  ZA 13   LHR-JFK  economy     3,442  3,442       0    1,721  5,163
    flown   2026-04-18  ZA 340  LHR-MAD  economy       773    773       0      387  1,160
    flown   2026-04-18  ZA 77   MAD-JFK  economy     3,580  3,580       0    1,790  5,370
  Old award 8,701, new award 11,693

Downgraded, then upgraded (member M1003, platinum)
            Date        Flight  Route    Cabin     Distance   Base  +Cabin  +Status   Miles
  cabin changed, by the airline:
    booked  2026-05-06  ZA 7    SFO-HND  business     5,149  5,149   2,575    5,149  12,873
    flown   2026-05-06  ZA 7    SFO-HND  economy      5,149  5,149       0    5,149  10,298
    top-up                                                                            2,575
  cabin changed, by the airline:
    booked  2026-05-20  ZA 8    HND-SFO  premium      5,149  5,149     515    5,149  10,813
    flown   2026-05-20  ZA 8    HND-SFO  business     5,149  5,149   2,575    5,149  12,873
  Old award 23,171, new award 25,746

Stranded overnight as the chart changed (member M1004, basic)
            Date        Flight  Route    Cabin    Distance   Base  +Cabin  +Status  Miles
  rescheduled, by the airline:
    booked  2026-06-30  ZA 560  ORD-SEA  economy     1,716  1,716       0        0  1,716
    flown   2026-07-01  ZA 560  ORD-SEA  economy     1,716  1,287       0        0  1,287
    top-up                                                                            429
  Old award 1,287, new award 1,716

A bus, and an airline that isn't a partner (member M1002, silver)
            Date        Flight  Route    Cabin    Distance      Base  +Cabin  +Status  Miles
  canceled, by the airline:
    booked  2026-08-14  ZA 101  BOS-JFK  economy       187       250       0       63    313
    top-up                                                                               313
  moved to another airline, by the airline:
    booked  2026-08-14  ZA 30   JFK-CDG  premium     3,625     3,625       0      906  4,531
    flown   2026-08-14  ZX 9    JFK-CDG  premium     3,625  no chart                       0
    top-up                                                                             4,531
  Old award 0, new award 4,844

Chose the nonstop, and skipped the flight home (member M1004, basic)
            Date        Flight  Route    Cabin    Distance   Base  +Cabin  +Status  Miles
  rerouted, by the passenger:
    booked  2026-11-02  ZA 610  SEA-DEN  economy     1,022    767       0        0    767
    booked  2026-11-02  ZA 644  DEN-ATL  economy     1,197    898       0        0    898
    flown   2026-11-02  ZA 690  SEA-ATL  economy     2,178  1,634       0        0  1,634
  canceled, by the passenger:
    booked  2026-11-06  ZA 691  ATL-SEA  economy     2,178  1,634       0        0  1,634
  Old award 1,634, new award 1,634

Change                    Old award  New award    Gain
as booked                    10,720     10,720       0
rerouted                     11,250     12,452   1,202
moved to another airline      2,171      9,694   7,523
cabin changed                23,171     25,746   2,575
rescheduled                   1,287      1,716     429
canceled                          0        313     313
Total                        48,599     60,641  12,042
