# Reviews
Each review says what was so at its commit. The owner has since decided cases 1 to 5, 9, 10, 12 and
14, and NOTES.md and README.md have today's rules.

## 2027-01-09, at e89775d
**No bug was found in the program.** One piece of README.md's advice was wrong, and some rules that
look deliberate can hurt a user.

### What was tried
All of it went over HTTP, to `stet run` on Postgres 15 with its default settings.
- 120 random seasons of 130 steps, with late papers, withdrawals, amendments, pumps and named fires,
  against a new model that follows each piece. Refusals, chains, gear, charges and adjustments agreed.
- Upgrading 80 small seasons that the build from before amendments (f955e75) took out of order. No
  bill changed until the first change. Then the chains and charges matched the model, and the
  adjustments explained each difference.
- README.md's examples; odd amounts, ids, dates, text, fields and paging; every change as each role
  and as a stranger; repeats with an `Idempotency-Key`.
- Races among handovers, grades, late papers and withdrawals. `kill -9` during an amendment left the
  books as they were, and its retry was recorded once.
- Amending the first day took 3 to 9 s with 2,000 movements, and 30 s with 10,000.

### Wrong advice in README.md
It said "if a late paper gets 503, send it as an amendment". On a season of 10,000 movements and
2,506 graded piles, 11 late issues got 503, "it may have been done, so check before you try again",
and one of them had been saved. Sending that one as an amendment issued its hose a second time. The
program's answer was true, so README.md now says how to send it again safely.

### For the owner to decide
Each of these was seen, and follows NOTES.md or README.md. The worst are first. Pumps have a
100-hour interval, and dates are in 2026 unless they say otherwise.

1. **A mistyped date keeps a due pump proposed, even after it's amended.** A pump is handed over at
   10 hours on December 9, but that's typed as today, January 9, 2027. An amendment puts the date
   right, and the reading keeps the wrong one. The true reading of 105 on January 5 then gets 409,
   `meter_backward`, and so does a return with it. The pump is 5 hours overdue, and is proposed with
   64 sure hours until the warehouse corrects its meter. Should a replaced or withdrawn movement's
   reading stay?
2. **A correction dated before a new meter gives a due pump life.** A pump gets a new meter at 90
   hours on July 6. A late service, at 85 on June 30, gets 409 and is told to "send this service as
   a correction's serviced_at". Sent with the service's own numbers (`meter_hours` 85, `on` June 30,
   `serviced_at` 85), that gets 200. Once the new meter reads 105 today, the pump is 10 hours
   overdue, but shows 80 left and is proposed. The right `serviced_at` was -5. Should a correction
   that's dated before the latest one be refused, or the message say which meter to use?
3. **Amending a return undoes a new meter that was fitted that day.** Hose and a pump at 90 hours
   come back on July 11, and the pump is serviced and corrected to 0 that day. An amendment that only
   changes the hose's count gets 201, and puts the meter back to 90 without a word. The next issue,
   at 0, gets `meter_backward`. If that issue came first, it's the amendment that gets
   `meter_backward`. Should a replaced movement's unchanged reading be taken again?
4. **A true tag is refused when the earliest hose didn't leave first.** Alder and Birch are each
   issued 20 lengths on July 1, and Alder hands its 20 to Birch on July 5. Birch returns 20, and tags
   show that ten were ruined at Alder. Naming Alder gets 409, `not_at_fire`, though no paper is
   missing and Alder could have held them. With no name, Birch pays all 1500.00. In the same way, a
   loss of 10 in a pile of 10 that's named at Alder blocks a late issue of one length to Birch, if
   it's dated before the handover. This belongs with the first open question in NOTES.md.
5. **A fire that held one length can be named for repairing forty.** It paid all 4000.00, with no
   warning. This is the second open question in NOTES.md.
6. **A large season can't be amended while others work.** On the 10,000 movements, an amendment of
   the first day got 503 after two minutes, while three callers each issued other hose about once a
   second. They waited up to 15 s. Alone it took 30 s.
7. **A late handover can't come before a return of the same day.** It gets the higher id, so an
   amendment that records it and books the return to the second fire gets `not_held`. The return has
   to be withdrawn and entered anew, and so does any grade of it.
8. **A mistyped year is billed without warning.** An issue typed as 2016 for 2026 charged its fire
   997.82 of 1000.00, in place of 200.00. An amendment can put it right, once someone notices.

## 2027-01-09, at 22f920b
**No bug was found.** This looked where the review above didn't, and adds six cases for the owner.

### What was tried
All of it went over HTTP, to the built server on Postgres 15 with its default settings.
- Proposals: 360 sets of needs, among 1,500 pumps whose true readings, services and handovers were
  typed late, in six time zones, with new meters among them. No pump was sure of life that it didn't
  have, as many were placed as a maximum matching allows, and hose went in the stated order.
- Two copies of the server on one database, with six writers and a reader, while about 1,000 of
  their database connections were cut at random. Retried by `Idempotency-Key`, each movement was
  saved once. No read showed half of a change, and chains, charges and adjustments matched a new
  model that follows each piece. An amendment whose caller hung up and retried was saved once too.
- Upgrading 40 seasons straight from the first release (c37c487), with twin and blank codes, tokens
  and a saved key. Nothing changed until the first movement, and then the books matched the model.
- Unknown, misplaced and repeated fields in amendments and grades; odd text, dates and times; one
  key from two accounts, on two routes and across a new token; paging movements, piles, charges and
  adjustments at three sizes, and past a movement that was withdrawn meanwhile.
- Other large shapes: one issue drawn on 3,000 times, 1,000 issues passed through 21 fires, 500 pumps
  on six trips each, and a pile of 1.5 billion lengths. The slowest change took 7 s. Forty officers
  who entered papers in date order waited 3.3 s at most, and none was refused.

### For the owner to decide
Each of these was seen, and breaks no rule as NOTES.md and README.md state it. They go on from the
eight above, and the worst are first. Dates are in 2026.

9. **A mistyped service interval can't be put right, so a due pump is proposed.** A 100-hour pump is
   registered with 1000. No route changes or removes it, a correction gets 400 for
   `service_interval`, and registering it again gets 409, `serial_taken`. A correction with
   `serviced_at` 900 too low gives the true life, but only until the next service. Serviced at 95
   and read today at 215, the pump is 20 hours overdue, and is proposed with 879 sure hours. Should a
   correction be able to set the interval?
10. **Hose that's lost in the field can be billed to a fire that never had it.** Alder is issued 10
    lengths on June 1, and Birch 10 on July 1. Birch's burn on July 5, and Alder hands its own to
    Birch on July 10. On July 20 Birch enters a return for those, and then a return of its own for
    the burned ones, as NOTES.md says to. Alder pays 1193.88 of the 1500.00, with no warning. It pays
    nothing if that return is typed first, or dated July 5, or if the grade names Birch. Should the
    notes say to date such a return on the day of the loss?
11. **A wrong id in an amendment overwrites another movement for good.** Issue 1 is 40 lengths to
    Alder, and issue 2 is 25 to Birch. An amendment that makes Alder's 45, but says `"id": 2`, gets
    201. Alder then holds 85 and Birch nothing. Neither the answer, the log nor an adjustment shows
    what issue 2 said, so only its paper can bring it back. Should the old lines be kept?
12. **A true paper from the day of a new meter undoes that meter.** This is case 3 with no amendment.
    A pump is handed over at 90 hours on July 11, and gets a new meter later that day. The correction
    (0, with `serviced_at` -90) is typed before the handover, which gets 201 and puts the meter at
    90. The pump shows 80 hours overdue when it has 10 left, and its return at 8 on July 13 gets 409,
    `meter_backward`.
13. **A fire whose only pump is overdue is offered no other.** It needs one pump, and holds one
    that's 30 hours overdue. A good one at a fire that's winding down is listed as unplaced, and
    `/proposals` says nothing of the overdue one. Should a due pump count toward a need?
14. **Officers who catch up together get 503.** On 2,000 movements and 500 graded piles, six officers
    each typed five late issues at once. With papers up to a week late, all were taken. Up to a month
    late, one of the 30 got 503 after 30 s, and up to four months late, four did. None of those five
    was saved, and the books stayed right.
