# Reviews

## 2027-01-09, at e89775d
**No bug was found in the program.** One piece of README.md's advice was wrong, and some rules that
look deliberate can hurt a user.

### What was tried
All of it went over HTTP, to `stet run` on Postgres 15 with its default settings.
- 120 random seasons of 130 steps, with late papers, withdrawals, amendments, pumps and named fires,
  against a new model that follows each piece. Refusals, chains, gear, charges and adjustments agreed.
- Upgrading 80 small seasons that the build from before amendments (f955e75) took out of order. No
  bill changed until the first change. Then the chains and charges matched the model, and the
  adjustments explained each difference.
- README.md's examples; odd amounts, ids, dates, text, fields and paging; every change as each role
  and as a stranger; repeats with an `Idempotency-Key`.
- Races among handovers, grades, late papers and withdrawals. `kill -9` during an amendment left the
  books as they were, and its retry was recorded once.
- Amending the first day took 3 to 9 s with 2,000 movements, and 30 s with 10,000.

### Wrong advice in README.md
It said "if a late paper gets 503, send it as an amendment". On a season of 10,000 movements and
2,506 graded piles, 11 late issues got 503, "it may have been done, so check before you try again",
and one of them had been saved. Sending that one as an amendment issued its hose a second time. The
program's answer was true, so README.md now says how to send it again safely.

### For the owner to decide
Each of these was seen, and follows NOTES.md or README.md. The worst are first. Pumps have a
100-hour interval, and dates are in 2026 unless they say otherwise.

1. **A mistyped date keeps a due pump proposed, even after it's amended.** A pump is handed over at
   10 hours on December 9, but that's typed as today, January 9, 2027. An amendment puts the date
   right, and the reading keeps the wrong one. The true reading of 105 on January 5 then gets 409,
   `meter_backward`, and so does a return with it. The pump is 5 hours overdue, and is proposed with
   64 sure hours until the warehouse corrects its meter. Should a replaced or withdrawn movement's
   reading stay?
2. **A correction dated before a new meter gives a due pump life.** A pump gets a new meter at 90
   hours on July 6. A late service, at 85 on June 30, gets 409 and is told to "send this service as
   a correction's serviced_at". Sent with the service's own numbers (`meter_hours` 85, `on` June 30,
   `serviced_at` 85), that gets 200. Once the new meter reads 105 today, the pump is 10 hours
   overdue, but shows 80 left and is proposed. The right `serviced_at` was -5. Should a correction
   that's dated before the latest one be refused, or the message say which meter to use?
3. **Amending a return undoes a new meter that was fitted that day.** Hose and a pump at 90 hours
   come back on July 11, and the pump is serviced and corrected to 0 that day. An amendment that only
   changes the hose's count gets 201, and puts the meter back to 90 without a word. The next issue,
   at 0, gets `meter_backward`. If that issue came first, it's the amendment that gets
   `meter_backward`. Should a replaced movement's unchanged reading be taken again?
4. **A true tag is refused when the earliest hose didn't leave first.** Alder and Birch are each
   issued 20 lengths on July 1, and Alder hands its 20 to Birch on July 5. Birch returns 20, and tags
   show that ten were ruined at Alder. Naming Alder gets 409, `not_at_fire`, though no paper is
   missing and Alder could have held them. With no name, Birch pays all 1500.00. In the same way, a
   loss of 10 in a pile of 10 that's named at Alder blocks a late issue of one length to Birch, if
   it's dated before the handover. This belongs with the first open question in NOTES.md.
5. **A fire that held one length can be named for repairing forty.** It paid all 4000.00, with no
   warning. This is the second open question in NOTES.md.
6. **A large season can't be amended while others work.** On the 10,000 movements, an amendment of
   the first day got 503 after two minutes, while three callers each issued other hose about once a
   second. They waited up to 15 s. Alone it took 30 s.
7. **A late handover can't come before a return of the same day.** It gets the higher id, so an
   amendment that records it and books the return to the second fire gets `not_held`. The return has
   to be withdrawn and entered anew, and so does any grade of it.
8. **A mistyped year is billed without warning.** An issue typed as 2016 for 2026 charged its fire
   997.82 of 1000.00, in place of 200.00. An amendment can put it right, once someone notices.
