# Notes

## Open questions
- **Does registering a pump with a negative `serviced_at` count as a correction?** It does here,
  since it says that the meter has been replaced, and a late service with the old meter's number
  would break rule 4. Any other registration doesn't. So if a pump was given a used meter before it
  was registered, send a correction too.
- **Which hose leaves a fire?** Lengths have no serial numbers, so the service takes those that
  reached the fire first. Another order would give other chains, and so other charges.
- **Should a late entry rearrange the ones before it?** It doesn't, so a true handover is refused if
  a later movement was recorded first and took that hose. Until that movement is withdrawn and
  entered again, its costs go to the wrong fires. Replaying the entries by date would mend that, but
  would change charges that fires have already seen.
- **May days of use put more of a loss on a fire than the gear it held was worth?** The spec asks
  for both a division by days and no charge for gear that a fire couldn't have held. Where they
  disagree, the second wins. Cleaning and repair go by days alone.
- **What is a pump's remaining life?** It's taken to be the running hours until its next service.
  There's no calendar interval, and no age at which a pump retires.
- **Is a pump due if nobody has read its meter lately?** It may be, so proposals suppose that it has
  run day and night since the last reading. A reading has a date but no time or zone, so that's
  counted from when its day began at the date line. Even a new reading thus costs a pump up to two
  days of life, which would be less if readings had a time.
- **May a pump's grade be changed after it has gone out again?** It can't be withdrawn then, so a
  mistyped repair cost stays unless the pump's later movements are withdrawn too.
- **Are `P-1` and `p-1 ` one pump?** Serials, fires' codes and items' names are compared exactly,
  and may be just spaces. So a pump can be registered twice, with two meters.
- **Should accounts be listed?** No route lists them, so to shut someone out an admin needs the id
  that their account was given, and can't see which accounts another admin has added.

## Rules that must always hold
1. The fires' charges add up to the recorded costs, to the cent, and no cost is charged twice.
2. A fire is never charged for losses found in gear that it couldn't have held.
3. Costs are divided by days of use, and no fire is ever paid for using gear.
4. A pump that's due for service is never proposed for a direct handover, and no late service gives
   a pump life that it doesn't have.
5. Gear never appears or vanishes: all that a fire got is still there, handed over or returned, and
   a pump is in one place at a time.
6. Only supply officers record movements, and only warehouse staff grade. An admin may do both.
7. A token that has been replaced makes no more changes, even by a request that it had begun.

## Other rules
- A stay's days run from the day that gear arrives to the day that it leaves, and are at least one.
- Odd cents go to the shares that lost the most in rounding, and in a tie to the earliest fire in
  the first chain. For a loss over several chains, a tie may go to any of the tied fires.
- A date has to be in 2000 or later, and to have begun somewhere on Earth.
- A movement may be recorded late, but takes only gear that had arrived by its day and that no other
  movement has taken. It doesn't rearrange earlier entries, so withdraw any that are in its way.
- Gear that's lost in the field is listed in a return of its own, and graded as a loss.
- The warehouse's stock of hose isn't counted, so any quantity can be issued.
- A pump can't be issued while it's at a fire, waiting for its grade or lost.
- An issue or a handover of a due pump is still recorded, since it says what a crew did.
- A repair doesn't count as a service.
- If a new pump's reading has no date, it gets the earliest that's still today anywhere. That may be
  the caller's yesterday, so send `on` if a lower reading from today is still to be entered.
- No history of a pump's readings is kept, only the latest.
- A meter can't run backward. A lower reading from the same day or earlier changes nothing.
- A fire that's winding down offers all of its gear, and its own needs are ignored.
- All that a fire holds counts toward its need, even a pump that's due.
- Scarce hose goes to the fire that was added first. The pumps with the most life go first, each to
  the longest job that it can finish. Distance isn't considered, and a proposal reserves nothing.
- A withdrawn movement or grade is deleted, with a line in the log. Its meter readings stay.
