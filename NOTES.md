# Notes

## Open questions
- **Does registering a pump with a negative `serviced_at` count as a correction?** It does here,
  since it says that the meter has been replaced, and a late service with the old meter's number
  would break rule 4. Any other registration doesn't. So if a pump was given a used meter before it
  was registered, send a correction too.

## Rules that must always hold
1. The fires' charges add up to the recorded costs, to the cent, at every step of putting a grade
   right too, and no cost is charged twice.
2. A fire is never charged for losses found in gear that it couldn't have held.
3. Costs are divided by days of use, and no fire is ever paid for using gear.
4. A pump that's due for service is never proposed for a direct handover, and no late service or
   timed reading gives a pump life that it doesn't have.
5. Gear never appears or vanishes: all that a fire got is still there, handed over or returned, and
   a pump is in one place at a time. One that has been reissued is never charged as lost earlier.
6. Only supply officers record movements, and only warehouse staff grade. An admin may do both.
7. A token that has been replaced makes no more changes, even by a request that it had begun.

## Other rules
- A stay's days run from the day that gear arrives to the day that it leaves, and are at least one.
- A loss is limited by what a fire held, even where its days of use would give it more. Cleaning and
  repair go by days alone.
- Odd cents go to the shares that lost the most in rounding, and in a tie to the earliest fire in
  the first chain. For a loss over several chains, a tie may go to any of the tied fires.
- A date has to be in 2000 or later, and to have begun somewhere on Earth.
- The hose that reached a fire first leaves first.
- A movement may be recorded late, but takes only gear that had arrived by its day and that no other
  movement has taken. It doesn't rearrange earlier entries, so withdraw any that are in its way.
- Gear that's lost in the field is listed in a return of its own, and graded as a loss.
- The warehouse's stock of hose isn't counted, so any quantity can be issued.
- A pump can't be issued while it's at a fire, waiting for its grade or lost.
- A pump's grade can be withdrawn and entered anew after the pump has gone out again, and neither
  changes where it is or whether it can be issued. While that later issue stands, the new grade
  can't have a loss, and the return can't be withdrawn. If the issue is withdrawn first, a pump
  whose pile has no grade is waiting for one again.
- An issue or a handover of a due pump is still recorded, since it says what a crew did.
- A pump's life is its running hours until its next service. A repair doesn't count as a service.
- An unread pump is taken to have run nonstop. Those hours are rounded up, and count from its latest
  `at`, or from when its latest reading's day began at the date line if that's later. A correction
  forgets any earlier `at`.
- If a new pump's reading has no date, it gets the earliest that's still today anywhere. That may be
  the caller's yesterday, so send `on` if a lower reading from today is still to be entered.
- No history of a pump's readings is kept, only the latest.
- A meter can't run backward. A lower reading from the same day or earlier changes nothing,
  whatever its `at`. A higher one from the same day is taken even if its `at` is the earlier, and
  the later `at` stays.
- A model's serials, fires' codes and items' names are compared ignoring the case of A to Z, and any
  spaces, tabs or line ends at either end. They're saved as they were sent, and can't be just those
  blanks, though a fire's or an account's name can. Twins and blanks that were saved before this
  rule stay, and work as any others do.
- Only an admin can list the accounts, and the list shows nothing of their tokens.
- A fire that's winding down offers all of its gear, and its own needs are ignored.
- All that a fire holds counts toward its need, even a pump that's due.
- Scarce hose goes to the fire that was added first. The pumps with the most life go first, each to
  the longest job that it can finish. Distance isn't considered, and a proposal reserves nothing.
- A withdrawn movement or grade is deleted, with a line in the log. Its meter readings stay.
