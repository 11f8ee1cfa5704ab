# Notes

## Open questions
None.

## Rules that must always hold
1. The fires' charges add up to the recorded costs, to the cent, at every step of putting a grade
   right too, and no cost is charged twice.
2. A fire is never charged for losses found in gear that it couldn't have held, and doesn't stay
   charged for one once the books are amended to show that.
3. A cost is divided by days of use, unless its finding names a fire, which then pays all of it. No
   fire is ever paid for using gear.
4. A pump that's due for service is never proposed for a direct handover. True readings, services
   and corrections never make a pump sure of life that it doesn't have, however late they're entered
   and whichever movements are withdrawn.
5. Gear never appears or vanishes: all that a fire got is still there, handed over or returned, and
   a pump is in one place at a time. One that has been reissued is never charged as lost earlier.
6. Only supply officers record movements, and only warehouse staff grade. An admin may do both.
7. A token that has been replaced makes no more changes, even by a request that it had begun.
8. The same movements and grades give the same charges, whichever day's papers are typed first, and
   however many officers type at once.
9. No charge changes without an adjustment that shows it, and no adjustment is altered or removed.

## Other rules
- A stay's days run from the day that gear arrives to the day that it leaves, and are at least one.
- A loss is limited by what a fire held, even where its days of use would give it more. Cleaning and
  repair that name no fire go by days alone.
- Each finding may name its own fire, in `at_fire_id`. That cost has one charge, and the name stays
  until the grade is withdrawn. An id that's no fire's gets 404, and a null names no fire.
- A grade is refused if a fire that it names held fewer of the pile's pieces than were lost. So is a
  change of movements that would leave it with too few, until the grade is withdrawn. For cleaning or
  a repair, one piece is enough, whatever the finding's quantity.
- Odd cents go to the shares that lost the most in rounding, and in a tie to the earliest fire in
  the first chain. For a loss over several chains, a tie may go to any of the tied fires.
- A date has to be in 2000 or later, and to have begun somewhere on Earth.
- Movements count by date, and within a day by id. The hose that reached a fire first leaves first.
  After any is recorded, replaced or withdrawn, all gear and chains are as that order gives them.
- A graded pile keeps its id, its grade and its costs, which are divided again over its new chains.
  It can't be removed, or have its quantity altered.
- Entries from before late papers took their place are all put in order by the first movement that's
  recorded, replaced or withdrawn after the upgrade, even if it's of other gear. Its account is on
  those adjustments.
- A change is refused whole if any movement would then lack its gear. A graded pile that would go
  or change its quantity is reported before that. After it comes a named fire that would have held
  too little, and then a meter that would run backward.
- An amendment is judged by its end result. Its meter readings are taken in the movements' order,
  however they're listed, and a replacement's count as entered then, even if they haven't changed.
  A replaced movement's `recorded_by` is whoever replaced it.
- Gear that's lost in the field is entered with the day of the loss, in a return of its own, and
  graded as a loss.
- The warehouse's stock of hose isn't counted, so any quantity can be issued.
- No issue of a pump may come while it's at a fire, or after a return in which it was graded lost. A
  new issue also needs the pump's previous pile to be graded. A replaced issue is new only for a
  pump that it didn't list before.
- A pump's grade can be withdrawn and entered anew after the pump has gone out again, and neither
  changes where it is or whether it can be issued. While that later issue stands, the new grade
  can't have a loss, and the return can't be withdrawn. If the issue is withdrawn first, a pump
  whose pile has no grade is waiting for one again.
- An issue or a handover of a due pump is still recorded, since it says what a crew did.
- A pump's life is its running hours until its next service. A repair doesn't count as a service.
- An unread pump is taken to have run nonstop. Those hours are rounded up, and count from its latest
  `at`, or from when its latest reading's day began at the date line if that's later. A correction
  forgets any earlier `at`.
- If a new pump's reading has no date, it gets the earliest that's still today anywhere. That may be
  the caller's yesterday, so send `on` if a lower reading from today is still to be entered.
- Registering a pump with a negative `serviced_at` counts as a correction. No other registration
  does, so if a pump was given a used meter before it was registered, send a correction too.
- A reading that's sent by itself on a correction's day is taken as the new meter's.
- A pump's readings since its latest correction are kept, but no route lists them.
- A meter can't run backward. A lower reading from the same day or earlier changes nothing,
  whatever its `at`, until the higher ones are withdrawn. A higher one from the same day is taken
  even if its `at` is the earlier, and the later `at` stays.
- A model's serials, fires' codes and items' names are compared ignoring the case of A to Z, and any
  spaces, tabs or line ends at either end. They're saved as they were sent, and can't be just those
  blanks, though a fire's or an account's name can. Twins and blanks that were saved before this
  rule stay, and work as any others do.
- Only an admin can list the accounts, and the list shows nothing of their tokens.
- A fire that's winding down offers all of its gear, and its own needs are ignored.
- All that a fire holds counts toward its need, even a pump that's due.
- Scarce hose goes to the fire that was added first. The pumps with the most life go first, each to
  the longest job that it can finish. Distance isn't considered, and a proposal reserves nothing.
- In a movement from before amendments, two lines in a row of the same hose may count as one when
  it's played again.
- A withdrawn movement or grade is deleted, and a replaced movement is overwritten, with a line in
  the log.
