# Notes
README.md explains the terms, and gives the rules that aren't here.

## Rules that must always hold
1. The fires' charges add up to the recorded costs, to the cent, at every step of putting a grade
   right too, and no cost is charged twice.
2. A fire is never charged for losses found in gear that it couldn't have held, and doesn't stay
   charged for one once the books are amended to show that.
3. A cost is divided by days of use, unless its finding names a fire, which then pays all of it. No
   fire is ever paid for using gear.
4. A pump that's due for service is never proposed for a direct handover. True readings, services
   and corrections never make a pump sure of life that it doesn't have, however late they're entered
   and whichever movements are withdrawn.
5. Gear never appears or vanishes: all that a fire got is still there, handed over or returned, and
   a pump is in one place at a time. One that has been reissued is never charged as lost earlier.
6. Only supply officers record movements, and only warehouse staff grade. An admin may do both.
7. A token that has been replaced makes no more changes, even by a request that it had begun.
8. The same movements and grades give the same charges, whichever day's papers are typed first, and
   however many officers type at once.
9. No charge changes without an adjustment that shows it, and no adjustment is altered or removed.

## Other rules
Costs:
- Odd cents go to the shares that lost the most in rounding, and in a tie to the earliest fire in
  the first chain. For a loss over several chains, a tie may go to any of the tied fires.

Movements:
- If a change has several faults, a graded pile that would go or change its quantity is reported
  first. Then comes missing gear, then a named fire that would have held too little, and last a
  meter that would run backward.
- An amendment's readings are taken in the movements' order, however they're listed, and a
  replacement's count as entered then, even if they haven't changed.
- A withdrawn movement or grade is deleted, and a replaced movement's `recorded_by` becomes whoever
  replaced it. Each leaves a line in the log.
- The warehouse's stock of hose isn't counted, so any quantity can be issued.
- A new issue of a pump needs its previous pile to be graded. A replaced issue is new only for a
  pump that it didn't list before. So while a later issue stands, withdrawing or entering the
  earlier grade doesn't change where the pump is or whether it can be issued. Once that issue is
  withdrawn, a pump whose pile has no grade is waiting for one again.
- In a movement from before amendments, two lines in a row of the same hose may count as one when
  it's played again.

Pumps:
- An issue or a handover of a due pump is still recorded, since it says what a crew did.
- A repair doesn't count as a service.
- If a new pump's reading has no date, it gets the earliest that's still today anywhere. That may be
  the caller's yesterday, so send `on` if a lower reading from today is still to be entered.
- A meter can't run backward. A lower reading from the same day or earlier is kept, though no route
  lists it. It changes nothing, whatever its `at`, until the higher ones are withdrawn. A higher one
  from the same day is taken even if its `at` is the earlier, and the later `at` stays.

Proposals:
- A fire that's winding down offers all of its gear, and its own needs are ignored.
- All that a fire holds counts toward its need, even a pump that's due.
- Scarce hose goes to the fire that was added first. The pumps with the most life go first, each to
  the longest job that it can finish. Distance isn't considered, and a proposal reserves nothing.

Labels:
- A serial, a fire's code and an item's name are saved as they were sent, and can't be just blanks.
  Blanks are spaces, tabs and line ends.
