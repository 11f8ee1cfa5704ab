# Notes

## Open questions
- **Which hose leaves a fire?** Lengths have no serial numbers, so the service takes those that
  reached the fire first. Another order would give other chains, and so other charges.
- **May days of use put more of a loss on a fire than the gear it held was worth?** The spec asks for
  both a division by days and no charge for gear that a fire couldn't have held. Where they
  disagree, the second wins. Cleaning and repair go by days alone.
- **What is a pump's remaining life?** It's taken to be the running hours until its next service.
  There's no calendar interval, and no age at which a pump retires.
- **Is a pump due if nobody has read its meter lately?** It may be, so proposals suppose that it has
  run day and night since the last reading.

## Rules that must always hold
1. The fires' charges add up to the recorded costs, to the cent, and no cost is charged twice.
2. A fire is never charged for losses found in gear that it couldn't have held.
3. Costs are divided by days of use, and no fire is ever paid for using gear.
4. A pump that's due for service is never proposed for a direct handover.
5. Gear never appears or vanishes: all that a fire got is still there, handed over or returned, and
   a pump is in one place at a time.
6. Only supply officers record movements, and only warehouse staff grade. An admin may do both.

## Other rules
