# Notes

## Open questions
SPEC.md is a brief, so these were decided without the owner.

- **Does a tower have a backup route?** Here it has one uplink: its own, or one relay. A ring of
  microwave links has to be entered as the routes in normal use, which overstates what it loses.
- **Do some towers matter more?** Here a lost minute is worth the same at every tower.
- **How good are the meters and chargers?** A load or a test result is taken to be within 5% of the
  truth, and a bank to store between half and all of what its charger offers. If a charger does
  worse than the log says, a sound bank will look weak.
- **How long does a proved minimum last?** Batteries age, so it counts for 180 days. A maximum
  doesn't lapse.
- **What do the logs look like?** No vendor's format was given, so the program reads its own CSV.

## Rules that must always hold
1. A cut that my batteries survived proves only a minimum. It never lowers their maximum.
2. A shutdown after a partial recharge is never read as full capacity.
3. While the log is right, a bank's real capacity is between the limits that I'm shown.
4. Each bank is at one site at a time, in the log and in the plan.
5. A tower's lost minutes count once, even when several of its relays fail together.
6. The plan uses no more new banks than I have, and puts them where they save the most. It counts a
   used bank for no more than it has proved.
7. Reading a log twice or out of order changes nothing, and a run that fails loses nothing that was
   remembered.
