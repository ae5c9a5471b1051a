# Notes

## Open questions about the spec
The spec is a short brief, so these were decided without the owner.
- **Is six months a deadline, or a sum of money?** It's taken as money: 26 weeks of payroll. Paying
  customers stretch it, and posting releases shortens it.
- **How is a bug caught, if it vanishes whenever someone investigates?** Never by investigating.
  Tests can catch it in its own part, when that part has no logging.
- **Should a game be saved?** The spec doesn't ask for it, so it isn't.

## Rules that must always hold
1. Every complaint is about a real fault in the version that its writer runs.
2. A symptom shows only in the faulty part, or in something that depends on it.
3. A fix helps nobody until they receive a release that contains it.
4. Logging hides only timing faults, and never cures one.
5. The final review tells the story of every bug, and no bug is given away before it's found.
6. The cash pays for six months of work, nobody works unpaid, and every game ends.
7. A line that the game refuses changes nothing.
