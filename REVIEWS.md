# Reviews

## 2027-01-07, after the known issues were added (f7cf53e)
**I found no bug.**

### What I tried
- 20,000 random games on the built program, with all four jobs, hunches, deals, deliveries, repeated
  commands and both endings. A model of my own read what was printed. It checked the cash, the plan
  against the report, letters, postcards, the inbox, requests, promises, the release notes, `releases`,
  the releases in each life story, and the reviewer's counts of bugs, customers and promises.
- Each of those games again without its refused lines and free pages. The rest printed the same.
- Capitals, tabs, CR LF, a byte-order mark, ambiguous short words, huge and negative complaint numbers,
  a 300 MB line, seeds at and past both limits, closed input, and the game piped into itself.

### For the owner to decide
None of these breaks README.md or NOTES.md, but each could trip up a player. `n` is `next`.
1. **A known issue is often quoted differently from its fix,** though the ticket asks for the same
   quote. This is the open question in NOTES.md, and it's the usual case: 57% of the known issues in my
   games named another part than the fix would. With `--seed 1`, type `ship`, `n`, `n`, `ship`,
   `priya complaint 1`, `n`, `ship`. The notes of 0.2 have "My recipe cards go blank...", and those of
   0.3 have "My saved files go blank...". The same quote in both would give the faulty part away.
2. **`ship` can leave too little cash to reach a promise's due week, with no warning.** With `--seed 0`,
   type `all tests`, `n` 8 times, `ship`, and `n` 16 times. There's $9,200, and Thierry asks for calendar
   by week 27. After `deal`, `ship`, `n`, `ship`, `n`, the cash is gone in week 26. Ending the game then
   breaks the promise and loses Thierry. Should `ship` warn of that?
3. **A part that the map calls tidy can lose a search to "the mess".** With `--seed 5`, type `ship`, `n`
   5 times, `ship`, `n`, `n`, `map`, `all complaints`, `n`. The map has accounts as tidy, and the report
   says "The mess in accounts made the logs unreadable." About 3% of the lost searches were like this.
