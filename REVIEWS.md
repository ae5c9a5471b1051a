# Reviews

## 2027-01-07, after the known issues were added (f7cf53e)
**I found no bug.**

### What I tried
- 20,000 random games on the built program, with all four jobs, hunches, deals, deliveries, repeated
  commands and both endings. A model of my own read what was printed. It checked the cash, the plan
  against the report, letters, postcards, the inbox, requests, promises, the release notes, `releases`,
  the releases in each life story, and the reviewer's counts of bugs, customers and promises.
- Each of those games again without its refused lines and free pages. The rest printed the same.
- Capitals, tabs, CR LF, a byte-order mark, ambiguous short words, huge and negative complaint numbers,
  a 300 MB line, seeds at and past both limits, closed input, and the game piped into itself.

### For the owner to decide
None of these breaks README.md or NOTES.md, but each could trip up a player. `n` is `next`.
1. **A known issue is often quoted differently from its fix,** though the ticket asks for the same
   quote. This is the open question in NOTES.md, and it's the usual case: 57% of the known issues in my
   games named another part than the fix would. With `--seed 1`, type `ship`, `n`, `n`, `ship`,
   `priya complaint 1`, `n`, `ship`. The notes of 0.2 have "My recipe cards go blank...", and those of
   0.3 have "My saved files go blank...". The same quote in both would give the faulty part away.
2. **`ship` can leave too little cash to reach a promise's due week, with no warning.** With `--seed 0`,
   type `all tests`, `n` 8 times, `ship`, and `n` 16 times. There's $9,200, and Thierry asks for calendar
   by week 27. After `deal`, `ship`, `n`, `ship`, `n`, the cash is gone in week 26. Ending the game then
   breaks the promise and loses Thierry. Should `ship` warn of that?
3. **A part that the map calls tidy can lose a search to "the mess".** With `--seed 5`, type `ship`, `n`
   5 times, `ship`, `n`, `n`, `map`, `all complaints`, `n`. The map has accounts as tidy, and the report
   says "The mess in accounts made the logs unreadable." About 3% of the lost searches were like this.

## 2027-01-07, a second look where that review didn't go (c618b10)
**I found one bug, which is only a slip of punctuation.** The three questions above are still open.

### The bug
**A sentence ends in two full stops.** With `--seed 4`, type `ship`, `next`, `all tests`, `next`, `quit`.
The report of week 2 and the title of bug 2 should both have "twelve hours were added to 12 p.m.", since
an abbreviation's stop also ends its sentence. Both have "12 p.m.." It showed in 1,430 of 2,000 whole games.

### What I tried
- 20,000 random games on the built program, against a new model that reads what's printed. It checked how
  long each job stands, a courier's job on return, the tester's choice, the map's tests and logging, each
  step of a search, and the inbox's exact suspects. It also checked that no known issue gives its part
  away, the births, trails, searches and fates in 390,000 life stories, the score, the stars, and that
  every line fits 80 columns. Only 28 of the games earned four or five stars.
- Each of those games on the build from before the ticket (756cef1). All but the release notes was the
  same, byte for byte. The bullets in the ticket's seven cases are as it gives them.
- A scan of 2,000 whole games for doubled words and punctuation, and for plurals after "1".
- A pseudo-terminal, with Ctrl-C, Ctrl-D, a resize signal, and a stop and resume. An 11-minute pause at the
  keyboard, a reader that stalls as long, non-blocking input, a folder as input, and a full disk as output.

### For the owner to decide
Neither breaks README.md or NOTES.md. `n` is `next`.
1. **A baker can ask for a part that no play can deliver in time,** and `deal` gives no warning. With
   `--seed 129`, type `ship`, `n` 6 times, and `deal`. Big Sal is promised orders by week 9, so it has to
   be posted in week 8. It relies on two tangled parts, and none of the 729 ways to share those two weeks
   between building it and cleaning them finishes it. The promise is broken, and he cancels. The map shows
   the tangles, but not what they cost. In 500 games of just `ship` and 15 `n`, 28 of the 1,102 requests
   for a part were like this. Is that a fair trap?
2. **A report can explain a complaint that the player hasn't seen yet.** With `--seed 4`, type `ship`, `n`,
   `all tests`, `n`. A fix "explains complaint 1", and "NEW complaint 1" comes further down the same report.
   It's true, since the writer runs the old disk, but it reads out of order.

## 2027-01-07, the owner's answers
Nothing above is still open. A known issue's quote and `ship`'s lack of a warning stay as they are, and
README.md says so. The bug and the other three questions were fixed.
