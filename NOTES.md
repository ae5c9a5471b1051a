# Notes

## Rules that must always hold
1. Every complaint is about a real fault in the version that its writer runs.
2. A symptom shows only in the faulty part, or in something that depends on it.
3. A fix helps nobody until they receive a release that contains it. A disk that a customer hasn't
   installed makes no difference to them, and each subscriber has just one turn with the product a week.
4. Logging hides only timing faults, and never cures one. Logging in any part on a symptom's trail hides
   it, from customers too once they run that logging. So a timing fault vanishes whenever someone looks
   along the trail of any letter about it, and no investigation catches one. Tests can catch it in its
   own part, when that part has no logging.
5. A fault is planted at most once in a game. The final review tells the story of every bug, and no bug
   is given away before it's found.
6. The cash pays for six months of work, nobody works unpaid, and the cash falls every week, so every
   game ends.
7. A line that the game refuses changes nothing.
8. Whoever the plan shows building a part does build it that week.
9. A player who can pay for next week before `ship` still can after it. So `ship` is refused with $3,000
   to $3,399, but not once the wages are out of reach anyway.
10. A promise is kept only if its baker runs what they asked for by the due Friday.
11. Each promise ends just once, and pays at most once.
12. Every known issue is a fault that's really on that disk, and never gives away that fault's part.
13. `releases` shows each release's notes just as `ship` printed them, whatever has happened since.
14. Any part that a baker asks for can be finished by the Friday before it's due, though that may take
    all three programmers, and cleanup as well as building.
15. No search is lost to the mess in a part that's tidy when it's searched.

## Other rules that a player would notice

### Jobs
- Within a week Mina works first, then Otto, then Priya, and then the customers use what they have.
  So a cleanup helps that week's tests, building or search only if the cleaner goes first.
- A programmer stays with a part until it's built, and with a complaint until it's fixed or vanishes. A
  named test, cleanup or hunch is for one week. One whose job has nothing left in it idles, and the plan
  warns of that beforehand.
- A part can be built only when those that it relies on are finished. Each tangled part directly below
  it slows the work.
- If those who work earlier in the week will finish a builder's part, even one that the player named,
  the builder takes another and stays with it. It has to be one that can be built as of this Friday,
  and that they won't find finished. The plan counts everything that sets the pace.
- A tester who chooses takes the finished part that has had the fewest weeks of tests. Only the first
  three weeks add protection, but later ones can still catch faults.
- Cleanup and fixes can plant faults too, and cleanup can remove one by accident.

### Complaints
- Letters about the same fault are filed under one complaint number, wherever it showed.
- A search with no hunch starts where the first letter saw the fault, and picks up the trail of any of
  its letters. A hunch never moves it back up the web.
- A search can get lost in a messy or tangled part, and the part's tests make that less likely.
- Every fix is announced, and one by tests or cleanup says which complaint it explains. If that
  complaint's first letter is further down the same report, it says "the new complaint 1, below".
- A house call for a complaint installs the latest release for everyone who wrote it and still runs
  its fault. A programmer who chooses makes one only for someone whom no colleague is calling on or
  delivering to.

### Releases and customers
- At most one release is posted each Friday, and that refusal comes before any about cash.
- A customer always installs the latest release, and a new customer starts on it. One who installs the
  fix for a fault that they wrote about sends one postcard, however many faults that release cures.
- The prototype attracts two customers, and each further part one more. One who cancels never comes
  back, and isn't replaced.
- The customers share one run of dice. So when a release brings someone new, or someone else installs
  it, a customer on an old version may have different luck in that seeded game, at the same odds.
- A release's notes list new parts, fixes and new logging, or else "Various improvements". A fix ends
  with its complaint's number, if anyone had complained of it by then. The bakers don't read the notes.
- A complaint is a known issue until its fault is fixed, even if it has vanished, logging hides it on
  that disk or all its writers have cancelled. The one with the most letters so far is listed first,
  and the lowest number if they tie. Three at most are listed, and one last bullet counts the rest.
- A fix's quote names the faulty part. A known issue's names the inbox's only suspect, or while there
  are several, the lowest part that a letter did. So one complaint may be quoted in two ways.

### Requests and promises
- A request comes after weeks 3, 6, 9 and so on. Weeks 6, 12, 18 and so on prefer a cure, and the others
  a part. Failing that it's the other kind, or no request. No dice decide a request or how a promise is
  judged.
- The $9,000 that a request needs is counted after that week's fees and any promise's pay. The request
  stays even if `ship` then takes the cash below that.
- The part that's asked for is neither blocked nor done, and meets rule 14. Of those parts it's the least
  built on the map, and the last if they tie. The subscriber who asks is the one who has made fewest
  requests, of either kind and promised or not, and the first in `customers` if they tie.
- A cure is for the newest letter from a subscriber about an unsolved complaint, and its writer asks.
  The fault may not be found in time.
- The status shows a promise as "not ready", then "ready to ship" once the part is finished or the fault
  is fixed, and "in the post" once the latest release has that. A release from before the fault was
  planted doesn't count.
- A promise is judged at the end of each week, after the letters and before the fees. If its baker has
  cancelled, it's broken, even if they got what they asked for that week. Otherwise it's kept if their
  version has the part or is free of the fault, and logging that hides the fault isn't enough. Otherwise,
  if it's due, it's broken, and they cancel and pay no fee that week.
- One person can deliver a promise that's in the post. Telling them again changes nothing, and giving
  them a job before `next` calls the delivery off. They find it already done if an earlier colleague's
  house call installed the disk.
- A courier goes back to their job, and chooses afresh if its target was dealt with in that week: the
  part was finished, or cleaned up for a cleaner, or the complaint was fixed, vanished or closed.
  Colleagues who choose may take that target meanwhile. Otherwise a named test, cleanup or hunch waits
  for the courier, and a named test always does.
- A promise that stands when the game ends is broken, even if 1.0 would meet it. Its baker is gone before
  the review, and sends no note. The review lists every promise.

### The end
- Six months is a sum of money, and not a deadline. Paying customers stretch it, and posting releases
  shortens it.
- `launch` is free, and needs a finished product unless the cash has run out. The end of the input is
  the same as `quit`.
- A fixed bug's story tells of its fix, whatever is on the reviewer's disk. An unfixed bug's says that
  it's alive in the version that the reviewer got, and asleep if that version's logging hides it. Any
  other is on a hard disk above the laundry.
