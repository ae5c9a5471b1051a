# Notes

## Open questions
None.

## Rules that must always hold
1. Every complaint is about a real fault in the version that its writer runs.
2. A symptom shows only in the faulty part, or in something that depends on it.
3. A fix helps nobody until they receive a release that contains it. A disk that a customer hasn't
   installed makes no difference to them, and each subscriber has just one turn with the product a week.
4. Logging hides only timing faults, and never cures one. A timing fault vanishes whenever someone
   looks along the trail of any letter about it.
5. The final review tells the story of every bug, and no bug is given away before it's found.
6. The cash pays for six months of work, nobody works unpaid, and the cash falls every week, so every
   game ends.
7. A line that the game refuses changes nothing.
8. Whoever the plan shows building a part does build it that week.
9. A player who can pay for next week before `ship` still can after it.
10. A promise is kept only if its baker runs what they asked for by the due Friday.
11. Each promise ends just once, and pays at most once.
12. Every known issue is a fault that's really on that disk, and never gives away that fault's part.
13. `releases` shows each release's notes just as `ship` printed them, whatever has happened since.
14. Any part that a baker asks for can be finished by the Friday before it's due.
15. No search is lost to the mess in a tidy part.

## Other rules that a player would notice
- Six months is a sum of money, and not a deadline. Paying customers stretch it, and posting releases
  shortens it.
- A game isn't saved. The same seed and lines play it again.
- A part can be built only when those that it relies on are finished, and a release holds only
  finished parts. Each tangled part directly below one slows the work on it.
- Within a week Mina works first, then Otto, then Priya, and then the customers use what they have.
  So a cleanup helps that week's tests or building only if the cleaner goes first.
- A job stands until it's changed. A programmer stays with a part until it's built, and with a
  complaint until it's fixed or vanishes. A named test, cleanup or hunch is for one week.
- If those who work earlier in the week will finish a builder's part, even one that the player named,
  the builder takes another and stays with it. It has to be one that can be built as of this Friday,
  and that they won't find finished. If there's none, they idle. The plan counts everything that sets
  the pace, including an earlier colleague's cleanup.
- A tester who chooses takes the finished part that has had the fewest weeks of tests. Only the first
  three weeks add protection, but later ones can still catch faults.
- A house call for a complaint installs the latest release for everyone who wrote it and still runs
  its fault. A programmer who chooses makes one only for someone whom no colleague is calling on or
  delivering to.
- A programmer whose job has nothing left in it idles, and the plan warns of that beforehand.
- A fault is planted at most once in a game. Cleanup and fixes can plant faults too, and cleanup can
  remove one by accident. Every fix is announced.
- A fix by tests or cleanup says which complaint it explains. If that complaint's first letter is
  further down the same report, it says "the new complaint 1, below".
- A search can get lost in a messy or tangled part, and the part's tests make that less likely. It
  goes by how the part is when it's searched, so an earlier colleague's cleanup that week helps.
- Investigating never catches a timing fault. Tests can catch it in its own part, when that part has
  no logging.
- Logging in any part on a symptom's trail hides a timing fault, from customers too once they run it.
- A customer who installs the fix for a fault that they wrote about sends one postcard, however many
  faults that release cures.
- Letters about the same fault are filed under one complaint number, wherever it showed. A search
  with no hunch starts where the first letter saw the fault, even if a later one saw it lower down,
  and picks up the trail of any of them. A hunch never moves it back up the web.
- At most one release is posted each Friday. A customer always installs the latest, and a new
  customer starts on it.
- `ship` is refused with $3,000 to $3,399, but not once the wages are out of reach anyway. If a release
  was posted already that Friday, that refusal comes first.
- The customers share one run of dice. So when a release brings someone new, or someone else installs
  it, a customer on an old version may have different luck in that seeded game, at the same odds.
- The prototype attracts two customers, and each further part one more. One who cancels never comes
  back, and isn't replaced.
- `launch` is free, and needs a finished product unless the cash has run out. After `quit`, or the
  end of the input, the reviewer gets the last release that was posted, and not the studio's copy.
- An unfixed bug's story says that it's alive in the version that the reviewer got, and asleep if that
  version's logging hides it. Any other is on a hard disk above the laundry.
- `quit` doesn't change a fixed bug's story, even if the reviewer's disk still has that bug.
- An unfinished product gets two stars at most, and no points for leftover cash.
- The $9,000 that a request needs is counted after that week's fees and any promise's pay. The request
  stays even if `ship` then takes the cash below that.
- Requests of both kinds count toward who has made fewest, whether or not they were promised.
- A cure is in the post only when the latest release has it. A release from before the fault was
  planted doesn't count.
- A baker who cancels in the week that they get what they asked for pays nothing, and the promise is
  broken. One who cancels over a broken promise pays no fee that week.
- Telling the same person to deliver again changes nothing, and a job that's refused doesn't call off
  their trip. They find the job already done if an earlier colleague's house call installed the disk.
- While someone delivers, colleagues who choose may take their target. It's dealt with if the part is
  finished, or was cleaned up for a cleaner, or if the complaint is fixed, vanishes or closes in that
  week. Otherwise a named test, cleanup or hunch waits for their return. A colleague's week of tests
  doesn't deal with a named test.
- A promise that's broken by the end of the game is listed in the review, and brings no note. Nor does
  1.0 keep it, since no baker runs that.
- A complaint is a known issue until its fault is fixed, even if logging hides it on that disk or all
  its writers have cancelled. Every letter about it so far counts toward its place in the list.
