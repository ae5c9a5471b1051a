# Ship It by Friday

Run a tiny software studio, where hidden bugs surface far from their causes, and some vanish
whenever someone investigates. You have three programmers, six months of cash, and a third of Crumb,
a program for bakeries. The game reads and prints whole lines.

    stet build
    tmp/main             # a new game, which prints its number
    tmp/main --seed 1    # the same number and the same lines give the same game

## How to play
Each Friday, give out jobs, perhaps `ship`, and type `next`. WHO is `mina`, `otto`, `priya` or
`all`. If you name no target, they choose one. Words can be cut short.

| Line | What it does |
|-|-|
| `WHO features [PART]` | Builds a part. This plants faults, often in the parts below it. |
| `WHO tests [PART]` | Catches that part's plainer faults, and keeps new ones out. |
| `WHO cleanup [PART]` | Clears the mess that breeds faults, and takes out the part's logging. |
| `WHO complaints [N]` | Follows a complaint down the web, adding logging. If the fix is posted already, installs it in person. |
| `WHO complaint N in PART` | Looks straight in the part that you suspect. |
| `deal` | Promises what a baker has asked for. |
| `WHO deliver` | Spends a week installing the latest release for the baker who has your promise. |
| `next` | Works a week, for $3,000. Each customer pays $120. |
| `ship` | Posts a release, for $400, unless that would take next week's wages. Customers install it when they get round to it. |
| `launch`, `quit` | Ends the game, with every bug's life story and a score. |
| `map`, `inbox`, `letters`, `customers`, `releases`, `status`, `help` | Show things, for free. |

A letter says where a symptom showed, and its wording hints at the cause. A timing fault vanishes
under logging, so work out its part, clean any logging out of there, and test it. For a first
mystery, try this:

    printf '%s\n' ship n n n n n ship n n inbox 'priya complaint 2' n | tmp/main --seed 1

      .-- NEW complaint 2, from Ms. Voss (running 0.2)
      | WHEREAS I have paid in full, my price lists come up short when both tills
      | ring at once. Kindly remedy this.
    ...
      * Priya took up complaint 2. With logging in money, it VANISHED. It works
        perfectly while anyone watches.

## Release notes
`ship` prints a release's notes, and `releases` shows them all again, just as they were. They list:
- **What's changed:** new parts, fixes and new logging, or else "Various improvements". A fix ends
  with its complaint's number, if anyone had complained of it by then.
- **Known issues:** the complaints that are unsolved, including any that have vanished. The one with
  the most letters is first, and the lowest number if they tie. Three at most are listed, and one
  last bullet counts the rest.

So you can follow a bug from one release to the next:

      * Known issue: "My saved files go blank if anyone is called O'Brien."
        (complaint 1)
    ...
      * No longer true: "My saved files go blank if anyone is called O'Brien."
        (complaint 1)

A fix's quote names the faulty part. A known issue never gives that away, even though its fix may then
be quoted differently. It names the inbox's only suspect, or while there are several, the lowest part
that a letter did, which may or may not be the guilty one. So "My recipe cards go blank" can turn into
"My saved files go blank", under the same number. The bakers don't read the notes.

## Promises
After weeks 3, 6, 9 and so on, if you have at least $9,000, a subscriber asks for something that's
due three weeks later. Weeks 6, 12, 18 and so on prefer a cure, and the others a part. Failing that
it's the other kind, or no request.
- **A part** has to be neither blocked nor done, and one that some choice of jobs would finish in the
  next two weeks. That may take all three programmers, and cleanup as well as building. Of those parts
  it's the least built on the map, and the last if they tie. It's asked for by whoever has made fewest
  requests, and the first in `customers` if they tie.
- **A cure** is for the newest letter from a subscriber about an unsolved complaint, and its writer asks.
  It's a gamble, since the fault may not be found in time.

The request lapses at `next`, at no cost. If you type `deal`, the status shows the promise as "not
ready", then "ready to ship" once the part is finished or the fault is fixed, and "in the post" once
a release has that. From then on you can hope that the baker installs it, or send one person with
`WHO deliver`. Afterwards they go back to their job, and choose afresh if its target was dealt with.
Giving them a job before `next` calls the trip off.

A promise is judged at the end of each week, after the letters and before the fees:
- If the baker has cancelled, it's broken.
- Otherwise, if the version that they run has the part, or is free of the fault, it's kept, and they
  pay $1,500. Logging that hides the fault isn't enough.
- Otherwise, if it's due, it's broken, and they cancel.

**A disk posted on the due Friday is too late,** since that week is over. For a promise that's due in
week 6, ship by Friday of week 5.

The cash is your concern. `ship` gives no warning that it may not last until a promise is due, since
the status shows the weeks of wages.

A promise that stands when the game ends is broken, and its baker is gone before the review. The
review lists every promise, and gives 3 points for each that was kept. Five stars take 90 points, and
four take 70. No dice decide a request or how a promise is judged.

## What's proved
The proofs are about the game's records. They stop short of the printed words, which are tested.
- **Complaints.** Every complaint is about a planted fault in the release that its writer runs in
  that week. Its symptom is in the faulty part, or in one that a chain of links leads up to.
- **Releases.** A release has just the finished parts, with just their unfixed faults and their
  logging. So does 1.0, which has every part unless the cash has run out. A release never changes
  once it's posted.
- **Known issues.** A release records as its known issues just the faults on that disk that anyone had
  written about when it was posted. Their order, their numbers and how they're quoted are only tested.
- **Who gets a fix.** A customer's version changes only by installing the latest posted release, and
  each install is recorded. Posting a disk changes nobody's version or patience. Until a customer
  installs it, the same roll of the dice gives them the same patience and the same letter.
- **Work that isn't shipped.** In a week with no house call or delivery, the studio's work makes no
  difference to anyone's version, patience or letters. It can change what a baker asks you to promise.
- **House calls.** A call changes nothing for anyone but the bakers who are visited. They gain patience
  only if the disk rids them of a fault.
- **Turns.** Each subscriber uses the version that they run just once a week, whatever disks are waiting,
  and nobody else uses it. In a week when they install nothing, only that one use moves their patience,
  unless they then cancel over a broken promise.
- **Thanks.** A postcard comes only from someone who had complained of that fault, and has just
  stopped running it.
- **Investigations.** A letter's trail is the chain of parts from the fault up to where it showed. A
  timing fault vanishes whenever someone looks along the trail of any letter about it, and no other
  fault ever does. A part is called innocent just when it's on none of those trails. An investigation
  finds a fault only in its own part, and never finds a timing fault. No search is lost to the mess in
  a part that's tidy when it's searched.
- **Logging.** No letter reports a timing fault along a trail that had logging in the writer's release.
  The fault can still show by another trail, unless that release has logging in the faulty part.
- **Bugs.** A fault is planted at most once. No bug is forgotten, and no fix is undone.
- **Builders.** Whoever the plan has building a part does build it that week. That a builder is given
  a part whenever one is left is only tested.
- **Requests.** Any part that a baker asks for can be finished by the Friday before it's due: there are
  tasks for the three programmers that add up to it, at the pace that they really work. That you can
  give out those tasks as jobs, and that a part is passed over only if it's hopeless, are only tested.
- **Promises.** A promise is kept just when a week ends with its baker still a subscriber, and running
  a version with the part or without the fault. That can't be later than the due week. Otherwise it's
  broken when the baker cancels, when it's due or when the game ends, and the baker is then gone. Each
  promise ends just once, and pays $1,500 only in the week that it's kept. A delivery installs the
  disk for just one baker. Who asks for what, who gets a delivery and when, and the score are only tested.
- **Cash.** You start with 26 weeks of wages. The code changes only in a week that's paid for, the
  cash falls every week and is never negative, and you can launch when it runs out. If you can pay
  for next week before `ship`, you still can after it.
- **Refusals.** A line that's refused or isn't understood changes nothing, and nor does showing a page.
  Of the commands, only `launch` and `quit` end the game. Which command a line means, and which jobs
  are refused, are only tested.

## What's only tested
Whole random games are read as a player would read them, by a model in src/notebook.tests.
- That what's printed matches the records: the map, letters, postcards, weekly reports, inbox,
  customers, release notes, and the reviewer's counts.
- That `releases` repeats what `ship` printed, and that a known issue doesn't give away its part.
- That the final review tells every bug's story, and that each of its sentences is true.
- That customers do write, install and give thanks, and who is due a house call.
- Requests, the status of a promise, deliveries, the bakers' notes and the review's list of promises,
  by a second model in src/promises.tests, which plays out the two weeks to see if a part can be
  finished. The job that a courier comes back to is tested by examples.
- That week after week, a lone customer with a disk waiting fares exactly as they would with none.
- That a programmer follows the complaint that you named, that a hunch never sends a search back up
  the web, and that the inbox's suspects always include the guilty part.
- The odds of losing a search in a messy or tangled part, and which mess the map gives each word to.
- That no page names a complaint before its first letter, except to point down to it. That no page has
  doubled punctuation, and that the advice and the help name every job.
- That programmers who choose for themselves share out their tests, and make no needless house call.
- That a builder keeps to a part until it's finished or a colleague is about to finish it, and idles
  only when there's no other.
- That logging makes no difference to cleanup's fixes, and hides only timing faults from tests.
- That no cause is printed before it's fixed, and that a bug nobody knows of leaves no mark on the
  map, the plan or the inbox.
- Reading commands, the score, and the balance: scripted players do best by mixing features, tests,
  cleanup and complaints.

## What's checked at run time
Indexes, lookups and sums, where they aren't proved, and that an investigation starts only on a bug
that isn't fixed. A failed check would stop the game. The proofs don't rule that out, since they
cover the moves that finish.
