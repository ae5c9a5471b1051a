# Ship It by Friday

This is a terminal game about running a tiny software studio, where hidden bugs surface far from their
causes, and some vanish whenever someone investigates. You have three programmers, six months of cash,
and a third of Crumb, a program for bakeries. Crumb is a web of twelve parts, and a fault in one can show
in any part that relies on it. At the end, a reviewer scores it and tells every bug's life story.

    stet build
    tmp/main             # a new game, which prints its number
    tmp/main --seed 1    # the game with this number

A game isn't saved, but the same number and the same lines play it again.

## How to play
Each Friday you give out jobs, perhaps `ship`, and type `next`. WHO is `mina`, `otto`, `priya` or `all`.
They keep a job until you change it, and choose a target if you name none. Words can be cut short.

| Line | What it does |
|-|-|
| `WHO features [PART]` | Builds a part. This plants faults, often in the parts below it. |
| `WHO tests [PART]` | Catches that part's plainer faults, and keeps new ones out. |
| `WHO cleanup [PART]` | Clears the mess that breeds faults, and takes out the part's logging. |
| `WHO complaints [N]` | Follows a complaint down the web, adding logging. If its fix is posted already, makes a house call to install it. |
| `WHO complaint N in PART` | Looks straight in the part that you suspect. |
| `deal` | Promises what a baker has asked for. |
| `WHO deliver` | Spends a week taking the latest release to the baker who has your promise. |
| `next` | Works a week, for $3,000. Each customer pays $120. |
| `ship` | Posts the finished parts for $400, and prints the release notes. Customers install it when they get round to it. |
| `launch` | Ends the game, and sends the reviewer version 1.0. |
| `quit` | Ends the game, and leaves the reviewer your last release. |
| `map`, `inbox`, `letters`, `customers`, `releases`, `status`, `help` | Show things, for free. |

A letter says where a symptom showed, and its wording hints at the cause. A timing fault vanishes under
logging, so work out its part, clean any logging out of there, and test it. This game meets one:

    printf '%s\n' ship n n n n n ship n n 'priya complaint 2' n |
      tmp/main --seed 1 | grep -A2 -e 'NEW complaint 2' -e 'took up'

It prints:

      .-- NEW complaint 2, from Ms. Voss (running 0.2)
      | WHEREAS I have paid in full, my price lists come up short when both tills
      | ring at once. Kindly remedy this.
    --
      * Priya took up complaint 2. With logging in money, it VANISHED. It works
        perfectly while anyone watches.
      * New customer: Sister Agnes of Our Daily Bread.

Every third week, if you have $9,000, a customer may ask for a part or a fix within three weeks. The
request lapses at `next`, at no cost. If you promise it and they're running it in time, they pay $1,500.
If not, they cancel. A disk posted on the due Friday is too late, so ship at least a week before.

### The score
Most of the score comes from the parts that you finish and the customers whom you keep.

| The reviewer counts | Points each |
|-|-|
| Parts added to the prototype, up to 8 | 5 |
| Customers who stayed, up to 10 | 5 |
| Promises kept | 3 |
| Weeks of wages left, if Crumb is finished | 1 |
| Bugs on the disk | -4, or -2 if logging hides it |
| Parts with logging | -1 |

Five stars take 90 points, four take 70, three take 40 and two take 15. An unfinished product gets two
at most. [NOTES.md](NOTES.md) has the finer rules.

## What's proved
The proofs are about the game's records, and not the printed words. They cover the moves that finish. Some
indexes, lookups and sums are only checked at run time, as is the rule that a search starts on an unfixed
bug, and a failed check would stop the game.
- Every complaint is about a planted fault in the release that its writer runs that week. Its symptom is
  in the faulty part, or in one that depends on it.
- A release has just the finished parts, with their unfixed faults and their logging, and so does 1.0. A
  posted release never changes. Its known issues are just the faults on it that anyone had written about.
- A customer's version changes only by installing the latest release. Until they do, the same roll of the
  dice gives them the same patience and the same letter. Each subscriber uses their version once a week.
- In a week with no house call or delivery, the studio's work makes no difference to anyone's version,
  patience or letters. A call changes nothing for other bakers, and wins patience only by removing a fault.
- A postcard comes only from someone who had complained of that fault, and has just stopped running it.
- A search finds a fault only in its own part, and calls a part innocent just when it's on no letter's
  trail, the chain of parts from the fault up to its symptom. No search is lost in a tidy part.
- Just the timing faults vanish, and they do whenever someone looks along a trail. No letter reports one
  along a trail that had logging in its writer's release.
- A fault is planted at most once, no bug is forgotten, and no fix is undone.
- Whoever the plan shows building a part does build it that week.
- For any part that a baker asks for, there are tasks that would finish it by the Friday before it's due.
- A promise is kept just when a week ends, by the due Friday, with its baker still a subscriber and
  running what they asked for. Otherwise it's broken, and the baker is gone. It ends just once, and pays
  $1,500 only if it's kept.
- You start with 26 weeks of wages, and nobody works unpaid. The cash falls every week and is never
  negative. `ship` never takes next week's wages, and you can launch when the cash runs out.
- A refused line changes nothing, and nor does showing a page. Of the commands, only `launch` and `quit`
  end the game.

## What's only tested
These are tested by examples, and by models that read whole random games as a player would.
- The printed pages match the records, and each bug's life story is true. `releases` repeats what `ship`
  printed, and known issues have the right order, numbers and quotes.
- No page gives away a bug or its part too soon, and the inbox's suspects include the guilty part.
- Each line means the right command, and the right jobs are refused.
- Programmers follow the targets that you name, and choose their own by the rules. A builder is given a
  part whenever one is left.
- Customers do write, install and give thanks, and house calls go to those who need them.
- A search never moves back up the web, and gets lost at the right odds. Logging hides only timing faults
  from tests, and makes no difference to cleanup's fixes.
- The right baker asks for the right thing, and deliveries go as they're booked. You can give out the
  tasks for a requested part as jobs, and a part is passed over only if it's hopeless.
- The score adds up, and scripted players do best by mixing all four jobs.
