# Ship It by Friday

Run a tiny software studio, where hidden bugs surface far from their causes, and some vanish
whenever someone investigates. You have three programmers, six months of cash, and a third of Crumb,
a program for bakeries. The game reads and prints whole lines.

    stet build
    tmp/main             # a new game, which prints its number
    tmp/main --seed 1    # the same number and the same lines give the same game

## How to play
Each Friday, give out jobs, perhaps `ship`, and type `next`. WHO is `mina`, `otto`, `priya` or
`all`. If you name no target, they choose one. Words can be cut short.

| Line | What it does |
|-|-|
| `WHO features [PART]` | Builds a part. This plants faults, often in the parts below it. |
| `WHO tests [PART]` | Catches that part's plainer faults, and keeps new ones out. |
| `WHO cleanup [PART]` | Clears the mess that breeds faults, and takes out the part's logging. |
| `WHO complaints [N]` | Follows a complaint down the web, adding logging. If the fix is posted already, installs it in person. |
| `WHO complaint N in PART` | Looks straight in the part that you suspect. |
| `next` | Works a week, for $3,000. Each customer pays $120. |
| `ship` | Posts a release, for $400. Customers install it when they get round to it. |
| `launch`, `quit` | Ends the game, with every bug's life story and a score. |
| `map`, `inbox`, `letters`, `customers`, `releases`, `status`, `help` | Show things, for free. |

A letter says where a symptom showed, and its wording hints at the cause. A timing fault vanishes
under logging, so work out its part, clean any logging out of there, and test it. For a first
mystery, try this:

    printf '%s\n' ship n n n n n ship n n inbox 'priya complaint 2' n | tmp/main --seed 1

      .-- NEW complaint 2, from Ms. Voss (running 0.2)
      | WHEREAS I have paid in full, my price lists come up short when both tills
      | ring at once. Kindly remedy this.
    ...
      * Priya took up complaint 2. With logging in money, it VANISHED. It works
        perfectly while anyone watches.

## What's proved
- Every complaint is about a fault in the release that its writer runs in that week.
- Its symptom is in the faulty part, or in one that a chain of the map's links leads up to.
- A release has just the unfixed faults of the parts that are in it. No week's work changes a release
  that was posted, and posting one doesn't change what anyone runs.
- A timing fault vanishes whenever someone looks along its trail, and no other fault ever does. No
  complaint is about a timing fault that logging hid in the writer's release.
- You start with 26 weeks of wages. A week is worked only if it's paid for, the cash falls every
  week and is never negative, and you can launch when it runs out.
- A move that's refused changes nothing.

## What's only tested
- That the printed letters match those records. Whole random games are checked against a model.
- That customers do write, and that fixes which aren't shipped make no difference to them.
- That logging cures nothing, and that the inbox's suspects always include the guilty part.
- That no cause is printed before it's fixed, and that the final review tells every bug's story.
- Reading commands, the score, and the balance: scripted players do best by using all four jobs.

Indexes, lookups and sums are checked at run time where they aren't proved.
