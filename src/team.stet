import ./product { Part }

// `pace` is the effort that they add to a part in a week, and `mess` is what they leave behind.
// `slip_chance` is how often such a week plants a fault in code with no mess at all, since even a
// tidy part's mess adds to it. `test_bonus` adds to their chance of catching one with tests.
// Chances are percentages. `looks` is the number of parts that they can search in a week.
pub table Programmer | title: Str | pace: Int | mess: Int | slip_chance: Int | test_bonus: Int
    | looks: Int {
  mina  | "Mina"  | 6 | 2 | 50 | 0  | 1
  otto  | "Otto"  | 3 | 0 | 20 | 20 | 1
  priya | "Priya" | 4 | 1 | 35 | 0  | 2
}

// Each tangled part below the one that they build takes from their pace.
pub fn Programmer.pace_over(self, tangles: [Part]) -> Int { @pace - tangles.size }

pub table manner(who: Programmer) -> Str {
  :mina  => "builds fast and breaks things"
  :otto  => "is slow and tidy, and writes the best tests"
  :priya => "tracks down a complaint twice as fast"
}
