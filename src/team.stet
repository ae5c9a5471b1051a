// `pace` is the effort that they add to a part in a week, `mess` is what they leave behind, and
// `slip_chance` is how often such a week plants a fault in tidy code.
pub table Programmer | title: Str | pace: Int | mess: Int | slip_chance: Int | manner: Str {
  mina               | "Mina"     | 6         | 2         | 50               | "builds fast and breaks things"
  otto               | "Otto"     | 3         | 0         | 20               | "is slow and tidy, and writes the best tests"
  priya              | "Priya"    | 4         | 1         | 35               | "tracks down a complaint twice as fast"
}
