// The people who might buy Crumb.
import ./prose

// `install_chance` is the percentage of weeks in which a baker gets round to a waiting disk.
pub table Habit | install_chance: Int | description: Str {
  eager         | 100                 | "installs at once"
  busy          | 50                  | "takes a while"
  stubborn      | 15                  | "distrusts new disks"
}

// `patience` is what a baker starts with. Each fault that they meet uses some up.
pub table Baker | title: Str        | shop: Str             | habit: Habit | patience: Int {
  pym           | "Mrs. Pym"        | "Pym's Buns"          | :busy        | 12
  gus           | "Gus"             | "Dough or Die"        | :eager       | 8
  colonel       | "Col. Hathersage" | "The Regimental Rusk" | :stubborn    | 10
  agnes         | "Sister Agnes"    | "Our Daily Bread"     | :busy        | 14
  thierry       | "Thierry"         | "Le Pain Perdu"       | :busy        | 8
  moonbeam      | "Moonbeam"        | "The Conscious Crust" | :stubborn    | 12
  okafor        | "Dr. Okafor"      | "Proof Positive"      | :eager       | 10
  sal           | "Big Sal"         | "Legitimate Cannoli"  | :busy        | 10
  timmy         | "Little Timmy"    | "Grandma's Pies"      | :eager       | 10
  voss          | "Ms. Voss"        | "Torte & Voss"        | :stubborn    | 8
}

pub fn titles(bakers: [Baker]) -> Text { prose.listing(bakers.map(baker => "{baker.title}")) }
