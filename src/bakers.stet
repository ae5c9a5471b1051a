// The people who might buy Crumb.

// `install_chance` is the percentage of weeks in which a baker gets round to a waiting disk.
pub table Habit | install_chance: Int | description: Str {
  eager         | 100                 | "installs at once"
  busy          | 50                  | "takes a while"
  stubborn      | 15                  | "distrusts new disks"
}

pub table Baker | title: Str        | shop: Str             | habit: Habit {
  pym           | "Mrs. Pym"        | "Pym's Buns"          | :busy
  gus           | "Gus"             | "Dough or Die"        | :eager
  colonel       | "Col. Hathersage" | "The Regimental Rusk" | :stubborn
  agnes         | "Sister Agnes"    | "Our Daily Bread"     | :busy
  thierry       | "Thierry"         | "Le Pain Perdu"       | :busy
  moonbeam      | "Moonbeam"        | "The Conscious Crust" | :stubborn
  okafor        | "Dr. Okafor"      | "Proof Positive"      | :eager
  sal           | "Big Sal"         | "Legitimate Cannoli"  | :busy
  timmy         | "Timmy, age 9"    | "Grandma's Pies"      | :eager
  voss          | "Ms. Voss"        | "Torte & Voss"        | :stubborn
}
