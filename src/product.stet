// The imaginary product: Crumb, a program for running a bakery, and the web of its parts.
import random
import ./prose

// A part can only rely on parts that are listed before it. `effort` is the work that it takes to
// build, and `output` is what a baker sees of it.
pub table Part | effort: Int | output: Str {
  storage      | 12          | "saved files"
  clock        | 12          | "kitchen timers"
  network      | 12          | "shop messages"
  recipes      | 12          | "recipe cards"
  money        | 16          | "price lists"
  accounts     | 16          | "staff records"
  calendar     | 16          | "bookings"
  ovens        | 18          | "oven schedules"
  pantry       | 18          | "stock lists"
  orders       | 22          | "cake orders"
  invoices     | 18          | "invoices"
  vans         | 18          | "delivery slips"
}

pub fn names(parts: [Part], conjunction: Str = "and") -> Text {
  prose.listing(parts.map(part => "{part.name}"), conjunction)
}

// `user` relies directly on `used`.
pub data Link { user: Part, used: Part }

pub type Web { pub readonly links: List<Link> }

// A part relies on one part from each of these groups, so that every game has its own web.
table options(part: Part) -> List<List<Part>> {
  :storage  => []
  :clock    => []
  :network  => [[:clock]]
  :recipes  => [[:storage]]
  :money    => [[:storage, :network]]
  :accounts => [[:storage], [:network, :clock]]
  :calendar => [[:clock], [:storage, :accounts]]
  :ovens    => [[:recipes], [:clock, :network, :calendar]]
  :pantry   => [[:recipes], [:money, :calendar]]
  :orders   => [[:money], [:calendar, :accounts, :pantry]]
  :invoices => [[:orders], [:accounts, :calendar, :network]]
  :vans     => [[:orders], [:network, :calendar, :ovens]]
}

pub fn Web.new(seed: u32) -> Web {
  var rng = random.new(seed), links = List<Link>()
  for user in Part.all {
    for group in options(user) {
      used = rng.choice(group) else panic("no group of options is empty")
      links.push(Link { user, used })
    }
  }

  Web { links }
}

// Returns the parts that this one relies on directly.
pub fn Web.needs(self, part: Part) -> List<Part> {
  claim every used: Part { result.has(used) == @links.has(Link { user: part, used }) }

  Part.all.filter(used => @links.has(Link { user: part, used }))
}

// Returns the parts that rely directly on this one.
pub fn Web.users(self, part: Part) -> List<Part> {
  Part.all.filter(user => @links.has(Link { user, used: part }))
}

// Says whether `part` is `base`, or depends on it through any number of links.
pub fn Web.rests_on(self, part: Part, base: Part) -> Bool {
  part == base or @needs(part).any(used => @rests_on(used, base))
}
