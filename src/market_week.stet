// The customers' week: they install a waiting disk, sign up, and use the version that they have.
part of market

// The percentage of weeks in which a waiting prospect signs up.
const signup_chance = 70

// A customer uses one of this many corners of the product each week, and each fault lives in one.
const corners = 14

// Customers seldom use a part directly if others are meant to be built on it, so its faults tend to
// lie low until they can surface somewhere else. This percentage are noticed all the same.
const backstage_chance = 25

// The patience that's lost to a fault, and won back by a quiet week or by a fix that was asked for.
const annoyance = 2
const calm = 1
const gratitude = 3

// A customer waits this many weeks before writing about the same fault again.
const weeks_between_letters = 4

// The week's complaints are added to `letters`, and the rest of its news is returned.
pub fn Market.pass_week(edit self, week: Int) -> List<News> {
  claim @releases == old @releases
  claim are_current(self, old @letters.size)
  claim every at in old @letters.size..@letters.size { @letters[at].week == week }
  claim explains_versions(result, old self, self) and are_thanks_earned(result, old self, self)

  // Each subscriber gets just one turn, whatever disks are waiting, and nobody else gets any.
  claim every baker: Baker {
    has_had_a_turn(baker) == is_due_a_turn(baker, old self, self)
  }

  claim before Market.use_product(_, _, baker) { not has_had_a_turn(baker) }

  // Whoever installs nothing is neither spared that turn's effect nor given it twice.
  claim every baker: Baker {
    if is_subscriber(old self, baker) and not result.has(:installed(baker)) {
      shows_one_turn(baker, old self, self)
    }
  }

  var news = List<News>()
  if @releases.is_empty() { return news }

  for baker in @subscribers() {
    invariant explains_versions(news, old self, self) and are_thanks_earned(news, old self, self)

    invariant every other: Baker {
      is_subscriber(self, other) == is_subscriber(old self, other)
        and @customers.has(other) == (old @customers).has(other)
    }

    invariant every other: Baker {
      news.has(:installed(other)) or @customers.get(other) == old @customers.get(other)
    }

    if dice.happens(edit @rng, baker.habit.install_chance) { @install_latest(baker, edit news) }
  }

  @attract(edit news)
  users = @subscribers()

  // Installing and signing up lose nobody, so the subscribers are now just those who are due a
  // turn.
  prove every baker: Baker {
    is_subscriber(self, baker) == is_due_a_turn(baker, old self, self)
  }

  prove every baker: Baker { users.has(baker) == is_due_a_turn(baker, old self, self) }
  spec joined = self
  for at, baker in users {
    invariant every other: Baker { has_had_a_turn(other) == users[..at].has(other) }
    invariant every other: Baker {
      if users[..at].has(other) {
        shows_one_turn(other, joined, self)
      } else {
        @customers.get(other) == joined.customers.get(other)
      }
    }

    @use_product(week, baker)
  }

  news
}

// Makes a house call, which installs the latest release for each of these subscribers.
pub fn Market.call_on(edit self, bakers: [Baker]) -> List<News> {
  claim are_just_updated(bakers, old self, self)
  claim explains_versions(result, old self, self) and are_thanks_earned(result, old self, self)

  var news = List<News>()
  for at, baker in bakers {
    invariant are_just_updated(bakers[..at], old self, self)
    invariant explains_versions(news, old self, self) and are_thanks_earned(news, old self, self)

    @install_latest(baker, edit news)
  }

  news
}

fn Market.install_latest(edit self, baker: Baker, edit news: List<News>) {
  claim every other: Baker { @customers.has(other) == (old @customers).has(other) }
  claim if is_subscriber(old self, baker) {
    every other: Baker { is_subscriber(self, other) == is_subscriber(old self, other) }
  }

  if @runs_latest(baker) { return }
  latest = @releases.size - 1
  previous = @customers[baker].version
  @customers[baker].version = latest
  news.push(:installed(baker))

  cured = @releases[previous].build.faults.first_where(fault => {
    not @releases[latest].build.faults.has(fault) and @last_letter(baker, fault) is not none
  }) else return

  news.push(:thanked(baker, cured))
  @change_patience(baker, gratitude)
}

// The prototype is worth buying for two bakers, and each further part wins over one more.
fn Market.attract(edit self, edit news: List<News>) {
  claim (old news).is_prefix_of(news)
  claim every baker: Baker {
    if (old @customers).has(baker) { @customers.get(baker) == old @customers.get(baker) }
  }

  claim every baker: Baker {
    is_subscriber(self, baker) == is_due_a_turn(baker, old self, self)
  }

  latest = @releases.size - 1
  if @customers.size >= @releases[latest].build.parts.size - 2 { return }
  if not @customers.is_empty() and not dice.happens(edit @rng, signup_chance) { return }

  baker = @rng.choice(Baker.all.filter(baker => not @customers.has(baker)))
    else panic("there are as many bakers as the whole product attracts")
  @customers[baker] = Customer { version: latest, patience: baker.patience }
  news.push(:joined(baker))
}

fn Market.use_product(edit self, week: Int, baker: Baker) {
  claim shows_one_turn(baker, old self, self)

  // A turn is one try of the version that they run, which moves their patience and nobody else's.
  claim stumble.calls.size == 1
  claim every stumble(_, build, _) returned symptom {
    was = old @customers[baker]
    change = if symptom is none { calm } else { -annoyance }
    build == @releases[was.version].build
      and @customers[baker].patience == min(was.patience + change, baker.patience)
  }

  claim every other: Baker {
    other == baker or @customers.get(other) == old @customers.get(other)
  }

  version = @customers[baker].version
  symptom = stumble(@web, @releases[version].build, edit @rng) else {
    @change_patience(baker, calm)
    return
  }

  @change_patience(baker, -annoyance)
  mood = @customers[baker].mood(baker)
  wrote_lately = @last_letter(baker, symptom.fault) is some(letter)
    and week - letter.week < weeks_between_letters
  if mood == :leaving or not wrote_lately {
    @letters.push(Letter { week, from: baker, version, symptom, mood })
  }
}

// Returns what goes wrong in a week of using this build, if anything does.
fn stumble(web: Web, build: Build, edit rng: Rng) -> Symptom? {
  fault = try build.faults.get(rng.below(max(corners, build.faults.size)))
  symptom = try build.provoke(web, fault, edit rng)
  is_behind_the_scenes = symptom.trail.size == 1 and not web.users(fault.part).is_empty()
  if is_behind_the_scenes and not dice.happens(edit rng, backstage_chance) { return none }
  symptom
}

fn Market.change_patience(edit self, baker: Baker, amount: Int) {
  edit customer = @customers[baker]
  customer.patience = min(customer.patience + amount, baker.patience)
}
