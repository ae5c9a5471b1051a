// A model of a game, kept from what it prints. The only secret that it's told is which faults have
// been planted, so it doesn't share the game's idea of who runs what, or of what's on a disk.
import ./bakers { Baker }
import ./builds { Build }
import ./faults { Fault }
import ./game { Game }
import ./players
import ./product { Part }
import ./reading { part_named, unwrapped }
import ./session { Session }
import ./team { Programmer }

// What a report says of one programmer's week. `text` begins with their name.
pub data Chore { week: Int, who: Programmer, text: Text }

pub data Letter { week: Int, from: Baker, number: Int, fault: Fault, seen_in: Part, cancels: Bool }
pub data Postcard { week: Int, from: Baker, number: Int }

// What a report says became of a promise.
pub data Ending { week: Int, baker: Baker, is_kept: Bool }

pub type Finding = innocent | pointer(Part) | lost | vanished | found
pub data Search { week: Int, who: Programmer, number: Int, part: Part, finding: Finding }

pub data Notebook {
  week: Int = 0,
  finished: List<Part> = [:storage, :clock, :network, :recipes],
  logged: List<Part> = [],
  disks: List<Build> = [],
  runs: Map<Baker, Int> = Map(),  // 1 is version 0.1.
  chores: List<Chore> = [],
  searches: List<Search> = [],
  letters: List<Letter> = [],
  postcards: List<Postcard> = [],
  endings: List<Ending> = [],
}

// Plays a random game. After each week, `check` gets the notes from before it, those from after it,
// and the game.
pub fn follow(seed: u32, check: fn(Notebook, Notebook, Game)) -> (Session, Notebook) {
  var notes = Notebook {}
  session = players.play_at_random(seed, (_, line, game, reply) => {
    before = copy notes
    notes.read(line, game, reply)
    if line == "next" { check(before, notes, game) }
  })

  (session, notes)
}

pub fn Notebook.read(edit self, line: Str, game: Game, reply: Str) {
  if line == "ship" and reply.contains("release notes") { @disks.push(@disk(game)) }
  if line == "next" { @read_report(reply) }
}

// Returns what a disk would hold if it were made today.
pub fn Notebook.disk(self, game: Game) -> Build {
  planted = game.workshop.bugs.map(bug => bug.fault)
  Build {
    parts: @finished,
    faults: planted.filter(fault => @finished.has(fault.part) and @fix_of(fault) is none),
    logged: @logged.filter(part => @finished.has(part)),
  }
}

pub fn Notebook.fix_of(self, fault: Fault) -> Chore? {
  announcement = "FIXED: {reading.with_one_stop(fault.cause)}"
  @chores.first_where(chore => chore.text.contains(announcement))
}

pub fn Notebook.is_exposed(self, baker: Baker, fault: Fault) -> Bool {
  @runs.get(baker) is some(version) and @disks[version - 1].faults.has(fault)
}

pub fn Notebook.subscribers(self) -> List<Baker> {
  Baker.all.filter(baker => {
    @runs.has(baker)
      and not @letters.any(letter => letter.from == baker and letter.cancels)
      and not @endings.any(ending => ending.baker == baker and not ending.is_kept)
  })
}

pub fn Notebook.letters_about(self, fault: Fault) -> List<Letter> {
  @letters.filter(letter => letter.fault == fault)
}

pub fn Notebook.searches_for(self, number: Int) -> List<Search> {
  @searches.filter(search => search.number == number)
}

pub fn Notebook.fault_behind(self, number: Int) -> Fault {
  @letters.first_where(letter => letter.number == number)?.fault else panic("no complaint {number}")
}

fn Notebook.read_report(edit self, report: Str) {
  @week += 1
  expect report.contains("== Friday of week {@week} ==")
  for block in report.split_text("\n\n") {
    for bullet in block.split_text("\n  * ").list()[1..] { @read_bullet(unwrapped(bullet)) }
    if block.starts_with("  * You ") { @read_ending(unwrapped(block)) }
    if block.starts_with("  .-- ") and not block.contains("A note") {
      @read_sheet(unwrapped(block))
    }
  }
}

fn Notebook.read_ending(edit self, text: Str) {
  [baker] = Baker.all.filter(baker => text.ends_with(" your promise to {baker.title}."))
    else panic("no baker: {text}")
  @endings.push(Ending { week: @week, baker, is_kept: text.contains("KEPT") })
}

fn Notebook.read_bullet(edit self, text: Str) {
  if Programmer.all.first_where(who => text.starts_with("{who.title} ")) is some(who) {
    @read_chore(Chore { week: @week, who, text })
    return
  }

  version = if text.starts_with("New customer: ") {
    @disks.size
  } else {
    number_after(" installed 0.", text)
  }

  for baker in Baker.all {
    if text.contains(baker.title) { @runs[baker] = version }
  }
}

fn Notebook.read_chore(edit self, chore: Chore) {
  for part in Part.all {
    if chore.text.contains(" finished {part.name}!") { @finished.push(part) }
    if chore.text.contains(" cleaned up {part.name}.") { @logged.retain(other => other != part) }
  }

  for search in searches_in(chore) {
    @logged.push_unique(search.part)
    @searches.push(search)
  }

  @chores.push(chore)
}

fn Notebook.read_sheet(edit self, text: Str) {
  [from] =
    Baker.all.filter(baker => text.contains(" from {baker.title}")) else panic("unsigned: {text}")
  number = number_after("omplaint ", text)
  if text.contains("A postcard") {
    @postcards.push(Postcard { week: @week, from, number })
    return
  }

  [fault] = Fault.all.filter(fault => text.contains(fault.effect)) else panic("no effect: {text}")
  [seen_in] = Part.all.filter(part => text.contains(" my {part.output} {fault.effect}"))
    else panic("no part: {text}")
  expect number_after("(running 0.", text) == @runs[from]
  expect text.contains("NEW complaint") == @letters_about(fault).is_empty()
  cancels = text.contains("who CANCELS")
  @letters.push(Letter { week: @week, from, number, fault, seen_in, cancels })
}

fn number_after(label: Str, text: Str) -> Int {
  (_, some(rest)) = text.cut_text(label) else panic("no {label} in: {text}")
  rest[..rest.skip(0, ascii_set("0123456789"))].to_int() else panic("no number in: {text}")
}

// Returns the searches that a chore tells of, in order.
fn searches_in(chore: Chore) -> List<Search> {
  if not chore.text.contains(" took up complaint ") { return [] }
  number = number_after("complaint ", chore.text)
  var searches = List<Search>()
  for sentence in chore.text.split_text(". ") {
    words = sentence.words().map(word => word.trim_chars(ascii_set(",.!")))
    (name, finding): (Str, Finding) = match words {
      ["The", "logs", "show", "that", part, "is", "innocent"] => (part, :innocent)
      ["The", "logs", "in", part, "point", "to", lower] => (part, :pointer(part_named(lower)))
      ["The", "mess", "in", part, ..] => (part, :lost)
      ["With", "logging", "in", part, "it", "VANISHED"] => (part, :vanished)
      ["There", "it", "was", "in", part, "FIXED:", ..] => (part, :found)
      else => continue
    }

    searches.push(Search {
      week: chore.week,
      who: chore.who,
      number,
      part: part_named(name),
      finding,
    })
  }

  searches
}
