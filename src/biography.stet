// The part of the final review that tells each bug's life story.
import ./bakers
import ./builds { Symptom }
import ./complaints
import ./faults { Fault }
import ./game { Game }
import ./product
import ./prose { heading, paragraph, sentence }
import ./release_notes { version_name }
import ./verdict { ReviewCopy }
import ./workshop { Bug, Method }

// `sent` is none if nothing was ever released.
pub fn page(game: Game, sent: ReviewCopy?) -> Text {
  bugs = game.workshop.bugs
  reported = complaints.reported_faults(game.market)
  unheard = bugs.count(bug => bug.fix is none and not reported.has(bug.fault))
  var page = heading("The lives of the bugs")
  page.add(
    paragraph(
      "Born: {bugs.size}. Fixed: {bugs.count(bug => bug.fix is not none)}. "
        + "Alive, and never even suspected: {unheard}."
    )
  )
  for at, bug in bugs {
    page.add("\n" + paragraph(title(bug), "Bug {at + 1}: ", "  "))
    page.add(paragraph(story(game, bug, sent), "  ", "  "))
  }

  page
}

fn title(bug: Bug) -> Text { sentence("in {bug.fault.part.name}, {bug.fault.cause}") }

fn story(game: Game, bug: Bug, sent: ReviewCopy?) -> Text {
  fault = bug.fault
  sentences = [birth(game, bug)][..]
    + travels(game, fault)
    + notoriety(game, fault)
    + pursuit(game, fault)
    + [fate(bug, sent)]
    + afterlife(game, bug)
  sentences.join(" ")
}

fn birth(game: Game, bug: Bug) -> Text {
  circumstances = match bug.origin {
    :prototype => "during your famous weekend"
    :building(stamp, part) if part == bug.fault.part => "in week {stamp.week}, to {stamp.who.title}"
    :building(stamp, part) =>
      "in week {stamp.week}, when {stamp.who.title} bent the code to fit {part.name}"
    :cleaning(stamp) => "in week {stamp.week}, while {stamp.who.title} was only tidying up"
    :fixing(stamp, parent) => {
      at = game.workshop.bugs.find_where(other => other.fault == parent) else panic("it was fixed")
      "in week {stamp.week}, out of {stamp.who.title}'s fix for bug {at + 1}"
    }
  }

  "A {bug.fault.kind.name} fault, born {circumstances}."
}

fn travels(game: Game, fault: Fault) -> List<Text> {
  var shipped = List<Int>(), hidden = List<Int>()
  for version, release in game.market.releases {
    if not release.build.faults.has(fault) { continue }
    shipped.push(version)
    if release.build.hides(fault) { hidden.push(version) }
  }

  if shipped.is_empty() { return [] }
  disguise = if hidden.is_empty() { "" } else { ", and hid behind logging in {versions(hidden)}" }
  ["It went out in {versions(shipped)}{disguise}."]
}

fn versions(numbers: [Int]) -> Text {
  if numbers is [first, _, .., last] and last - first == numbers.size - 1 {
    return "{version_name(first)} to {version_name(last)}"
  }

  prose.listing(numbers.map(number => version_name(number)))
}

fn notoriety(game: Game, fault: Fault) -> List<Text> {
  letters = complaints.letters_about(game.market, fault)
  first = letters.first() else return ["Nobody ever wrote about it."]
  number = complaints.number_of(game.market, fault)
  var sentences: List<Text> = [
    "In week {first.week} it surfaced {route(first.symptom)}, as complaint {number}.",
  ]
  lost = letters.filter(letter => letter.mood == :leaving).map(letter => letter.from)
  if letters.size > 1 { sentences.push("It inspired {letters.size} letters.") }
  if not lost.is_empty() {
    sentences.push("It was the last straw for {bakers.titles(lost)}.")
  }

  sentences
}

fn route(symptom: Symptom) -> Text {
  if symptom.trail.size == 1 { return "at home" }
  between = symptom.trail[1..symptom.trail.size - 1]
  detour = if between.is_empty() { "" } else { ", by way of {product.names(between)}" }
  "in {symptom.seen_in().name}{detour}"
}

fn pursuit(game: Game, fault: Fault) -> List<Text> {
  var sentences = List<Text>()
  for entry in game.diary {
    :worked(who, :investigated(quarry, looks)) = entry.event else continue
    if quarry != fault { continue }
    for look in looks {
      searched = "{who.title} searched {look.part.name} in week {entry.week}"
      match look.clue {
        :vanished => sentences.push("It held its breath while {searched}.")
        :innocent => sentences.push("{searched}, where it wasn't.")
        :got_lost => sentences.push("{searched}, and got lost.")
        :comes_from(_) | :solved => {}
      }
    }
  }

  sentences
}

table cause_of_death(method: Method) -> Str {
  :tests     => "caught it with a test"
  :cleanup   => "swept it up by accident"
  :complaint => "tracked it down"
}

fn fate(bug: Bug, sent: ReviewCopy?) -> Text {
  if bug.fix is some(fix) {
    return "{fix.stamp.who.title} {cause_of_death(fix.method)} in week {fix.stamp.week}."
  }

  if sent is some(disk) and disk.build.faults.has(bug.fault) {
    state = if disk.build.hides(bug.fault) { ", asleep under the logging" } else { "" }
    return "It's ALIVE in {disk.version}{state}."
  }

  "It's still ALIVE, on a hard disk above the laundry."
}

fn afterlife(game: Game, bug: Bug) -> List<Text> {
  hosts = game.market.subscribers().filter(baker => game.market.runs(baker, bug.fault))
  if bug.fix is none or hosts.is_empty() { return [] }
  ["It lives on in the old copies run by {bakers.titles(hosts)}."]
}
