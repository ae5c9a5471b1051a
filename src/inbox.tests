import ./notebook { Notebook }
import ./product { Part }
import ./reading { dependents, unwrapped }
import ./screens
import ./session { Session }
import ./typing { type_in, weeks }

test "the inbox says of each complaint just what the letters and reports have shown" (seed: u32) {
  set_time_limit(120s)
  links = reading.links_on_map(screens.map(Game.new(seed).workshop))
  above = Map.of(Part.all, part => (part, dependents(links, part)))
  _ = notebook.follow(seed, (_, notes, game) => {
    var entries = List<Text>()
    for number in Set.of(notes.letters.map(letter => letter.number)) {
      fault = notes.fault_behind(number)
      advice = expected_outlook(notes, number, above) else continue
      letters = notes.letters_about(fault)
      sightings = Part.all.filter(part => letters.any(letter => letter.seen_in == part))
      count = letters.size.with_noun("letter", "letters")
      entries.push(
        "{number}. \"...{fault.effect}\": {count}, about {product.names(sightings)}. {advice}"
      )
    }

    listed = unwrapped(page(game)).cut_text(" A timing fault vanishes whenever").0
    expect listed
      == if entries.is_empty() {
        "There are no complaints waiting. Enjoy it."
      } else {
        entries.join(" ")
      }
  })
}

// `above` has each part's dependents. Returns none if the complaint is closed.
fn expected_outlook(notes: Notebook, number: Int, above: Map<Part, Set<Part>>) -> Text? {
  fault = notes.fault_behind(number)
  letters = notes.letters_about(fault)
  if notes.fix_of(fault) is not none {
    if notes.disks[notes.disks.size - 1].faults.has(fault) {
      return "Fixed, but that helps nobody until you ship."
    }

    waiting = notes.subscribers().filter(baker => {
      notes.is_exposed(baker, fault) and letters.any(letter => letter.from == baker)
    })

    if waiting.is_empty() { return none }
    return "Fixed and posted, but not installed by {bakers.titles(waiting)}. Assign it for a house call."
  }

  var affected = letters.map(letter => letter.seen_in), cleared = List<Part>(), has_vanished = false
  for search in notes.searches_for(number) {
    match search.finding {
      :innocent => cleared.push(search.part)
      :pointer(lower) => affected.push(lower)
      :vanished => {
        affected.push(search.part)
        has_vanished = true
      }
      :lost | :found => {}
    }
  }

  suspects =
    Part.all.filter(part => not cleared.has(part) and affected.all(other => above[part].has(other)))
  "{if has_vanished { "It VANISHED, so it's a timing fault. " } else { "" }}It's in {product.names(suspects, "or")}."
}

test "the inbox ends with advice on timing faults only once one has vanished" {
  var session = Session.new(1)
  expect unwrapped(type_in(edit session, "ship, {weeks(5)} ship, {weeks(2)} inbox"))
    .ends_with(`in triplicate": 1 letter, about money. It's in clock, network or money.`)
  expect unwrapped(type_in(edit session, "priya complaint 2, next, inbox")).ends_with(
    "A timing fault vanishes whenever someone investigates. Tests can corner it in its own part, "
      + "once cleanup has taken any logging out of there. Or ship with the logging in, and hope."
  )
}
