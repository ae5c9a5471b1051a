// Reads the game's pages as a player would, for the tests that check what's printed.
import ./product { Link, Part }

// Undoes the wrapping of lines, and the margin of a letter.
pub fn unwrapped(page: Str) -> Text { page.replace("\n  | ", " ").words().list().join(" ") }

// Returns the words as they should read at the end of a sentence.
pub fn with_one_stop(words: Str) -> Text { "{words.trim_suffix(".")}." }

pub fn part_named(name: Str) -> Part { Part.from_name(name) else panic("not a part: {name}") }

// Returns what each row of the map has under this heading, from there to the end of its line.
pub fn map_column(page: Str, heading: Str) -> Map<Part, Text> {
  lines = page.lines()
  top = lines.find_where(line => line.starts_with("PART ")) else panic("no map in: {page}")
  left = lines[top].find_bytes(heading) else panic("no {heading} in: {page}")
  var cells = Map<Part, Text>()
  for line in lines[top + 1..top + 1 + Part.all.size] {
    part = part_named(line.cut(' ').0)
    cells[part] = line[min(left, line.size)..]
  }

  cells
}

pub fn links_on_map(page: Str) -> Set<Link> {
  var links = Set<Link>()
  for user, cell in map_column(page, "RELIES ON") {
    for name in cell.replace(" and ", " ").words() {
      links.add(Link { user, used: part_named(name) })
    }
  }

  links
}

// Works out from the links alone which parts depend on this one, including itself.
pub fn dependents(links: Set<Link>, base: Part) -> Set<Part> {
  var found = Set.of([base])
  for _ in Part.all {
    for link in links {
      if found.has(link.used) { found.add(link.user) }
    }
  }

  found
}
