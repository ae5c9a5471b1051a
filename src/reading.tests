// Reads the game's pages as a player would, for the tests that check what's printed.
import ./product { Link, Part }

// Undoes the wrapping of lines, and the margin of a letter.
pub fn unwrapped(page: Str) -> Text { page.replace("\n  | ", " ").words().list().join(" ") }

// Returns what each row of the map has under this heading, from there to the end of its line.
pub fn map_column(page: Str, heading: Str) -> Map<Part, Text> {
  lines = page.lines()
  top = lines.find_where(line => line.starts_with("PART ")) else panic("no map in: {page}")
  left = lines[top].find_bytes(heading) else panic("no {heading} in: {page}")
  var cells = Map<Part, Text>()
  for line in lines[top + 1..top + 1 + Part.all.size] {
    part = Part.from_name(line.cut(' ').0) else panic("not a part's row: {line}")
    cells[part] = line[min(left, line.size)..]
  }

  cells
}

pub fn links_on_map(page: Str) -> Set<Link> {
  var links = Set<Link>()
  for user, cell in map_column(page, "RELIES ON") {
    for name in cell.replace(" and ", " ").words() {
      links.add(Link { user, used: Part.from_name(name) else panic("not a part: {name}") })
    }
  }

  links
}
