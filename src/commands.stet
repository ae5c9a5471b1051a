// Reads a line that the player typed.
import ./jobs { Job, Lead }
import ./product { Part }
import ./team { Programmer }

pub type Command = assign(List<Programmer>, Job) | deliver(List<Programmer>) | plain(Verb)

// The commands that are a single word.
pub type Verb =
  | next
  | ship
  | deal
  | launch
  | status
  | map
  | inbox
  | letters
  | customers
  | releases
  | help
  | quit

pub type Mistake = unknown_command | unknown_job | unknown_part | not_a_number | extra_words

// Capitals and extra spaces are ignored, and any word may be cut short while it's unambiguous.
pub fn parse(line: Str) -> Command {
  lowered = line.lower_ascii()
  words = lowered.words().list()
  first = words.first() else fail Mistake.unknown_command
  name = expand(first, first_words()) else fail Mistake.unknown_command
  if Verb.from_name(name) is some(verb) {
    if words.size > 1 { fail Mistake.extra_words }
    return :plain(verb)
  }

  team: List<Programmer> = if Programmer.from_name(name) is some(who) {
    [who]
  } else {
    Programmer.all
  }

  parse_order(team, words[1..])
}

fn first_words() -> List<Text> {
  Verb.all.map(verb => "{verb.name}") + Programmer.all.map(who => "{who.name}") + ["all"]
}

type JobName = features | tests | cleanup | complaints | deliver

pub fn job_names() -> List<Text> { JobName.all.map(job => "{job.name}") }

fn parse_order(team: [Programmer], words: [Str]) -> Command {
  first = words.first() else fail Mistake.unknown_job
  name = expand(first, job_names()) else fail Mistake.unknown_job
  match JobName.from_name(name) else panic("the name is one of the jobs'") {
    :features => :assign(team, :features(parse_part(words[1..])))
    :tests => :assign(team, :tests(parse_part(words[1..])))
    :cleanup => :assign(team, :cleanup(parse_part(words[1..])))
    :complaints => :assign(team, :complaints(parse_lead(words[1..])))
    :deliver => if words.size == 1 { :deliver(team) } else { fail Mistake.extra_words }
  }
}

// Reads "3", "3 clock" or "3 in clock", or nothing.
fn parse_lead(words: [Str]) -> Lead? {
  first = words.first() else return none
  number = first.to_int() else fail Mistake.not_a_number
  if words is [_, "in"] { fail Mistake.unknown_part }
  Lead { number, hunch: parse_part(if words is [_, "in", ..] { words[2..] } else { words[1..] }) }
}

// Reads a part's name, which may be left out.
fn parse_part(words: [Str]) -> Part? {
  first = words.first() else return none
  if words.size > 1 { fail Mistake.extra_words }
  name = expand(first, Part.all.map(part => "{part.name}")) else fail Mistake.unknown_part
  Part.from_name(name)
}

// Returns the only name that begins with this word.
fn expand(word: Str, names: [Text]) -> Text? {
  [name] = names.filter(name => name.starts_with(word)) else return none
  name
}
