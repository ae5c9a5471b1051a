// Types a seeded game, for the tests that follow one line by line.
import ./session { Session }

// Types lines that are separated by commas, and returns the last reply. Blank lines are skipped, so
// that lists of lines can be joined.
pub fn type_in(edit session: Session, lines: Str) -> Text {
  var reply = ""
  for line in lines.split(',') {
    if not line.is_blank() { reply = session.respond(line) }
  }

  reply
}

// Returns the last reply of a new game in which these lines are typed.
pub fn last_reply(seed: u32, lines: Str) -> Text {
  var session = Session.new(seed)
  type_in(edit session, lines)
}

// Returns the lines that work this many weeks, with a comma after each.
pub fn weeks(count: Int) -> Text { "next,".repeat(count) }
