import ./reading { unwrapped }
import ./screens
import ./typing { last_reply }

test "every command and part can be typed in full" {
  for verb in Verb.all { expect parse(verb.name) == :plain(verb) }
  for who in Programmer.all {
    for part in Part.all {
      expect parse("{who.name} features {part.name}") == :assign([who], :features(part))
      expect parse("{who.name} tests {part.name}") == :assign([who], :tests(part))
      expect parse("{who.name} cleanup {part.name}") == :assign([who], :cleanup(part))
    }
  }
}

test "case and spacing don't matter, and words can be cut short" {
  expect parse("  MINA \t feature Inv ") == :assign([:mina], :features(:invoices))
  expect parse("all f") == :assign([:mina, :otto, :priya], :features(none))
  expect parse("n") == :plain(:next)
}

test "a word that's unknown, ambiguous or left over is refused" {
  expect parse(each("", "dance", "m", "nextt")) fails :unknown_command
  expect parse(each("mina", "mina naps")) fails :unknown_job
  expect parse(each("mina features o", "mina features 1")) fails :unknown_part
  expect parse(each("next 5", "mina features money now")) fails :extra_words
}

test "a complaint may have a number, and then a hunch" {
  expect parse("otto complaints") == :assign([:otto], :complaints(none))
  expect parse("otto complaint 3") == :assign([:otto], :complaints(Lead { number: 3 }))
  expect parse(each("otto complaint 3 in clock", "o co 3 clock"))
    == :assign([:otto], :complaints(Lead { number: 3, hunch: :clock }))
  expect parse(
    each("otto complaint clock", "otto complaint 99999999999999999999")
  ) fails :not_a_number
  expect parse("otto complaint 3 in") fails :unknown_part
}

test "a delivery takes no target" {
  expect parse(each("otto deliver", "O D")) == :deliver([:otto])
  expect parse("all deliver") == :deliver([:mina, :otto, :priya])
  expect parse("otto deliver thierry") fails :extra_words
}

test "a single letter still means a programmer, or all of them" {
  expect parse("p t") == :assign([:priya], :tests(none))
  expect parse("a t") == :assign([:mina, :otto, :priya], :tests(none))
  expect parse("d") == :plain(:deal)
}

// Returns the words that the game offers in its reply to this line.
fn offered_for(line: Str) -> List<Text> {
  reply = unwrapped(last_reply(1, line))
  (_, some(choices)) = reply.cut_text("? There's ") else panic("no choices in: {reply}")
  choices.trim_suffix(".").replace(" and ", ", ").split_text(", ").map(word => "{word}")
}

test "advice offers just the words that are understood there" {
  expect offered_for("otto dance") == JobName.all.map(job => "{job.name}")
  expect offered_for("otto tests dance") == Part.all.map(part => "{part.name}")
}

test "the help names every command and every job" {
  help = screens.help()
  words = help.words().map(word => word.trim_chars(ascii_set(",.")))
  for word in first_words() { expect words.has(word) }
  for job in JobName.all { expect help.contains("\n  WHO {job.name} ") }
}
