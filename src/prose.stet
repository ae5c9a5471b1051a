// Helpers for writing English that fits a terminal.
import unicode/wrapping

const page_width = 78

// Fills lines with the text's words. The first begins with `lead`, and the rest with `indent`.
pub fn paragraph(text: Str, lead: Str = "", indent: Str = "") -> Text {
  width = F64(page_width - max(lead.size, indent.size))
  var page = ""
  for at, row in wrapping.at_spaces(
    text.replace("\n", " "),
    width,
    word => F64(word.char_count()),
  ) {
    page.add("{if at == 0 { lead } else { indent }}{row}\n")
  }

  page
}

pub fn bullet(text: Str) -> Text { paragraph(text, "  * ", "    ") }

pub fn heading(title: Str) -> Text { "\n{"== {title} ".pad_end(page_width, '=')}\n" }

pub fn dollars(amount: Int) -> Text { "${amount.with_commas()}" }

// Ends the text with a full stop. An abbreviation's own stop serves for both.
pub fn sentence(text: Str) -> Text {
  if text.ends_with(".") { text } else { "{text}." }
}

// Joins the items as in "a, b and c".
pub fn listing(items: [Text], conjunction: Str = "and") -> Text {
  last = items.last() else return ""
  if items.size == 1 { return last }
  "{items[..items.size - 1].join(", ")} {conjunction} {last}"
}

expect paragraph("a ".repeat(39), "* ", "  ") == "* {"a ".repeat(37)}a\n  a\n"
expect listing(["a"]) == "a"
expect listing(["a", "b", "c"], "or") == "a, b or c"
