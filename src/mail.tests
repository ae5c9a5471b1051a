import ./builds { Symptom }

const sample = Letter {
  week: 3,
  from: :pym,
  version: 0,
  symptom: Symptom { fault: :epoch, trail: [:clock, :calendar, :invoices] },
  mood: :puzzled,
}

test "a letter says where the symptom was seen, and not where it came from" {
  expect body(sample, [])
    == "Dear young people, my invoices are dated 1 January 1970. I expect it's something I did."
}

test "a second letter about the same thing says so, in other words" {
  expect body(sample, [sample])
    == "Dear young people, my invoices are dated 1 January 1970, AGAIN. I have tried dusting it."
}

test "every baker has something to say in every mood" {
  expect not remarks(each(Baker.all), each(Mood.all)).is_empty()
}

test "each baker has their own words for a promise that's kept, and for one that's broken" {
  notes = Baker.all.flat_map(baker => ["{delight(baker)}", "{reproach(baker)}"])
  expect Set.of(notes).size == 2 * Baker.all.size
}
