// The customers' letters, each in its writer's own voice.
import ./bakers { Baker }
import ./complaints
import ./faults { Fault }
import ./market { Letter, Market, Mood }
import ./promise_rules
import ./prose { dollars, paragraph }
import ./release_notes { version_name }

table greeting(baker: Baker) -> Str {
  :pym      => "Dear young people,"
  :gus      => "Hey Crumb,"
  :colonel  => "Sirs,"
  :agnes    => "Peace be with you, but"
  :thierry  => "Messieurs-dames,"
  :moonbeam => "Greetings, fellow travelers. I sense that"
  :okafor   => "I can report, from a sample of forty, that"
  :sal      => "A funny thing:"
  :timmy    => "Dear computer people,"
  :voss     => "WHEREAS I have paid in full,"
}

// A baker takes these closing lines in turn.
table remarks(baker: Baker, mood: Mood) -> List<Text> {
  :pym      | :puzzled => ["I expect it's something I did.", "I have tried dusting it.", "My nephew has looked, and now it also beeps."]
  :pym      | :furious => ["I am not cross. I am disappointed.", "I have said a word that I last used in 1956."]
  :pym      | :leaving => ["I have gone back to my pencil. No bun is enclosed."]
  :gus      | :puzzled => ["Kind of metal, but no.", "Is that a feature?", "I hit it, and that didn't help."]
  :gus      | :furious => ["I GET UP AT THREE FOR THIS.", "WE ARE WRITING A SONG ABOUT YOU."]
  :gus      | :leaving => ["I HAVE BAKED YOUR DISK. IT CAME OUT BETTER."]
  :colonel  | :puzzled => ["See to it.", "I expect a name by Monday.", "This never happened with carbon paper."]
  :colonel  | :furious => ["I have been shelled with more consideration.", "A copy of this goes to The Times."]
  :colonel  | :leaving => ["The machine has been taken outside and dealt with."]
  :agnes    | :puzzled => ["We are treating it as a trial.", "We have lit a small candle.", "It is a mystery, and not one of ours."]
  :agnes    | :furious => ["Sister Ruth broke nine years of silence over it.", "We now pray for you by name."]
  :agnes    | :leaving => ["We forgive you. We also cancel."]
  :thierry  | :puzzled => ["Is this the local humor?", "In Lyon this would be illegal.", "I shrug, but I suffer."]
  :thierry  | :furious => ["Even the butter is ashamed.", "I have wept into the brioche, and it is now too salty."]
  :thierry  | :leaving => ["It is finished between us. Keep the mouse mat."]
  :moonbeam | :puzzled => ["Is the computer a Gemini?", "I have put a crystal on the modem.", "The sourdough senses it too."]
  :moonbeam | :furious => ["I have had to meditate TWICE.", "Your aura is the color of a dial tone."]
  :moonbeam | :leaving => ["I release you, with love, into the compost."]
  :okafor   | :puzzled => ["A graph is attached.", "The control bakery is unaffected.", "Further study is needed, by you."]
  :okafor   | :furious => ["My anger is now statistically significant.", "See my earlier letters, which I have had bound."]
  :okafor   | :leaving => ["The trial has been halted on ethical grounds."]
  :sal      | :puzzled => ["I'm sure it's a misunderstanding.", "My accountant is a nervous man.", "I mention it as a friend."]
  :sal      | :furious => ["Nice little studio. Above a laundry, isn't it?", "My cousins would like to meet the programmer."]
  :sal      | :leaving => ["We never did business. Enjoy the enclosed fish."]
  :timmy    | :puzzled => ["Grandma made me write.", "Have you tried writing tests?", "I drew you a picture of it."]
  :timmy    | :furious => ["I am doing you for show and tell.", "Grandma taught me a new word for you."]
  :timmy    | :leaving => ["I wrote my own over the weekend. Bye."]
  :voss     | :puzzled => ["Kindly remedy this.", "All rights are reserved.", "This letter took six billable minutes."]
  :voss     | :furious => ["Preserve all documents.", "Govern yourselves accordingly."]
  :voss     | :leaving => ["The contract is void. The enclosed eclair is Exhibit A."]
}

table praise(baker: Baker) -> Str {
  :pym      => "Aren't you clever? A bun is enclosed."
  :gus      => "YOU RULE."
  :colonel  => "Adequate. Carry on."
  :agnes    => "We have reported it to the bishop as a miracle."
  :thierry  => "I am almost not unhappy."
  :moonbeam => "I knew that the crystal would work."
  :okafor   => "The result has been replicated."
  :sal      => "I owe you a favor. Anyone you like."
  :timmy    => "I could have fixed it faster."
  :voss     => "Thank you, without prejudice."
}

// What a baker says of a promise that's kept.
table delight(baker: Baker) -> Str {
  :pym      => "Just when you said! I have told the whole bus."
  :gus      => "ON TIME. WE ARE NAMING A LOAF AFTER YOU."
  :colonel  => "Objective taken on schedule. You will be mentioned in dispatches."
  :agnes    => "We know how hard a vow can be. This is from the roof fund."
  :thierry  => "You were punctual. I have had to sit down."
  :moonbeam => "It has manifested, and with Mercury in retrograde too."
  :okafor   => "Software that arrives on time is an outlier. I shall publish."
  :sal      => "I like people who keep their word. Don't count it here."
  :timmy    => "You did your homework! Grandma says this is not from my college money."
  :voss     => "Performance having been rendered, consideration is enclosed."
}

// What a baker says of a promise that's broken.
table reproach(baker: Baker) -> Str {
  :pym      => "I waited in all Friday, with the good cups out. Please don't call again."
  :gus      => "YOU SAID FRIDAY. THE BAND IS BREAKING UP WITH YOU."
  :colonel  => "The relief column never came. Consider yourselves cashiered."
  :agnes    => "We are used to waiting, but you did give a date. Go in peace, but go."
  :thierry  => "You gave me your word, and it has sunk like a souffle. Adieu."
  :moonbeam => "Time is an illusion, and so was your promise. I am moving on."
  :okafor   => "Your prediction has been falsified. I withdraw from the study."
  :sal      => "We shook hands on it. I'd stay away from windows."
  :timmy    => "You pinky swore. You are not invited to my birthday."
  :voss     => "Time was of the essence. You are in breach, and I am elsewhere."
}

// Returns every letter of complaint so far, under the week that it came in.
pub fn archive(market: Market) -> Text {
  if market.letters.is_empty() { return "Nobody has written yet.\n" }

  var page = ""
  for at, letter in market.letters {
    if at == 0 or market.letters[at - 1].week != letter.week { page.add("\nWeek {letter.week}\n") }
    page.add(complaint(market, at))
  }

  page
}

// `at` is a position in the market's letters.
pub fn complaint(market: Market, at: Int) -> Text {
  letter = market.letters[at]
  earlier = market.letters[..at]
  is_new = complaints.is_new(letter.symptom.fault, earlier)
  number = complaints.number_of(market, letter.symptom.fault)
  label = "{if is_new { "NEW complaint" } else { "Complaint" }} {number}"
  ending = if letter.mood == :leaving { ", who CANCELS" } else { "" }
  sheet(
    "{label}, from {letter.from.title} (running {version_name(letter.version)}){ending}",
    body(letter, earlier),
  )
}

fn body(letter: Letter, earlier: [Letter]) -> Text {
  own = earlier.filter(other => other.from == letter.from)
  lines = remarks(letter.from, letter.mood)
  remark = lines[own.count(other => other.mood == letter.mood) % lines.size]
  symptom = letter.symptom
  is_repeat = own.any(other => other.symptom.fault == symptom.fault)
  trouble =
    "my {symptom.seen_in().output} {symptom.fault.effect}{if is_repeat { ", AGAIN" } else { "" }}"
  "{greeting(letter.from)} {trouble}. {remark}"
}

pub fn thanks(market: Market, baker: Baker, fault: Fault) -> Text {
  number = complaints.number_of(market, fault)
  sheet("A postcard from {baker.title}, about complaint {number}", "It's stopped! {praise(baker)}")
}

pub fn payment(baker: Baker) -> Text {
  sheet("A note from {baker.title}, with {dollars(promise_rules.reward)}", delight(baker))
}

pub fn farewell(baker: Baker) -> Text {
  sheet("A note from {baker.title}, who CANCELS", reproach(baker))
}

fn sheet(title: Str, text: Str) -> Text { "\n  .-- {title}\n" + paragraph(text, "  | ", "  | ") }
