// Every fault that Crumb can get. A game plants some of them, each at most once.
import ./product { Part }

// Tests find a plain fault easily. A subtle one takes a real bakery's data to show itself. A timing
// fault is the hardest to catch, and logging hides it. `test_chance` is a percentage for one week.
pub table Kind | test_chance: Int {
  plain        | 70
  subtle       | 20
  timing       | 5
}

// `effect` is what a baker sees, and follows a plural such as "my invoices". It hints at the faulty
// part. `cause` is a secret until the fault is fixed, or the game is over.
pub table Fault  | part: Part | kind: Kind | effect: Str                                       | cause: Str {
  short_record   | :storage   | :plain     | "stop dead after 255 letters"                     | "a record's length was kept in a single byte"
  apostrophe     | :storage   | :subtle    | "go blank if anyone is called O'Brien"            | "an apostrophe was taken for the end of the file"
  immortal_row   | :storage   | :subtle    | "come back after I delete them"                   | "deleting a record only wrote down an intention to"
  two_writers    | :storage   | :timing    | "sometimes come out shuffled together"            | "two writers shared one buffer and no lock"
  early_save     | :storage   | :timing    | "sometimes forget the last thing I saved"         | "it said \"Saved!\" before the disk had agreed"
  epoch          | :clock     | :plain     | "are dated 1 January 1970"                        | "a missing time was treated as zero"
  noon           | :clock     | :plain     | "mix up noon and midnight"                        | "twelve hours were added to 12 p.m."
  summer_time    | :clock     | :subtle    | "have been an hour out since the clocks changed"  | "summer time was applied twice, for safety"
  torn_tick      | :clock     | :timing    | "now and then jump back 59 minutes"               | "the hour could turn over between reading it and reading the minute"
  eager_retry    | :network   | :plain     | "arrive at the other shop in triplicate"          | "every message was retried, whether or not it had failed"
  seven_bits     | :network   | :subtle    | "reach the other shop with gâteau spelled gbteau" | "the eighth bit of each byte was left behind"
  overtaking     | :network   | :timing    | "sometimes arrive back to front"                  | "a short packet could overtake a long one"
  hasty_modem    | :network   | :timing    | "sometimes end in NO CARRIER"                     | "the modem hung up a moment before it had finished talking"
  salt_for_sugar | :recipes   | :plain     | "list salt wherever I put sugar"                  | "ingredients were looked up by their first letter"
  dozen          | :recipes   | :plain     | "insist that a dozen is eleven"                   | "a loop over the eggs started at one"
  half_egg       | :recipes   | :subtle    | "call for zero eggs whenever I halve a batch"     | "half an egg was rounded down"
  double_scale   | :recipes   | :timing    | "sometimes double a batch twice"                  | "a quick second click scaled the already scaled recipe"
  float_cents    | :money     | :plain     | "show amounts like $2.9999999998"                 | "cents were kept in floating point"
  stacked_tax    | :money     | :plain     | "charge tax on the tax"                           | "the total was fed back in as a line item"
  refund_sign    | :money     | :subtle    | "count a refund as a sale"                        | "amounts were unsigned, out of optimism"
  lost_payment   | :money     | :timing    | "come up short when both tills ring at once"      | "two tills read the same balance before either wrote it"
  any_password   | :accounts  | :plain     | "open for anyone who leaves the password empty"   | "a password was compared only as far as it had been typed"
  two_daves      | :accounts  | :subtle    | "treat our two Daves as one very busy Dave"       | "first names were assumed to be unique"
  null_surname   | :accounts  | :subtle    | "refuse to believe in our Mrs. Null"              | "the word \"Null\" was taken at its word"
  stale_login    | :accounts  | :timing    | "are sometimes signed by whoever just logged out" | "logging out finished just after the next person logged in"
  month_zero     | :calendar  | :plain     | "are all one month early"                         | "January was month 0 in one place and month 1 in another"
  no_sunday      | :calendar  | :plain     | "go straight from Saturday to Monday"             | "Sunday was both day 0 and day 7, so it was neither"
  leap_day       | :calendar  | :subtle    | "keep mentioning the 30th of February"            | "the leap year rule was written from memory"
  double_booking | :calendar  | :timing    | "sometimes promise one Saturday to two weddings"  | "a day was checked first and reserved afterward"
  fahrenheit     | :ovens     | :plain     | "recommend baking at 662 degrees"                 | "Fahrenheit was converted to Fahrenheit"
  tray_zero      | :ovens     | :plain     | "never mention the bottom tray"                   | "trays were counted from one and stored from zero"
  overnight      | :ovens     | :subtle    | "give overnight loaves minus 16 hours to bake"    | "nobody thought that a bake could cross midnight"
  cold_start     | :ovens     | :timing    | "sometimes say that a cold oven is ready"         | "the thermometer was read before it had answered"
  grams          | :pantry    | :plain     | "assume that I own 40 tons of yeast"              | "grams went in and kilograms came out"
  newest_first   | :pantry    | :plain     | "save the oldest milk for last"                   | "the queue was a stack"
  flour_twice    | :pantry    | :subtle    | "think that Flour and flour are different things" | "names were compared with their capitals on"
  last_sack      | :pantry    | :timing    | "sometimes count on minus one sack of flour"      | "two bakers could both take the last sack"
  icing_note     | :orders    | :plain     | "want \"Happy Birthday NAME HERE\" piped on every cake" | "the sample text was never replaced"
  cancel_next    | :orders    | :plain     | "cancel the cake below the one I picked"          | "the heading was counted as a row"
  tenth_tier     | :orders    | :subtle    | "put tier 10 of a wedding cake under tier 2"      | "numbers were sorted alphabetically"
  twin_cakes     | :orders    | :timing    | "sometimes ask for the same cake twice"           | "the button stayed live while the order was being saved"
  page_two       | :invoices  | :plain     | "start adding from zero again on page two"        | "the running total was reset along with the page header"
  rude_test      | :invoices  | :plain     | "are addressed to Mr. Testy McTestface"           | "the test customer was the default customer"
  zero_demand    | :invoices  | :subtle    | "threaten legal action over a debt of $0.00"      | "overdue was tested with >= in place of >"
  same_number    | :invoices  | :timing    | "sometimes share a serial number"                 | "the counter was read, admired, and only then increased"
  alphabet_route | :vans      | :plain     | "visit the streets in alphabetical order"         | "the route was sorted by the wrong column"
  null_island    | :vans      | :plain     | "send the van to the Gulf of Guinea"              | "an unknown address was given latitude 0 and longitude 0"
  one_way        | :vans      | :subtle    | "take the river for a short cut"                  | "anything long and thin on the map was a road"
  early_van      | :vans      | :timing    | "sometimes send the van off before the cake is in it" | "loading and leaving ran side by side"
}
