// What the player is told of a line that isn't understood, or a move that isn't allowed.
import ./commands { Mistake }
import ./game { Refusal }
import ./product { Part }
import ./prose { paragraph }

pub fn advice(mistake: Mistake) -> Text {
  paragraph(match mistake {
    :unknown_command => `That isn't a command. Type "help" to see them.`
    :unknown_job => "Which job? There's {prose.listing(commands.job_names())}."
    :unknown_part => "Which part? There's {product.names(Part.all)}."
    :not_a_number => `Name a complaint by its number, as in "priya complaint 2".`
    :extra_words => `That command has too many words. Type "help" to see how it goes.`
  })
}

pub fn explanation(reason: Refusal) -> Text {
  paragraph(match reason {
    :already_finished(part) => "The {part.name} part is finished already."
    :blocked(part, blockers) => "Work on {part.name} has to wait for {product.names(blockers)}."
    :not_started(part) => "There's no code in {part.name} yet."
    :no_such_complaint => `There's no such complaint. Type "inbox" to see them.`
    :fix_not_shipped => "That one is fixed, but there's nothing to give them until you ship."
    :complaint_closed => "That complaint is closed."
    :no_cash_for_payroll => `You can't pay for another week. Type "launch".`
    :unfinished => `Crumb isn't finished. You can "ship" what there is, or "quit".`
    :no_cash_for_postage => "You can't afford the stamps."
    :postage_takes_wages => "The stamps would leave too little for next week's wages."
    :already_shipped => "You've shipped once this Friday, and the post office has closed."
    :no_request => "Nobody is waiting for an answer."
    :nothing_to_deliver => "There's nothing to deliver yet."
    :too_many_couriers => "One person can carry a disk."
  })
}
