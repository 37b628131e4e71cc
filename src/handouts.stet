// A riddle as it's handed out. Its page, its key and the printed words are all made from one
// Handout, so they agree on its name and its extra question.
import ./extras { Extra }
import ./maker { Order }
import ./riddles { Riddle }

// Whether the teacher asked for an extra question, and what came of that.
pub type ExtraOutcome = not_wanted | not_possible | found(Extra)

// `name` tells it from all others, on its pages and in its files' names.
pub data Handout { name: Text, riddle: Riddle, extra: ExtraOutcome = :not_wanted }

pub fn prepare(order: Order, wants_extra: Bool = false) -> Handout {
  riddle = maker.make(order)
  if not wants_extra { return Handout { name: order.name(), riddle } }

  extra: ExtraOutcome = if extras.find(riddle) is some(found) {
    :found(found)
  } else {
    :not_possible
  }

  Handout { name: "{order.name()}-x", riddle, extra }
}
