// A radio call from the officer to a ship.
import ../rules/vessel { Vessel }
import ../rules/voyage { Advice, Order }

const position_reply_seconds = 30

// This is longer than the slowest ship takes to answer.
const patience_seconds = 150

// A call with no advice asks for her position.
pub data Call { to: Vessel, sent: Int, advice: Advice?, is_answered: Bool = false }

pub type Status = waiting | answered | unanswered

pub fn Call.order(self) -> Order? { Order(try @advice, @to.kind, @sent) }

// When the answer comes, if there is one.
pub fn Call.answer_due(self) -> Int { @order()?.starts else (@sent + position_reply_seconds) }

pub fn Call.status(self, now: Int) -> Status {
  if @is_answered { return :answered }
  if now < @sent + patience_seconds { :waiting } else { :unanswered }
}
