// Helpers for the tests that start from examples/order.json, whose total is 64.13.
import json { Json }
import ./edits { Edit }
import ./funding { Funding, Hold }
import ./money { Money }
import ./orders { Order }
import ./payments { Request, Reversal }
import ./rates { Rates }
import ./revisions { Confirmation, EditRequest, Revision, Verdict }
import ./samples { moment }
import ./settling { Answer, Next, Outcome }

const example_json: [u8] = embed "examples/order.json"

pub data Input is Json { order: Order, rates: Rates, request: EditRequest }

// It's the 7th at 12:00, and a new hold would last until the 14th at 12:00. The order ships by the
// 9th, but its hold of 48.30 expires on the 8th. Its edits take the total to 73.53.
pub fn example() -> Input { json.decode_strict<Input>(example_json) }

// The example with only those edits, and by default with a hold that lasts until after it ships.
pub fn with_edits(
  changes: [Edit],
  ships_by: Str = "09T17:00:00",
  hold_expires: Str = "14T09:00:00",
) -> Input {
  var input = example()
  input.order.ships_by = january(ships_by)
  input.order.funding.holds[0].expires = january(hold_expires)
  input.request.edits = changes
  input
}

// A time in January 2027, such as "07T12:00:00".
pub fn january(day_and_time: Str) -> Moment { moment("2027-01-{day_and_time}Z") }

pub fn Input.revised(self) -> Revision { @revised_by(@request.edits) }

pub fn Input.revised_by(self, changes: [Edit]) -> Revision {
  revisions.revise(@order, EditRequest { ..@request, edits: changes }, @rates)
}

pub fn Input.verdicts(self) -> List<Verdict> { @revised().verdicts }

pub fn Input.next(self, answers: [Answer]) -> Next { settling.next(@revised(), answers) }

// The fallback to the original order, with that as its only hold.
pub fn Input.covered_by(self, only: Hold, reversals: [Reversal]) -> Next {
  order = Order { ..@order, funding: Funding { ..@order.funding, holds: [only] } }
  confirmation = Confirmation { order, total: 64.13, cover_until: order.ships_by, uncovered: 0 }
  :fall_back(Outcome { confirmation, reversals })
}

pub fn hold(id: Str, amount: Money) -> Request { Request { action: :hold_card, id, amount } }
pub fn charge(id: Str, amount: Money) -> Request { Request { action: :charge_card, id, amount } }

pub fn from_gift_card(amount: Money) -> Request {
  Request { action: :charge_gift_card, id: "gift-1", amount }
}

pub fn to_gift_card(amount: Money) -> Reversal {
  Reversal { action: :refund_gift_card, id: "gift-1", amount }
}

pub fn release(amount: Money) -> Reversal {
  Reversal { action: :release_hold, id: "hold-1", amount }
}
