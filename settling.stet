// Walks a revision's payment steps in a safe order, one answer at a time.

pub module

import json { Json }
import ./orders { Order }
import ./payments { Request, Reversal }
import ./rates { Rates }
import ./revisions { Confirmation, EditRequest, Revision, is_covered }

pub type Answer = approved | declined

// Save all of this, and then make the reversals. The order alone doesn't say what's owed back.
pub data Outcome { confirmation: Confirmation, reversals: List<Reversal> }

pub type Next = ask(Request) | confirm(Outcome) | fall_back(Outcome)

pub Next is Json { tag = :member("next") }

pub data TooManyAnswers {}

pub TooManyAnswers is Shown {
  fn text(self) -> LogLine { "there are more answers than payment requests" }
}

// Says what to do, given the answers so far, which are in the order of the revision's requests.
pub fn next(revision: Revision, answers: [Answer]) -> Next fails TooManyAnswers {
  claim fails == (answers.size > revision.requests.size)
  claim if succeeds {
    match result {
      :ask(request) => not answers.has(:declined) and revision.requests.get(answers.size) == request
      :confirm(outcome) => answers.size == revision.requests.size
        and answers.all(answer => answer == :approved)
        and identical(outcome.confirmation, revision.revised)
        and outcome.reversals == revision.reversals
      :fall_back(outcome) => answers.has(:declined)
        and identical(outcome.confirmation, revision.fallback)
        and undoes_approved(outcome.reversals, revision.requests, answers)
    }
  }

  if answers.size > revision.requests.size { fail TooManyAnswers {} }
  if answers.has(:declined) {
    reversals = undo(revision.requests, answers)
    return :fall_back(Outcome { confirmation: revision.fallback, reversals })
  }

  if revision.requests.get(answers.size) is some(request) { return :ask(request) }
  :confirm(Outcome { confirmation: revision.revised, reversals: revision.reversals })
}

fn undo(requests: [Request], answers: [Answer]) -> List<Reversal> {
  require answers.size <= requests.size
  claim undoes_approved(result, requests, answers)

  var reversals = List<Reversal>()
  for at, answer in answers {
    if answer == :approved { reversals.push(requests[at].undone()) }
  }

  reversals
}

// Each request that was approved is reversed in full, and nothing else is.
spec fn undoes_approved(reversals: [Reversal], requests: [Request], answers: [Answer]) -> Bool {
  answers.size <= requests.size
    and reversals == range_list(0, answers.size)
      .filter(at => answers[at] == :approved)
      .map(at => requests[at].undone())
}

// Whatever the order and its edits, nothing tells the retailer to release one of its holds before
// every request is approved. In particular, undoing a new hold never names an old one.
pub proof fn holds_outlast_requests(revision: Revision, answers: [Answer]) {
  require answers.size <= revision.requests.size

  claim match next(revision, answers) {
    :ask(_) => true
    :confirm(_) => answers.count(answer => answer == :approved) == revision.requests.size
    :fall_back(outcome) => every reversal in outcome.reversals {
      reversal.action != :release_hold
        or every hold in revision.fallback.order.funding.holds { hold.id != reversal.id }
    }
  }
}

// Whichever order stands is covered to the cent, unless it has no card, or its card has just
// declined as little as is missing.
pub proof fn what_stands_is_covered(
  order: Order,
  request: EditRequest,
  tables: Rates,
  answers: [Answer],
) {
  claim if revisions.revise(order, request, tables) returns revision
      and next(revision, answers) returns step {
    match step {
      :ask(_) => true
      :confirm(outcome) => is_covered(outcome.confirmation, request.now)
      :fall_back(outcome) => is_covered(outcome.confirmation, request.now)
        or (outcome.confirmation.uncovered > 0
          and answers.last() == :declined
          and (order.funding.card is none
            or (next(revision, answers[..answers.size - 1]) is :ask(declined)
              and declined.action != :charge_gift_card
              and declined.amount <= outcome.confirmation.uncovered)))
    }
  }
}
