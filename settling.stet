// Walks a revision's payment steps in a safe order, one answer at a time.

pub module

import json { Json }
import ./orders { Order }
import ./payments { Plan, Request, Reversal, gives_back_both }
import ./rates { Rates }
import ./revisions { Confirmation, EditRequest, Revision, is_covered }

pub type Answer = approved | declined

// Save all of this, and then make the reversals. The order alone doesn't say what's owed back.
pub data Outcome { confirmation: Confirmation, reversals: List<Reversal> }

pub type Next = ask(Request) | confirm(Outcome) | fall_back(Outcome)

pub Next is Json { tag = :member("next") }

pub data TooManyAnswers {}

pub TooManyAnswers is Shown {
  fn text(self) -> LogLine { "there are more answers than payment requests" }
}

// Says what to do, given the answers so far, which are in the order that it asked.
pub fn next(revision: Revision, answers: [Answer]) -> Next fails TooManyAnswers {
  // Rule 16 in NOTES.md is `follows_decline`.
  claim if answers.find(:declined) is some(at) and at < revision.requests.size {
    later = answers[at + 1..]
    fails == (later.size > (plan_after(revision, at)?.requests.size else 0))
      and if succeeds { follows_decline(result, revision, at, later) }
  } else {
    fails == (answers.size > revision.requests.size)
      and if succeeds {
        match result {
          :ask(request) => revision.requests.get(answers.size) == request
          :confirm(outcome) => answers.size == revision.requests.size
            and answers.all(answer => answer == :approved)
            and identical(outcome.confirmation, revision.revised)
            and outcome.reversals == revision.reversals
          :fall_back(_) => false
        }
      }
  }

  if answers.find(:declined) is some(at) and at < revision.requests.size {
    return after_decline(revision, at, answers[at + 1..])
  }

  if answers.size > revision.requests.size { fail TooManyAnswers {} }
  if revision.requests.get(answers.size) is some(request) { return :ask(request) }
  :confirm(Outcome { confirmation: revision.revised, reversals: revision.reversals })
}

// The request at that position was declined, and `later` are the answers since.
fn after_decline(revision: Revision, at: Size, later: [Answer]) -> Next fails TooManyAnswers {
  require at < revision.requests.size

  undone = revision.requests[..at].map(request => request.undone())
  if plan_after(revision, at) is some(plan) {
    if later.size > plan.requests.size { fail TooManyAnswers {} }
    if plan.requests.get(later.size) is some(request) { return :ask(request) }
    if not later.has(:declined) {
      order = Order { ..revision.fallback.order, funding: plan.funding }
      return :fall_back(Outcome {
        confirmation: Confirmation { ..revision.fallback, order, uncovered: 0 },
        reversals: payments.combined(undone, plan.reversals),
      })
    }
  } else if not later.is_empty() {
    fail TooManyAnswers {}
  }

  :fall_back(Outcome { confirmation: revision.fallback, reversals: undone })
}

// The plan for the fallback, unless it would ask the card for as much as it has just declined.
fn plan_after(revision: Revision, at: Size) -> read Plan? {
  require at < revision.requests.size

  declined = revision.requests[at]
  plan = try revision.fallback_plan
  is_hopeless = declined.action != :charge_gift_card
    and plan.requests.any(request => request.amount >= declined.amount)
  if is_hopeless { none } else { plan }
}

// The original order stands, and each request that was approved before the decline is reversed in
// full. Its funding only changes once the fallback's own plan is approved.
spec fn follows_decline(step: Next, revision: Revision, at: Size, later: [Answer]) -> Bool {
  if at >= revision.requests.size { return false }
  undone = revision.requests[..at].map(request => request.undone())
  match step {
    :ask(request) =>
      later.is_empty() and plan_after(revision, at) is some(plan) and plan.requests == [request]
    :confirm(_) => false
    :fall_back(outcome) => if plan_after(revision, at) is some(plan) and not later.has(:declined) {
      order = Order { ..revision.fallback.order, funding: plan.funding }
      later.size == plan.requests.size
        and identical(outcome.confirmation, Confirmation {
          ..revision.fallback,
          order,
          uncovered: 0,
        })
        and gives_back_both(outcome.reversals, undone, plan.reversals)
    } else {
      identical(outcome.confirmation, revision.fallback) and outcome.reversals == undone
    }
  }
}

// Rule 13 in NOTES.md: nothing tells the retailer to release one of the order's holds before every
// request for the order that stands is approved. In particular, undoing a new hold never names an
// old one.
pub proof fn holds_outlast_requests(revision: Revision, answers: [Answer]) {
  claim if next(revision, answers) returns step {
    match step {
      :ask(_) => true
      :confirm(_) => answers.count(answer => answer == :approved) == revision.requests.size
      :fall_back(outcome) => (revision.fallback_plan is some(plan)
          and (plan.requests.is_empty() or answers.last() == :approved)
          and outcome.confirmation.order.funding == plan.funding)
        or every reversal in outcome.reversals {
          reversal.action != :release_hold
            or every hold in revision.fallback.order.funding.holds { hold.id != reversal.id }
        }
    }
  }
}

// Rule 12 in NOTES.md: whichever order stands is covered to the cent, unless it has no card, or its
// card has just declined as little as is missing.
pub proof fn what_stands_is_covered(
  order: Order,
  request: EditRequest,
  tables: Rates,
  answers: [Answer],
) {
  claim if revisions.revise(order, request, tables) returns revision
      and next(revision, answers) returns step {
    match step {
      :ask(_) => true
      :confirm(outcome) => is_covered(outcome.confirmation, request.now)
      :fall_back(outcome) => is_covered(outcome.confirmation, request.now)
        or (outcome.confirmation.uncovered > 0
          and answers.last() == :declined
          and (order.funding.card is none
            or (next(revision, answers[..answers.size - 1]) is :ask(declined)
              and declined.action != :charge_gift_card
              and declined.amount <= outcome.confirmation.uncovered)))
    }
  }
}

// After a decline the card is asked just once, and never for as much as it has just declined.
pub proof fn a_decline_is_respected(revision: Revision, answers: [Answer]) {
  claim if answers.has(:declined)
      and next(revision, answers) returns step
      and step is :ask(request) {
    earlier = answers[..answers.size - 1]
    not earlier.has(:declined)
      and next(revision, earlier) is :ask(declined)
      and (declined.action == :charge_gift_card or request.amount < declined.amount)
  }
}
