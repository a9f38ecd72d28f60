// What the page proposes, and the rule that it leaves an even choice to the user.
import json
import ./contest { are_rivals, have_scores, is_ahead, is_behind, standings }
import ./fit { Fit }

pub data Advice { proposals: List<Fit>, questions: List<Question> }

// The proposals, and every close call's options.
pub fn Advice.offered(self) -> List<Fit> {
  @proposals + @questions.flat_map(question => question.options)
}

// Rivals that fit equally well.
pub data Question { asks_for: Side, options: List<Fit> }
pub type Side = receipt | charge

// No two questions begin with the same option.
pub fn Question.key(self) -> Text { json.encode(@options[0].made.pairing()) }

pub fn advise(fits: [Fit]) -> Advice {
  // No receipt is proposed for a charge that another receipt fits as well.
  claim every proposal in result.proposals {
    every other in fits {
      every charge in proposal.made.charges {
        if other.made.charges.has(charge) and other.made.receipt != proposal.made.receipt {
          other.score() < proposal.score()
        }
      }
    }
  }

  // The proposals are just the fits that beat all their rivals.
  claim every proposal in result.proposals {
    any at in 0..fits.size { fits[at] == proposal and is_ahead(fits, at) }
  }

  claim every at in 0..fits.size {
    if is_ahead(fits, at) { result.proposals.has(fits[at]) }
  }

  // Each fit that's tied for the lead is put to the user.
  claim every at in 0..fits.size {
    is_ahead(fits, at) or is_behind(fits, at) or is_offered(fits[at], result.questions)
  }

  claim every question in result.questions { is_fair(question, fits) }

  // The user is offered nothing else.
  claim every question in result.questions {
    every option in question.options { fits.has(option) }
  }

  claim have_scores(fits)

  ranked = standings(fits)
  var proposals = List<Fit>(), tied = List<Fit>()
  for at, fit in fits {
    if ranked[at] == :ahead { proposals.push(fit) }
    if ranked[at] == :tied { tied.push(fit) }
  }

  prove every at in 0..fits.size {
    if ranked[at] == :tied { tied.has(fits[at]) }
  }

  Advice { proposals, questions: ask_about(tied, fits) }
}

// Its options score the same, and no other receipt that ties with the first is left out.
spec fn is_fair(question: Question, fits: [Fit]) -> Bool {
  opaque

  first = question.options.first() else return false
  (every option in question.options { option.score() == first.score() }) and every other in fits {
    if other.made.receipt != first.made.receipt
        and are_rivals(first, other)
        and other.score() == first.score() {
      question.options.has(other)
    }
  }
}

pub spec fn is_offered(fit: Fit, questions: [Question]) -> Bool {
  any question in questions { question.options.has(fit) }
}

fn ask_about(tied: [Fit], fits: [Fit]) -> List<Question> {
  claim every fit in tied { is_offered(fit, result) }
  claim every question in result { is_fair(question, fits) }
  claim every question in result {
    every option in question.options { tied.has(option) or fits.has(option) }
  }

  var questions = List<Question>(), offered = Set<Fit>()
  for fit in tied {
    if offered.has(fit) { continue }
    question = question_for(fit, fits)
    for option in question.options { offered.add(option) }
    questions.push(question)
  }

  questions
}

// Asks which receipt a charge is for if that's in doubt, and otherwise which charge a receipt is
// for.
fn question_for(fit: Fit, fits: [Fit]) -> Question {
  claim result.options.has(fit)
  claim is_fair(result, fits)
  claim every option in result.options { option == fit or fits.has(option) }

  equals =
    fits.filter(other => are_rivals(fit, other) and other != fit and other.score() == fit.score())
  other_receipts = equals.filter(other => other.made.receipt != fit.made.receipt)
  if other_receipts.is_empty() {
    Question { asks_for: :charge, options: [fit] + equals }
  } else {
    Question { asks_for: :receipt, options: [fit] + other_receipts }
  }
}
