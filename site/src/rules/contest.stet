// Fits that want the same receipt or charge are rivals. This file ranks each against its rivals.
import ./entries { Charge, Receipt }
import ./fit { Fit }

pub type Standing = ahead | tied | behind

pub fn are_rivals(a: Fit, b: Fit) -> Bool {
  a.made.receipt == b.made.receipt or a.made.charges.any(charge => b.made.charges.has(charge))
}

pub spec fn is_ahead(fits: [Fit], at: Int) -> Bool {
  require 0 <= at < fits.size

  every other in 0..fits.size {
    if other != at and are_rivals(fits[at], fits[other]) { fits[other].score() < fits[at].score() }
  }
}

pub spec fn is_behind(fits: [Fit], at: Int) -> Bool {
  require 0 <= at < fits.size

  any other in 0..fits.size {
    are_rivals(fits[at], fits[other]) and fits[other].score() > fits[at].score()
  }
}

// A proof has to be told that no score overflows.
pub spec fn have_scores(fits: [Fit]) -> Bool {
  every fit in fits { fit.score() returns _ }
}

// A month of identical bus fares has thousands of fits, so rivals are found through an index and
// not by comparing every pair.
pub fn standings(fits: [Fit]) -> List<Standing> {
  claim result.size == fits.size and have_scores(fits)
  claim every at in 0..fits.size { (result[at] == :ahead) == is_ahead(fits, at) }
  claim every at in 0..fits.size { (result[at] == :behind) == is_behind(fits, at) }

  index = Index.of(fits)
  var ranked = List<Standing>()
  for at in 0..fits.size {
    invariant ranked.size == at

    ranked.push(index.standing(at))
  }

  ranked
}

// The fits, their scores, and the positions of those that want each line.
type Index {
  fits: List<Fit> = [],
  scores: List<Int> = [],
  by_receipt: Map<Receipt, List<Size>> = Map(),
  by_charge: Map<Charge, List<Size>> = Map(),
}
  claim @scores.size == @fits.size
    and every at in 0..@fits.size { @scores[at] == @fits[at].score() }
  claim every receipt: Receipt {
    every at: Size {
      is_filed(@by_receipt, receipt, at) == (at < @fits.size and @fits[at].made.receipt == receipt)
    }
  }
  claim every charge: Charge {
    every at: Size {
      is_filed(@by_charge, charge, at) == (at < @fits.size and @fits[at].made.charges.has(charge))
    }
  }

spec fn is_filed<Line: Key>(positions: Map<Line, List<Size>>, line: Line, at: Size) -> Bool {
  positions.get(line) is some(filed) and filed.has(at)
}

fn Index.of(fits: [Fit]) -> Index {
  claim result.fits == fits and have_scores(fits)

  var index = Index {}
  for fit in fits { index.add(fit) }

  index
}

fn Index.add(edit self, fit: Fit) {
  claim @fits == old @fits + [fit] and fit.score() returns _

  at = @fits.size
  file_under(edit @by_receipt, [fit.made.receipt], at)
  file_under(edit @by_charge, fit.made.charges, at)
  @fits.push(fit)
  @scores.push(fit.score())
}

fn file_under<Line: Key + Copy>(edit positions: Map<Line, List<Size>>, lines: [Line], at: Size) {
  from lines

  claim every line: Line {
    every other: Size {
      is_filed(positions, line, other)
        == (is_filed(old positions, line, other) or (other == at and lines.has(line)))
    }
  }

  for done, next in lines {
    invariant every line: Line {
      every other: Size {
        is_filed(positions, line, other)
          == (is_filed(old positions, line, other) or (other == at and lines[..done].has(line)))
      }
    }

    positions.get_or_insert(next, []).push(at)
  }
}

fn Index.standing(self, at: Size) -> Standing {
  require at < @fits.size
  claim (result == :ahead) == is_ahead(@fits, at)
  claim (result == :behind) == is_behind(@fits, at)

  if @has_rival(at, @scores[at] + 1) { return :behind }
  if @has_rival(at, @scores[at]) { :tied } else { :ahead }
}

// Whether another fit wants one of this one's lines, and scores at least `least`.
fn Index.has_rival(self, at: Size, least: Int) -> Bool {
  require at < @fits.size
  claim result == any other in 0..@fits.size {
    other != at and are_rivals(@fits[at], @fits[other]) and @scores[other] >= least
  }

  made = @fits[at].made
  @is_wanted(@by_receipt, made.receipt, at, least)
    or made.charges.any(charge => @is_wanted(@by_charge, charge, at, least))
}

fn Index.is_wanted<Line: Key>(
  self,
  positions: Map<Line, List<Size>>,
  line: Line,
  at: Size,
  least: Int,
) -> Bool {
  claim result == any other in 0..@scores.size {
    other != at and is_filed(positions, line, other) and @scores[other] >= least
  }

  filed = positions.get(line) else return false
  filed.any(other => other != at and @scores[other] >= least)
}
