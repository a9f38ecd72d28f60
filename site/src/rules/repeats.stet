// Tells identical lines of a list apart. Otherwise one receipt would settle two equal fares.
import ./entries { Charge, Receipt }

// Each charge keeps its place and all that it says, and is numbered by the equal ones above it.
pub fn number_charges(lines: [Charge]) -> List<Charge> {
  proved require every line in lines { line.repeat == 0 }
  claim are_told_apart(result)
  claim result.size == lines.size
  claim every at, line in lines {
    result[at] == Charge { ..line, repeat: equals_above(lines, at) }
  }

  repeats = count_repeats(lines)
  List.filled_by(lines.size, at => Charge { ..lines[at], repeat: repeats[at] })
}

pub fn number_receipts(lines: [Receipt]) -> List<Receipt> {
  proved require every line in lines { line.repeat == 0 }
  claim are_told_apart(result)
  claim result.size == lines.size
  claim every at, line in lines {
    result[at] == Receipt { ..line, repeat: equals_above(lines, at) }
  }

  repeats = count_repeats(lines)
  List.filled_by(lines.size, at => Receipt { ..lines[at], repeat: repeats[at] })
}

pub fn are_told_apart<Line: Equal>(lines: [Line]) -> Bool {
  every later in 0..lines.size {
    every earlier in 0..later { lines[earlier] != lines[later] }
  }
}

spec fn equals_above<Line: Key>(lines: [Line], at: Int) -> Int {
  require 0 <= at < lines.size

  lines[..at].count(line => line == lines[at])
}

fn count_repeats<Line: Key + Copy + Owned>(lines: [Line]) -> List<Int> {
  claim result.size == lines.size
  claim every at in 0..lines.size { result[at] == equals_above(lines, at) }
  claim every later in 0..lines.size {
    every earlier in 0..later {
      if lines[earlier] == lines[later] { result[earlier] < result[later] }
    }
  }

  var seen = Map<Line, Int>(), repeats = List<Int>()
  for at, line in lines {
    invariant repeats.size == at
    invariant every one: Line {
      (seen.get(one) else 0) == lines[..at].count(other => other == one)
    }

    invariant every done in 0..at { repeats[done] < (seen.get(lines[done]) else 0) }

    earlier = seen.get(line) else 0
    seen[line] = earlier + 1
    repeats.push(earlier)
  }

  repeats
}
