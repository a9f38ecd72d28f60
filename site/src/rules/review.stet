// Which proposals may be accepted in bulk, and which heading each of the others goes under.
import ./amounts { is_rough }
import ./fit { Fit }
import ./terms { are_stated }

pub type Review {
  pub readonly bulk: List<Fit>,
  pub readonly tipped: List<Fit>,
  pub readonly converted: List<Fit>,
  pub readonly doubtful: List<Fit>,
}
  claim every fit in @bulk { has_no_guess(fit) }

type Heading = bulk | tip | conversion | second_look

pub fn Review.of(proposals: [Fit]) -> Review {
  // Every proposal is shown exactly once.
  claim is_permutation(result.bulk + result.tipped + result.converted + result.doubtful, proposals)

  // It's under the first heading that applies, and only kept out of the bulk if one does.
  claim every fit in proposals { result.doubtful.has(fit) == is_in_doubt(fit) }
  claim every fit in proposals {
    result.tipped.has(fit) == (fit.made.tip != 0 and not is_in_doubt(fit))
  }

  claim every fit in proposals { result.bulk.has(fit) == has_no_guess(fit) }

  Review {
    bulk: proposals.filter(fit => heading_for(fit) == :bulk),
    tipped: proposals.filter(fit => heading_for(fit) == :tip),
    converted: proposals.filter(fit => heading_for(fit) == :conversion),
    doubtful: proposals.filter(fit => heading_for(fit) == :second_look),
  }
}

fn heading_for(fit: Fit) -> Heading {
  if fit.needs_second_look() { return :second_look }
  if fit.made.tip != 0 { return :tip }
  if is_rough(fit.made) { :conversion } else { :bulk }
}

pub spec fn has_no_guess(fit: Fit) -> Bool {
  fit.made.tip == 0 and are_stated(fit.made.receipt, fit.made.charges) and not is_in_doubt(fit)
}

spec fn is_in_doubt(fit: Fit) -> Bool {
  fit.naming is :unlike | :similar or fit.is_someone_elses or fit.is_cut_short
}
