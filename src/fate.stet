// What became of each rule in a tile, which is how the report knows why one never showed.
import ./coats { Laid }
import ./recipe { Rule }

// How far a rule got, from worst to best.
pub type Fate = unmatched | covered | dropped | faded | shown

// `trial` has the rules as they're laid with no limit and no blending, and `final` as they end up.
pub fn fates_of(
  rules: [Rule],
  is_matched: [Bool],
  is_kept: [Bool],
  trial: Laid,
  final: Laid,
) -> List<Fate> {
  claim result.size == final.amounts.size
  claim every rule, amount in final.amounts { (result[rule] is :shown) == (amount > 0) }

  var fates = List.filled(final.amounts.size, Fate.unmatched)
  for rule, amount in final.amounts {
    fates[rule] =
      fate_of(is_matched[rule], trial.amounts[rule], is_kept[rules[rule].material], amount)
  }

  fates
}

table fate_of(is_matched: Bool, trial_amount: Size, is_kept: Bool, final_amount: Size) -> Fate {
  false | _ | _     | 0 => :unmatched
  true  | 0 | _     | 0 => :covered
  true  | _ | false | 0 => :dropped
  true  | _ | true  | 0 => :faded
  _     | _ | _     | _ => :shown
}
