// Decides which table to recommend: the first, or the one in use if a change isn't worth it.
import ./fraction { Fraction, Ratio, is_less }
import ./plan { InUse }
import ./standing { Standing, benefit }

// Rule 5 of NOTES.md.
pub spec fn is_right_advice(name: Text, standings: [Standing], in_use: InUse?) -> Bool {
  if in_use is some(current) and should_stay(standings, current) { return name == current.name }
  standings.size > 0 and name == standings[0].odds.name
}

spec fn should_stay(standings: [Standing], in_use: InUse) -> Bool {
  any own in standings {
    own.odds.name == in_use.name
      and own.keeps_limit
      and is_within_margin(benefit(standings[0]), benefit(own), in_use.margin)
  }
}

// The standings are best first.
pub fn recommend(standings: [Standing], in_use: InUse?) -> Text? {
  require standings.size > 0
  claim (result is not none) == standings[0].keeps_limit
  claim if result is some(name) { is_right_advice(name, standings, in_use) }

  // No margin excuses a table that breaks the limit.
  claim if result is some(name) {
    any chosen in standings { chosen.odds.name == name and chosen.keeps_limit }
  }

  first = standings[0]
  if not first.keeps_limit { return none }

  current = in_use else return first.odds.name
  stays = standings.any(own => {
    own.odds.name == current.name and not is_worth_leaving(own, first, current.margin)
  })

  if stays { current.name } else { first.odds.name }
}

fn is_worth_leaving(own: Standing, first: Standing, margin: Fraction) -> Bool {
  claim result == not (own.keeps_limit and is_within_margin(benefit(first), benefit(own), margin))
  claim if result and own.keeps_limit { is_less(benefit(own), benefit(first)) }

  not own.keeps_limit or gains_more_than(first.figure(), own.figure(), margin)
}

// Whether the gain from `own` to `best` is no more than the margin's share of `own`.
spec fn is_within_margin(best: Fraction, own: Fraction, margin: Fraction) -> Bool {
  to = best.ratio()
  from = own.ratio()
  share = margin.ratio()
  gain = Ratio {
    above: to.above * from.below - from.above * to.below,
    below: to.below * from.below,
  }

  allowed = Ratio { above: share.above * from.above, below: share.below * from.below }
  gain.above * allowed.below <= allowed.above * gain.below
}

fn gains_more_than(best: Fraction, own: Fraction, margin: Fraction) -> Bool {
  claim result == not is_within_margin(best, own, margin)
  claim if result { is_less(own, best) }

  not best.is_at_most(own.raised_by(margin))
}
