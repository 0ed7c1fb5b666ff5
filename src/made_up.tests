// Made-up odds, for the tests of judging, ordering and advice.
import ./chain { Chain, Stage }
import ./fraction { Fraction }
import ./odds { Outlook, TableOdds }
import ./patterns { Pattern }
import ./season_odds { SeasonOdds }

// The figures are in halves, so that tables often tie on one count or on several.
pub type Halves = Int where 0 <= it <= 2
pub data Figures { shortage: Halves, turbine: Halves, spill: Halves, income: Halves }

// A table with a pattern for each of these, whose year has one season.
pub fn made_up_table(name: Str, figures: [Figures], has_prices: Bool) -> TableOdds {
  unused = Fraction(0, 1)
  outlooks = figures.map(each_pattern => Outlook {
    pattern: Pattern { levels: [0], period: 1, certain_starts: [0], possible_starts: [] },
    weights: [],
    seasons: [
      SeasonOdds {
        shortage: Fraction(each_pattern.shortage, 2),
        fields_short: unused,
        empty: unused,
        spill: unused,
        mean_turbine: Fraction(each_pattern.turbine, 2),
        mean_spill: Fraction(each_pattern.spill, 2),
        mean_income: if has_prices { Fraction(each_pattern.income, 2) } else { none },
      },
    ],
  })

  stage = Stage { capacity: 0, irrigation: 0, inflows: [0], releases: [0] }
  TableOdds { name, chain: Chain { capacity: 0, stages: [stage] }, outlooks, slow_starts: [] }
}

pub fn all_figures() -> List<Figures> {
  List.filled_by(81, n => {
    Figures { shortage: n % 3, turbine: n / 3 % 3, spill: n / 9 % 3, income: n / 27 }
  })
}
