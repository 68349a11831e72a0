// What an estimate shows, and how its figures are rounded.
part of forecast

// A figure under this has at most 15 digits with its hundredths, so any JSON reader keeps it exact.
const max_figure = 1_000_000_000_000

pub type Amount = Decimal(2)
pub type Yield = Decimal(6)

pub data StepLoad is Json { step: Text, bench: Text, inspected: Int, waiting: Int, visits: Amount }
pub data BenchLoad is Json { bench: Text, waiting: Int, visits: Amount }

// `expected_finished`, `is_enough` and `chance_now` are about the pieces that have been started
// already. The surplus counts `blanks_to_start` too, as do the visits, which are those still to
// come.
pub data Forecast is Json {
  blanks_to_start: Int,
  is_enough: Bool,
  confidence: Confidence?,
  chance_now: Chance?,
  chance_with_blanks: Chance?,
  expected_finished: Amount,
  expected_surplus: Amount,
  yield_per_blank: Yield,
  benches: List<BenchLoad>,
  steps: List<StepLoad>,
}

fn amount(figure: Fraction, rounding: Round) -> Amount {
  if figure.in_parts(100, rounding) is some(hundredths) and hundredths <= max_figure * 100 {
    return Amount.units(hundredths)
  }

  fail Withheld { reason: :too_large }
}

// Adds up the steps that share a bench. The busiest comes first, since work piles up there.
fn by_bench(steps: [Step], waiting: [Int], visits: [Fraction]) -> List<BenchLoad> {
  claim if fails { fails Withheld { reason: :too_large, .. } }

  var totals = Map<Text, (Int, Fraction)>()
  for at, step in steps {
    totals[step.bench] = match totals.get(step.bench) {
      some((count, so_far)) => (count + waiting[at], so_far.plus(visits[at]))
      none => (waiting[at], visits[at])
    }
  }

  loads = totals.map((bench, total) => BenchLoad {
    bench,
    waiting: total.0,
    visits: amount(total.1, :half_even),
  })

  loads.sorted_by(load => (-load.visits.units, load.bench[..]))
}
