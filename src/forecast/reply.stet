// What an estimate shows, and how its figures are rounded.
part of forecast

// A figure under this has at most 15 digits with its hundredths, so any JSON reader keeps it exact.
const max_figure = 1_000_000_000_000

pub type Amount = Decimal(2)
pub type Yield = Decimal(6)

pub data StepLoad is Json { step: Text, bench: Text, inspected: Int, waiting: Int, visits: Amount }
pub data BenchLoad is Json { bench: Text, waiting: Int, visits: Amount }

// `expected_finished`, `is_enough` and `chance_now` are about the pieces that have been started
// already. The surplus counts `blanks_to_start` too, as do the visits, which are those still to
// come.
pub data Forecast is Json {
  blanks_to_start: Int,
  is_enough: Bool,
  confidence: Confidence?,
  chance_now: Chance?,
  chance_with_blanks: Chance?,
  expected_finished: Amount,
  expected_surplus: Amount,
  yield_per_blank: Yield,
  benches: List<BenchLoad>,
  steps: List<StepLoad>,
}

// The blanks to start for an order, and what they come to.
data Plan {
  averages: Averages,
  blanks: Int,
  surplus: Fraction,
  confidence: Confidence?,
  odds: Outlook?,
}

fn Plan.shown(self, steps: [Step], history: History, waiting: [Int]) -> Forecast {
  claim if fails { fails Withheld { reason: :too_large, .. } }
  claim if succeeds {
    result.blanks_to_start == @blanks
      and result.is_enough == (@blanks == 0)
      and result.confidence == @confidence
      and result.chance_now == @odds?.chance_with(0)
      and result.chance_with_blanks == @odds?.chance_with(@blanks)
      and result.is_rounded_from(@averages.expected, @averages.per_blank, @surplus)
  }

  visits = List.filled_by(
    steps.size,
    at => @averages.visits[at].plus(@averages.visits_per_blank[at].times(@blanks)),
  )

  Forecast {
    blanks_to_start: @blanks,
    is_enough: @blanks == 0,
    confidence: @confidence,
    chance_now: @odds?.chance_with(0),
    chance_with_blanks: @odds?.chance_with(@blanks),

    // Rounded down, so that an order which falls just short doesn't look as if it were met.
    expected_finished: amount(@averages.expected, :floor),
    expected_surplus: amount(@surplus, :floor),
    yield_per_blank: Yield.units(
      @averages.per_blank.in_parts(1_000_000, :half_even) else panic("a yield is at most 1")
    ),
    benches: by_bench(steps, waiting, visits),
    steps: List.filled_by(steps.size, at => StepLoad {
      step: steps[at].name,
      bench: steps[at].bench,
      inspected: rates.inspected(steps[at], history),
      waiting: waiting[at],
      visits: amount(visits[at], :half_even),
    }),
  }
}

spec fn Forecast.is_rounded_from(
  self,
  expected: Fraction,
  per_blank: Fraction,
  surplus: Fraction,
) -> Bool {
  opaque

  fraction.is_floor(@expected_surplus.units, surplus.top.value() * 100, surplus.bottom.value())
    and fraction.is_floor(
      @expected_finished.units,
      expected.top.value() * 100,
      expected.bottom.value(),
    )
    and fraction.is_nearest(
      @yield_per_blank.units,
      per_blank.top.value() * 1_000_000,
      per_blank.bottom.value(),
    )
}

fn amount(figure: Fraction, rounding: Round) -> Amount {
  if figure.in_parts(100, rounding) is some(hundredths) and hundredths <= max_figure * 100 {
    return Amount.units(hundredths)
  }

  fail Withheld { reason: :too_large }
}

// Adds up the steps that share a bench. The busiest comes first, since work piles up there.
fn by_bench(steps: [Step], waiting: [Int], visits: [Fraction]) -> List<BenchLoad> {
  claim if fails { fails Withheld { reason: :too_large, .. } }

  var totals = Map<Text, (Int, Fraction)>()
  for at, step in steps {
    totals[step.bench] = match totals.get(step.bench) {
      some((count, so_far)) => (count + waiting[at], so_far.plus(visits[at]))
      none => (waiting[at], visits[at])
    }
  }

  loads = totals.map((bench, total) => BenchLoad {
    bench,
    waiting: total.0,
    visits: amount(total.1, :half_even),
  })

  loads.sorted_by(load => (-load.visits.units, load.bench[..]))
}
