// Builds the steps of a route for the tests that don't go through the server.
import ./names { Name }
import ./route { Rate, Step }

pub fn step(
  name: Str,
  sends_to: [Str],
  rates: [(Str, Rate)]? = none,
  bench: Str = "wheels",
) -> Step {
  Step {
    name,
    bench,
    sends_to: sends_to.map(place => Name(place)),
    rates: rates.map(pairs => Map.of(pairs, ((place, rate)) => (Name(place), rate))),
  }
}

// A step with an arrow for each of its stated rates.
pub fn rated_step(name: Str, rates: [(Str, Rate)], bench: Str = "wheels") -> Step {
  step(name, rates.map(pair => pair.0), rates, bench)
}
