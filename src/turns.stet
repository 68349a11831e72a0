// The long reports can each hold a database connection for seconds, so those who ask take turns.
// That leaves the rest of the connections for the inspectors.
import error
import server/slots

// Each report has this many turns, on each copy of the service.
const turns_at_once = 4

// One person can't have every turn.
const turns_per_account = turns_at_once - 1

// A request is stopped after 30 seconds, so this leaves it 10 for its work.
const longest_wait = 20s

pub fn run<R, E>(report: Literal, work: fn() -> R fails E) -> R {
  slots.run_when_free(
    report,
    () => turns_at_once,
    longest_wait,
    max_per_tenant: turns_per_account,
    work,
  ) else fail error.new(429, "Too many are asking for the {report}. Try again soon.", code: "busy")
}
