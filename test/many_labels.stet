// A long list of labels shouldn't slow down each row. Comparing two times keeps this test apart
// from the machine's speed.

import digit_detective { Outcome, rewrite }
import digit_detective/notations { english, german }

const max_slowdown = 10

data Wrong { shape: Text }
data TooSlow { shape: Text, together: Duration, apart: Duration }

fn main() {
  headings = List.filled_by(200_000, at => "Invoice {(at + 1).zero_pad(6)}")

  var apart = 0s
  for few in headings.chunks(10) { apart += time_of(few) }
  together = time_of(headings)
  Console.print("invoices: {together} together, {apart} apart")
  if together > apart * max_slowdown { fail TooSlow { shape: "invoices", together, apart } }
}

// Rewrites a batch that has a number under each of the headings.
fn time_of(headings: [Text]) -> Duration {
  var rows = List<Text>(), expected = List<Outcome>()
  for heading in headings {
    rows += [heading, "1.234,50 €"]
    expected += [:label(heading), :converted("1,234.50")]
  }

  start = Clock.monotonic()
  report = rewrite(rows, [english, german], english, ["€"], headings)
  elapsed = Clock.monotonic() - start
  if report.outcomes != expected { fail Wrong { shape: "invoices" } }
  elapsed
}
