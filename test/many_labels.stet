// A long list of labels shouldn't slow down each row, so a batch should take about as long as it
// does a few labels at a time. Comparing the two times keeps this test apart from the machine's
// speed.

import digit_detective { rewrite }
import digit_detective/notations { english, german }

const max_slowdown = 10

// In a label and in its heading, # stands for a serial number.
table Shape   | count: Size | label: Str   | heading: Str        | is_listed: Bool {
  same_ending | 50_000      | "# Invoice"  | "# Invoice"         | true
  padded      | 50_000      | "No. # due " | "\u{feff}No. # due" | true
  after_unit  | 50_000      | "Invoice #"  | "€ Invoice #"       | true
  before_unit | 50_000      | "Invoice #"  | "Invoice # €"       | true
  unlisted    | 50_000      | "Invoice #"  | "Receipt #"         | false
  same_start  | 200_000     | "Invoice #"  | "Invoice #"         | true
}

data Wrong { shape: Shape }
data TooSlow { shapes: List<Shape> }

fn main() {
  shapes = Shape.all.filter(shape => not is_quick(shape))
  if not shapes.is_empty() { fail TooSlow { shapes } }
}

fn is_quick(shape: Shape) -> Bool {
  serials = List.filled_by(shape.count, at => (at + 1).zero_pad(6))
  var apart = 0s
  for few in serials.chunks(10) { apart += time_of(shape, few) }
  together = time_of(shape, serials)
  Console.print("{shape}: {together} together, {apart} apart")
  together <= apart * max_slowdown
}

// Rewrites a batch that has a number under each heading, and checks the answer.
fn time_of(shape: Shape, serials: [Text]) -> Duration {
  labels = serials.map(serial => shape.label.replace("#", serial))
  headings = serials.map(serial => shape.heading.replace("#", serial))
  rows = each_above(headings, "1.234,50 €")

  start = Clock.monotonic()
  report = rewrite(rows, [english, german], english, ["€"], labels) catch :conflict(conflict) {
    elapsed = Clock.monotonic() - start
    if shape.is_listed or conflict.unreadable.map(entry => entry.text) != headings {
      fail Wrong { shape }
    }

    return elapsed
  }

  elapsed = Clock.monotonic() - start
  if not shape.is_listed or report.texts() != each_above(labels, "1,234.50") {
    fail Wrong { shape }
  }

  elapsed
}

fn each_above(headings: [Text], number: Str) -> List<Text> {
  var rows = List<Text>()
  for heading in headings { rows += [heading, number] }
  rows
}
