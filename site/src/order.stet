// What the kitchen wants for supper.
import ./fish { Fish, Kind }

pub data Line { key kind: Kind, count: Size, min_length: Int }
pub data Order { lines: List<Line> }

pub fn Order.line_for(self, kind: Kind) -> Line? { @lines.first_where(line => line.kind == kind) }

pub fn Order.count_of(self, kind: Kind) -> Size { @line_for(kind)?.count else 0 }

// Whether the fish is of a kind that was ordered, and is long enough.
pub fn Order.accepts(self, fish: Fish) -> Bool {
  claim if result {
    any line in @lines { line.kind == fish.kind and fish.length >= line.min_length }
  }

  line = @line_for(fish.kind) else return false
  fish.length >= line.min_length
}
