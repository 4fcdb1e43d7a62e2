// What the kitchen wants for supper.
import ./fish { Fish, Kind }

pub data Line { key kind: Kind, count: Size, min_length: Int }
pub data Order { lines: List<Line> }

pub fn Order.line_for(self, kind: Kind) -> Line? { @lines.first_where(line => line.kind == kind) }

pub fn Order.count_of(self, kind: Kind) -> Size {
  claim if @lines.any(line => line.kind == kind) {
    any line in @lines { line.kind == kind and line.count == result }
  } else {
    result == 0
  }

  @line_for(kind)?.count else 0
}

// Whether the fish is of a kind that was ordered, and is long enough.
pub fn Order.accepts(self, fish: Fish) -> Bool {
  claim if result {
    any line in @lines { line.kind == fish.kind and fish.length >= line.min_length }
  }

  spec lines = @lines.filter(wanted => wanted.kind == fish.kind)
  claim if lines.size == 1 { result == (fish.length >= lines[0].min_length) }

  line = @line_for(fish.kind) else return false
  fish.length >= line.min_length
}
