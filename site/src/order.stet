// What the kitchen wants for supper.
import ./fish { Fish, Kind }

pub data Line { key kind: Kind, count: Size, min_length: Int }

pub type Order { pub readonly lines: List<Line> }
  // A second line for a kind might never be filled, and would put its fish on the board twice.
  claim has_no_kind_twice(@lines)

spec fn has_no_kind_twice(lines: [Line]) -> Bool {
  every later in 0..lines.size {
    every earlier in 0..later { lines[earlier].kind != lines[later].kind }
  }
}

pub fn Order.new(take lines: List<Line>) -> Order {
  proved require has_no_kind_twice(lines)
  claim result.lines == lines

  Order { lines }
}

pub fn Order.line_for(self, kind: Kind) -> Line? {
  claim every line in @lines { (result == line) == (line.kind == kind) }
  claim if result is some(line) { @lines.has(line) }

  @lines.first_where(line => line.kind == kind)
}

pub fn Order.count_of(self, kind: Kind) -> Size {
  claim if @lines.any(line => line.kind == kind) {
    any line in @lines { line.kind == kind and line.count == result }
  } else {
    result == 0
  }

  @line_for(kind)?.count else 0
}

// Whether the fish is of a kind that was ordered, and is long enough.
pub fn Order.accepts(self, fish: Fish) -> Bool {
  claim result == any line in @lines { line.kind == fish.kind and fish.length >= line.min_length }

  line = @line_for(fish.kind) else return false
  fish.length >= line.min_length
}
