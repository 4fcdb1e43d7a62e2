// What the kitchen orders during a season, which depends on the fish that are left in the cove.
import random { Rng }
import ./fish { Kind }
import ./net { Mesh }
import ./order { Line, Order }
import ./stock { Stock }

// The fine mesh holds nothing shorter.
const least_length = 12

table portion(kind: Kind) -> Size {
  :sardine  => 4
  :bream    => 3
  :mullet   => 3
  :flounder => 2
  :bass     => 2
}

// The cove has enough fish of the line's kind and length, all of which some mesh holds.
pub spec fn can_fill(stock: Stock, line: Line) -> Bool {
  line.count > 0
    and stock.fish.count(one => one.kind == line.kind and one.length >= line.min_length)
      >= line.count
    and any mesh: Mesh { mesh.gap < line.min_length }
}

// Gives none for a kind that has too few fish to fill its line.
fn line_for(stock: Stock, kind: Kind) -> Line? {
  claim if result is some(line) { line.kind == kind and can_fill(stock, line) }
  claim result is not none or kind == :sardine

  (count, lengths) = (portion(kind), stock.longest_first(kind))
  min_length = max(least_length, lengths[2 * count - 1])
  if lengths[count - 1] < min_length { return none }
  prove lengths[..count].count(length => length >= min_length) == count
  prove lengths.count(length => length >= min_length) >= count
  Line { kind, count, min_length }
}

pub fn draw_order(stock: Stock, kinds_wanted: Size, edit rng: Rng) -> Order {
  claim every line in result.lines { can_fill(stock, line) }
  claim if kinds_wanted <= 4 { result.lines.size == kinds_wanted }

  var kinds = List<Kind>()
  kinds.extend(Kind.all)
  rng.shuffle(edit kinds)
  var lines = kinds.filter_map(kind => line_for(stock, kind))

  // Only sardines are ever passed over, so there's always another kind to take their place.
  prove lines.size >= kinds.count(kind => kind != :sardine)
  lines.truncate(kinds_wanted)
  Order(lines)
}

table dish_of(kind: Kind) -> Str {
  :sardine  => "Sardines on toast"
  :bream    => "Bream baked in salt"
  :mullet   => "Grilled mullet with lemon"
  :flounder => "Flounder in brown butter"
  :bass     => "Roast bass with fennel"
}

table cooking_of(kind: Kind) -> Str {
  :sardine or :flounder => "Fried"
  :bream                => "Baked"
  :mullet               => "Grilled"
  :bass                 => "Roast"
}

pub fn dish_for(order: Order) -> Text {
  match order.lines.map(line => line.kind) {
    [only] => dish_of(only)
    [first, second] => "{cooking_of(first)} {first.plural} and {second.plural}"
    else => if order.count_of(:sardine) > 0 { "Harbor stew" } else { "Three-fish pie" }
  }
}

pub fn hint_for(order: Order) -> Text {
  if order.count_of(:sardine) > 0 {
    "Sardines slip through everything but the fine mesh, and that one sinks slowly."
  } else if order.lines.size > 1 {
    "The ordered schools meet once on every lap. Mind what else is under the net."
  } else {
    "Each fish that you release costs points, and a wider mesh lets the small ones go."
  }
}
