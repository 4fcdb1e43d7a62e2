// How a haul is laid out on the board, and what's said about it.
import ./evening { Cast }
import ./fish { Kind }
import ./ledger { Entry, Ledger }
import ./order { Order }

pub data Haul { entries: List<Entry>, dived_under: Int, slipped_through: Int }

pub fn Haul.of(cast: Cast, ledger: Ledger) -> Haul {
  claim result.entries == cast.caught.map(id => ledger.entries[id])

  // Each fish that was covered and not caught is counted as one escape. Those that slipped through
  // are the ones that fit the mesh and didn't dive out, so none of them is too big for it.
  spec lost = cast.covered.filter(id => not cast.caught.has(id))
  claim result.dived_under + result.slipped_through == lost.size
  claim result.slipped_through == lost.count(
    id => ledger.entries[id].fish.length <= cast.net.mesh.gap and not cast.dived.has(id)
  )

  escaped = cast.covered.filter(id => not cast.caught.has(id))

  // A fish that the mesh holds has no way out but under the weights.
  dived_under =
    escaped.count(id => cast.net.mesh.holds(ledger.entries[id].fish) or cast.dived.has(id))
  Haul {
    entries: cast.caught.map(id => ledger.entries[id]),
    dived_under,
    slipped_through: escaped.size - dived_under,
  }
}

// The order's kinds come first, even if none were caught, and then whatever else came up.
pub fn Haul.kinds(self, order: Order) -> List<Kind> {
  claim every entry in @entries { result.has(entry.fish.kind) }
  claim result.starts_with(order.lines.map(line => line.kind))
  claim every kind in result[order.lines.size..] {
    any entry in @entries { entry.fish.kind == kind }
  }

  // A kind that came twice would have its fish laid out twice.
  claim every later in 0..result.size {
    every earlier in 0..later { result[earlier] != result[later] }
  }

  ordered = order.lines.map(line => line.kind)
  ordered + Kind.all.filter(
    kind => not ordered.has(kind) and @entries.any(entry => entry.fish.kind == kind)
  )
}

pub fn Haul.longest_first(self, kind: Kind) -> List<Entry> {
  claim is_permutation(result, @entries.filter(entry => entry.fish.kind == kind))
  claim every i in 1..result.size { result[i - 1].fish.length >= result[i].fish.length }

  @entries.filter(entry => entry.fish.kind == kind).sorted_by(entry => -entry.fish.length)
}

pub type Verdict = kept | short | spare

pub fn verdict_on(entry: Entry, order: Order) -> Verdict {
  claim (result == :kept) == (entry.status == :kept)
  claim (result == :short)
    == (entry.status != :kept and any line in order.lines {
      line.kind == entry.fish.kind and line.count > 0 and entry.fish.length < line.min_length
    })

  if entry.status == :kept { return :kept }
  if order.count_of(entry.fish.kind) > 0 and not order.accepts(entry.fish) {
    :short
  } else {
    :spare
  }
}

pub fn Haul.story(self) -> Text {
  kept = @entries.count(entry => entry.status == :kept)
  outcome: Text = if @entries.is_empty() {
    "The net came up empty."
  } else {
    "You caught {@entries.size}, kept {kept} and released {@entries.size - kept}."
  }

  var escapes = List<Text>()
  if @dived_under > 0 { escapes.push("{@dived_under} dived out under the weights") }
  if @slipped_through > 0 { escapes.push("{@slipped_through} slipped through the mesh") }
  if escapes.is_empty() { outcome } else { "{outcome} On the way down, {escapes.join(" and ")}." }
}
