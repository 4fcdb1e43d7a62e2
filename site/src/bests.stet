// The best total for each season's number. The browser saves this.
import json { Json }
import ./almanac { SeasonNumber }
import ./season { Season }

pub data Bests { totals: Map<SeasonNumber, Int> = Map() }
pub Bests is Json

pub fn Bests.record(edit self, season: Season) {
  claim season.is_finished() or identical(self, old self)
  claim if season.is_finished() {
    @totals.get(season.number)
      == max(season.total(), (old @totals).get(season.number) else season.total())
  }

  claim every other: SeasonNumber {
    other == season.number or @totals.get(other) == (old @totals).get(other)
  }

  if not season.is_finished() { return }
  total = season.total()
  @totals[season.number] = max(total, @totals.get(season.number) else total)
}

pub fn Bests.counting(self, season: Season?) -> Bests {
  var bests = copy self
  if season is some(played) { bests.record(played) }
  bests
}

// Once they've all been finished, it starts again from 1.
pub fn Bests.lowest_unfinished(self) -> SeasonNumber {
  claim every number: SeasonNumber {
    if not @totals.has(number) { result <= number and not @totals.has(result) }
  }

  for number in 1..=9999 {
    if not @totals.has(number) { return number }
  }

  1
}
