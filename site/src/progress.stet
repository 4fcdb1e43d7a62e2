// The fewest throws in which each supper has been caught. The browser saves this.
import json { Json }
import ./week { Day }

// No supper is caught without a throw.
pub type Throws = Int where it >= 1

pub data Progress { fewest_throws: Map<Text, Int> = Map() }
pub Progress is Json

pub fn Progress.best(self, day: Day) -> Throws? {
  // A day's best is what's saved for it, so long as a player could have earned that.
  claim every throws: Throws {
    (result == throws) == (@fewest_throws.get(day.name) == throws)
  }

  Throws.of(try @fewest_throws.get(day.name))
}

pub fn Progress.record(edit self, day: Day, throws: Throws) {
  // What's saved is the throws that were taken, unless the day has been caught in fewer.
  claim @best(day)
    == if old @best(day) is some(before) and before < throws { before } else { throws }
  claim every other: Day { other == day or @best(other) == old @best(other) }

  // A worse evening never replaces a better one.
  claim every name, before in old @fewest_throws {
    @fewest_throws.get(name) is some(after) and (before < 1 or after <= before)
  }

  @fewest_throws[day.name] = min(throws, @best(day) else throws)
}

pub fn Progress.first_open_day(self) -> Day {
  Day.all.first_where(day => @best(day) is none) else :monday
}

pub table stars_for(throws: Throws) -> Str {
  1     => "★★★"
  2..=3 => "★★☆"
  else  => "★☆☆"
}
