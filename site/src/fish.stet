// The kinds of fish in the cove. Lengths are in centimeters.

pub table Kind | label: Str | plural: Str | shortest: Int | longest: Int {
  sardine      | "Sardine"  | "sardines"  | 9             | 19
  bream        | "Bream"    | "bream"     | 17            | 33
  mullet       | "Mullet"   | "mullet"    | 22            | 42
  flounder     | "Flounder" | "flounder"  | 24            | 39
  bass         | "Bass"     | "bass"      | 38            | 58
}

pub data Fish { key id: Int, kind: Kind, length: Int }

// Gives "1 sardine" or "6 sardines".
pub fn Kind.counted(self, count: Int) -> Text { count.with_noun(@name, @plural) }
