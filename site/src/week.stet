// The seven suppers, from the easiest to the hardest.
import ./fish { Kind }
import ./order { Line, Order }
import ./plan { Plan, oval, school }

pub table Day | label: Str {
  monday      | "Monday"
  tuesday     | "Tuesday"
  wednesday   | "Wednesday"
  thursday    | "Thursday"
  friday      | "Friday"
  saturday    | "Saturday"
  sunday      | "Sunday"
}

pub fn Day.next(self) -> Day? { Day.all.get(Int(self) + 1) }

pub fn Day.plan(self) -> Plan {
  // These are the depths at which the ring is proved to have drawn inward without shutting.
  claim 0.01 <= result.depth <= 7.0

  match self {
    :monday => Plan {
      dish: "Grilled mullet with lemon",
      hint: "The net is in the air for over a second, so aim ahead of the school.",
      order: Order([wants(3, :mullet, 28)]),
      depth: 1.6,
      schools: [
        school(14, :mullet, oval(at: (0.0, 6.0), turn: 0.75, reach: (3.8, 1.4))),
        school(16, :sardine, oval(at: (-4.0, 10.0), turn: 0.5, reach: (4.0, 1.0))),
      ],
    }
    :tuesday => Plan {
      dish: "Sardines on toast",
      hint: "Sardines slip through everything but the fine mesh, and that one sinks slowly.",
      order: Order([wants(9, :sardine, 13)]),
      depth: 1.8,
      schools: [
        school(28, :sardine, oval(at: (0.0, 6.0), turn: 0.75, reach: (4.2, 1.8), clockwise: true)),
        school(7, :bream, oval(at: (4.0, 9.5), turn: 0.0, reach: (2.8, 1.2))),
      ],
    }
    :wednesday => Plan {
      dish: "Fried flounder and bream",
      hint: "Flounder hardly stir from the sand. Wait for the bream to pass over them.",
      order: Order([wants(3, :bream, 22), wants(2, :flounder, 28)]),
      depth: 2.0,
      schools: [
        school(10, :bream, oval(at: (-2.5, 7.0), turn: 0.55, reach: (3.2, 1.8))),
        school(4, :flounder, oval(at: (-2.5, 7.0), turn: 0.0, reach: (0.6, 0.4))),
        school(9, :mullet, oval(at: (4.0, 9.0), turn: 0.0, reach: (4.0, 1.6), clockwise: true)),
      ],
    }
    :thursday => Plan {
      dish: "Two fish baked in salt",
      hint: "The two schools cross once on every lap. Have the net land as they do.",
      order: Order([wants(3, :bream, 24), wants(3, :mullet, 30)]),
      depth: 2.1,
      schools: [
        school(11, :bream, oval(at: (1.0, 7.5), turn: 0.2, reach: (3.0, 1.5))),
        school(13, :mullet, oval(at: (1.0, 7.5), turn: 0.8, reach: (4.2, 1.6))),
        school(14, :sardine, oval(at: (-5.5, 7.0), turn: 0.5, reach: (1.6, 2.6))),
      ],
    }
    :friday => Plan {
      dish: "Roast bass with fennel",
      hint: "Bass are wary and the tide is high. A wide mesh shuts the gap soonest.",
      order: Order([wants(3, :bass, 45)]),
      depth: 2.6,
      schools: [
        school(6, :bass, oval(at: (0.0, 8.0), turn: 0.75, reach: (5.2, 1.5), clockwise: true)),
        school(20, :sardine, oval(at: (-3.5, 6.0), turn: 0.5, reach: (3.5, 1.4), clockwise: true)),
        school(3, :flounder, oval(at: (4.0, 5.0), turn: 0.0, reach: (0.6, 0.4))),
      ],
    }
    :saturday => Plan {
      dish: "Harbor stew",
      hint: "Three schools meet in one place. Watch a lap before you throw.",
      order: Order([wants(5, :sardine, 13), wants(2, :bream, 24), wants(2, :mullet, 28)]),
      depth: 1.9,
      schools: [
        school(20, :sardine, oval(at: (-0.5, 7.5), turn: 0.0, reach: (2.4, 2.2))),
        school(9, :bream, oval(at: (-0.5, 7.5), turn: 0.4, reach: (2.6, 1.7))),
        school(11, :mullet, oval(at: (-0.5, 7.5), turn: 0.72, reach: (4.2, 1.7))),
      ],
    }
    :sunday => Plan {
      dish: "A feast for the whole family",
      hint: "Only big fish will do, and they gather far out. A long throw needs less spin.",
      order: Order([wants(3, :mullet, 33), wants(2, :flounder, 31), wants(1, :bass, 50)]),
      depth: 2.4,
      schools: [
        school(14, :mullet, oval(at: (2.0, 9.8), turn: 0.15, reach: (3.8, 2.2))),
        school(5, :flounder, oval(at: (2.0, 9.8), turn: 0.0, reach: (0.6, 0.4))),
        school(5, :bass, oval(at: (2.0, 9.8), turn: 0.2, reach: (4.6, 2.4), clockwise: true)),
        school(16, :sardine, oval(at: (-4.5, 6.0), turn: 0.5, reach: (2.4, 1.4))),
      ],
    }
  }
}

fn wants(count: Size, kind: Kind, min_length: Int) -> Line { Line { kind, count, min_length } }
