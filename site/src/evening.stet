// One evening on the pier. This is where it's decided which fish are caught.
import ./aim { Aim }
import ./ledger { Ledger, is_chosen_over }
import ./net { Mesh, Net, has_met_bottom, radius_at_depth }
import ./plan { Plan }
import ./space { far_shallows }
import ./swimming { Swimmer, Water }

pub const throws_allowed = 5
pub const hauling_seconds = 1.8

// `covered` has the ids of the fish that the net landed over, and `caught` of those that it held.
// `dived` has those of the covered that are outside the ring, and last left it below the weights.
pub data Cast { net: Net, covered: List<Int> = [], dived: List<Int> = [], caught: List<Int> = [] }

pub type Phase = aiming | casting(Cast) | hauling(Cast, seconds: F64) | laid_out(Cast)

pub type Evening {
  pub readonly depth: F64,
  pub readonly ledger: Ledger,
  // There's one for each entry of the ledger, in the same order.
  pub readonly swimmers: List<Swimmer>,
  pub readonly phase: Phase = :aiming,
  pub readonly throws: Int = 0,
  pub readonly seconds: F64 = 0.0,
}
  claim @swimmers.size == @ledger.entries.size
  claim every id in 0..@swimmers.size { @swimmers[id].fish == @ledger.entries[id].fish }
  claim 0 <= @throws <= throws_allowed
  claim if @phase is :casting(cast) | :hauling(cast, _) | :laid_out(cast) {
    names_fish_once(cast.covered, @swimmers.size) and names_fish_once(cast.caught, @swimmers.size)
  }
  claim every method { is_same_cove(old self, self) }
  // No fish runs aground on the far shore, whatever frightens it.
  claim every method {
    if is_every_fish_afloat(old @swimmers) { is_every_fish_afloat(@swimmers) }
  }

spec fn is_every_fish_afloat(swimmers: [Swimmer]) -> Bool {
  every swimmer in swimmers { not (swimmer.place.y > far_shallows) }
}

// Each id is that of one of the cove's fish, and none is there twice.
spec fn names_fish_once(ids: [Int], fish_count: Int) -> Bool {
  every later in 0..ids.size {
    0 <= ids[later] < fish_count and every earlier in 0..later { ids[earlier] != ids[later] }
  }
}

// The order and the depth stay the same. No fish appears, vanishes, or changes its kind or length,
// and one that has been kept or released stays that way.
spec fn is_same_cove(before: Evening, after: Evening) -> Bool {
  after.ledger.order == before.ledger.order
    and identical(after.depth, before.depth)
    and after.ledger.entries.size == before.ledger.entries.size
    and every id, entry in before.ledger.entries {
      after.ledger.entries[id].fish == entry.fish
        and (entry.status == :swimming or after.ledger.entries[id].status == entry.status)
    }
}

pub fn Evening.new(plan: Plan) -> Evening {
  claim result.ledger.order == plan.order and identical(result.depth, plan.depth)
  claim result.phase is :aiming and result.throws == 0
  claim every entry in result.ledger.entries { entry.status == :swimming }

  stock = plan.residents().map(resident => (resident.kind, resident.length))
  Evening.resume(plan, Ledger(plan.order, stock), 0)
}

// The ledger's fish take the places of the plan's residents, one for one, with the net in hand.
pub fn Evening.resume(plan: Plan, ledger: Ledger, throws: Int) -> Evening {
  proved require 0 <= throws <= throws_allowed
  claim result.ledger == ledger and result.throws == throws
  claim result.phase is :aiming and identical(result.depth, plan.depth)

  residents = plan.residents()
  swimmers = List.filled_by(ledger.entries.size, id => {
    Swimmer(ledger.entries[id].fish, residents[id].route, residents[id].station, plan.depth)
  })

  Evening { depth: plan.depth, ledger, swimmers, throws }
}

// Takes in the throws and hauls of another tab, while the fish and any net carry on where they are.
// Returns false, and changes nothing, if those don't follow from what has happened here.
pub fn Evening.catch_up(edit self, ledger: Ledger, throws: Int) -> Bool {
  proved require throws <= throws_allowed
  claim if result { @ledger == ledger and @throws == throws } else { identical(self, old self) }
  claim @throws >= old @throws and identical(@swimmers, old @swimmers)
  claim if old @phase is :casting(thrown) {
    @phase is :casting(cast) and identical(cast.net, thrown.net)
  } else {
    identical(@phase, old @phase)
  }

  if throws < @throws or not ledger.follows_from(@ledger) { return false }
  @ledger = ledger
  @throws = throws

  // A fish that the other net took didn't escape from this one.
  if edit @phase is :casting(cast) {
    cast.covered.retain(id => ledger.entries[id].status == :swimming)
    cast.dived.retain(id => cast.covered.has(id))
  }

  true
}

pub fn Evening.wants_another_throw(self) -> Bool {
  @throws < throws_allowed and not @ledger.is_order_filled()
}

pub fn Evening.can_throw(self) -> Bool { @phase is :aiming and @wants_another_throw() }

pub fn Evening.in_the_water(self) -> List<Swimmer> {
  // The fish that are moved and drawn are those that are listed as swimming.
  claim result.map(swimmer => swimmer.fish) == @ledger.listed_as(:swimming)

  @ledger.listed_as(:swimming).map(fish => @swimmers[fish.id])
}

// Does nothing unless the net is in hand and there's a reason to throw it.
pub fn Evening.throw(edit self, aim: Aim, mesh: Mesh) {
  // The net that flies is the one that the player set up, and it costs one throw.
  claim if old @phase is :aiming
      and old @throws < throws_allowed
      and not old @ledger.is_order_filled() {
    identical(self, Evening {
      ..old self,
      throws: old @throws + 1,
      phase: :casting(Cast { net: Net { aim, mesh } }),
    })
  } else {
    identical(self, old self)
  }

  if not @can_throw() { return }
  @throws += 1
  @phase = :casting(Cast { net: Net { aim, mesh } })
}

pub fn Evening.gather_net(edit self) {
  claim if old @phase is :laid_out(_) {
    identical(self, Evening { ..old self, phase: :aiming })
  } else {
    identical(self, old self)
  }

  if @phase is :laid_out(_) { @phase = :aiming }
}

// The rule of the catch, in the brief's terms: the weights have just met the bottom, the fish is
// inside their ring, and it's too big for the mesh. The time, the ring and the mesh all follow from
// the throw that the player made, and not from the net that the step left behind.
spec fn is_netted(before: Evening, elapsed: F64, after: Evening, id: Int) -> Bool {
  :casting(thrown) = before.phase else return false
  (aim, mesh) = (thrown.net.aim, thrown.net.mesh)
  has_met_bottom(aim, mesh, thrown.net.seconds + elapsed, before.depth)
    and aim.target().distance_to(after.swimmers[id].place) < radius_at_depth(aim, before.depth)
    and before.ledger.entries[id].fish.length > mesh.gap
}

spec fn is_under(evening: Evening, net: Net, id: Int) -> Bool {
  evening.ledger.entries[id].status == :swimming
    and net.center.distance_to(evening.swimmers[id].place) < net.radius
}

// Moves everything on by a small part of a second.
pub fn Evening.step(edit self, elapsed: F64) {
  claim @throws == old @throws

  // A swimming fish is caught if the rule says so, and at no other time.
  claim every id in 0..@ledger.entries.size {
    if (old @ledger).entries[id].status == :swimming {
      (@ledger.entries[id].status != :swimming) == is_netted(old self, elapsed, self, id)
    }
  }

  // A net that's out keeps its aim and its mesh, and is hauled once it's on the bottom.
  claim if old @phase is :casting(thrown) {
    @phase is :casting(cast) | :hauling(cast, _)
      and identical(cast.net, thrown.net.after(elapsed, @depth))
      and (@phase is :hauling(_, _)) == (cast.net.stage == :on_bottom)
  }

  // A haul is just the fish that left the water as the weights met the bottom.
  claim if old @phase is :casting(_) and @phase is :hauling(cast, _) {
    every id, entry in (old @ledger).entries {
      cast.caught.has(id) == (entry.status != @ledger.entries[id].status)
    }
  }

  // The haul is sorted as a whole, so that it's the longest of a kind that are kept.
  claim every kept, longer in @ledger.entries {
    every released, shorter in @ledger.entries {
      if is_chosen_over((old @ledger).entries, @ledger.entries, kept, released) {
        longer.fish.length >= shorter.fish.length
      }
    }
  }

  // The fish that count as covered are those that were swimming inside the ring at the splash.
  claim if old @phase is :casting(thrown) and @phase is :casting(cast) | :hauling(cast, _) {
    if thrown.net.stage == :flying {
      every id in 0..@swimmers.size { cast.covered.has(id) == is_under(old self, cast.net, id) }
    } else {
      cast.covered == thrown.covered
    }
  }

  // A covered fish that's inside the ring hasn't dived out, whatever it did before. One that has
  // just left has dived if it's below the weights, and one that stays outside is told as it was.
  claim if old @phase is :casting(thrown) and @phase is :casting(cast) | :hauling(cast, _) {
    every id in cast.covered {
      cast.dived.has(id)
        == if cast.net.center.distance_to(@swimmers[id].place) < cast.net.radius {
          false
        } else if thrown.net.stage == :flying or is_under(old self, thrown.net, id) {
          @swimmers[id].height < cast.net.height
        } else {
          thrown.dived.has(id)
        }
    }
  }

  // The haul reaches the board as it left the bottom, and only the player puts it away.
  claim match old @phase {
    :casting(_) => true
    :hauling(cast, seconds) => if seconds + elapsed >= hauling_seconds {
      identical(@phase, :laid_out(cast))
    } else {
      identical(@phase, :hauling(cast, seconds + elapsed))
    }
    :aiming | :laid_out(_) => identical(@phase, old @phase)
  }

  @seconds += elapsed
  match copy @phase {
    :casting(cast) => @follow_net(cast, elapsed)
    :hauling(cast, seconds) => {
      @move_fish(elapsed, none)
      is_ashore = seconds + elapsed >= hauling_seconds
      @phase = if is_ashore { :laid_out(cast) } else { :hauling(cast, seconds + elapsed) }
    }
    else => @move_fish(elapsed, none)
  }
}

fn Evening.follow_net(edit self, cast: Cast, elapsed: F64) {
  proved require names_fish_once(cast.covered, @swimmers.size)

  net = cast.net.after(elapsed, @depth)

  // At the splash, each fish's side of the mesh is settled by where the ring comes down.
  inside = @swimming_inside(if cast.net.stage == :flying { net } else { cast.net })
  covered = if cast.net.stage == :flying { inside } else { cast.covered }
  @move_fish(elapsed, net, inside)
  dived = covered.filter(id => has_dived(@swimmers[id], net, inside.has(id), cast.dived.has(id)))
  if net.stage == :on_bottom {
    caught = @held_by(net)
    @ledger.land(caught)
    @phase = :hauling(Cast { net, covered, dived, caught }, 0.0)
  } else {
    @phase = :casting(Cast { net, covered, dived })
  }
}

// Only the last time that a fish left the ring counts.
fn has_dived(swimmer: Swimmer, net: Net, was_inside: Bool, had_dived: Bool) -> Bool {
  if net.surrounds(swimmer.place) { return false }
  if was_inside { swimmer.height < net.height } else { had_dived }
}

fn Evening.move_fish(edit self, elapsed: F64, net: Net?, inside: [Int] = []) {
  claim identical(self, Evening { ..old self, swimmers: @swimmers })

  water = Water { depth: @depth, seconds: @seconds, net }
  others = @in_the_water()
  for swimmer in others {
    var next = swimmer.after(elapsed, water, others)
    if net is some(thrown) { next.meet_mesh(thrown, inside.has(swimmer.fish.id)) }
    next.meet_shallows()
    @swimmers[swimmer.fish.id] = next
  }
}

fn Evening.swimming_inside(self, net: Net) -> List<Int> {
  claim names_fish_once(result, @swimmers.size)
  claim every id in 0..@swimmers.size { result.has(id) == is_under(self, net, id) }

  ids = List.filled_by(@swimmers.size, id => id)
  ids.filter(id => @ledger.entries[id].status == :swimming and net.surrounds(@swimmers[id].place))
}

fn Evening.held_by(self, net: Net) -> List<Int> {
  claim every id in result {
    net.surrounds(@swimmers[id].place) and @ledger.entries[id].fish.length > net.mesh.gap
  }

  // A haul has no fish twice, and none that an earlier haul had.
  claim names_fish_once(result, @swimmers.size)
  claim every id in result {
    0 <= id < @swimmers.size and @ledger.entries[id].status == :swimming
  }

  @swimming_inside(net).filter(id => net.mesh.holds(@ledger.entries[id].fish))
}
