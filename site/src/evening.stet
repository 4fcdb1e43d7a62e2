// One evening on the pier. This is where it's decided which fish are caught.
import ./aim { Aim }
import ./ledger { Ledger }
import ./net { Mesh, Net, has_met_bottom, radius_at_depth }
import ./plan { Plan }
import ./swimming { Swimmer, Water }

pub const throws_allowed = 5
pub const hauling_seconds = 1.8

// `covered` has the ids of the fish that the net landed over, and `caught` of those that it held.
pub data Cast { net: Net, covered: List<Int> = [], caught: List<Int> = [] }

pub type Phase = aiming | casting(Cast) | hauling(Cast, seconds: F64) | laid_out(Cast)

pub type Evening {
  pub readonly depth: F64,
  pub readonly ledger: Ledger,
  // There's one for each entry of the ledger, in the same order.
  pub readonly swimmers: List<Swimmer>,
  pub readonly phase: Phase = :aiming,
  pub readonly throws: Int = 0,
  pub readonly seconds: F64 = 0.0,
}
  claim @swimmers.size == @ledger.entries.size
  claim 0 <= @throws <= throws_allowed

pub fn Evening.new(plan: Plan) -> Evening {
  residents = plan.residents()
  ledger = Ledger(plan.order, residents.map(resident => (resident.kind, resident.length)))
  swimmers = List.filled_by(residents.size, id => {
    Swimmer(ledger.entries[id].fish, residents[id].route, residents[id].station, plan.depth)
  })

  Evening { depth: plan.depth, ledger, swimmers }
}

pub fn Evening.wants_another_throw(self) -> Bool {
  @throws < throws_allowed and not @ledger.is_order_filled()
}

pub fn Evening.can_throw(self) -> Bool { @phase is :aiming and @wants_another_throw() }

pub fn Evening.in_the_water(self) -> List<Swimmer> {
  @ledger.listed_as(:swimming).map(fish => @swimmers[fish.id])
}

// Does nothing unless the net is in hand and there's a reason to throw it.
pub fn Evening.throw(edit self, aim: Aim, mesh: Mesh) {
  // The net that flies is the one that the player set up, and it costs one throw.
  claim if old @phase is :aiming
      and old @throws < throws_allowed
      and not old @ledger.is_order_filled() {
    identical(self, Evening {
      ..old self,
      throws: old @throws + 1,
      phase: :casting(Cast { net: Net { aim, mesh } }),
    })
  } else {
    identical(self, old self)
  }

  if not @can_throw() { return }
  @throws += 1
  @phase = :casting(Cast { net: Net { aim, mesh } })
}

pub fn Evening.gather_net(edit self) {
  claim if old @phase is :laid_out(_) {
    identical(self, Evening { ..old self, phase: :aiming })
  } else {
    identical(self, old self)
  }

  if @phase is :laid_out(_) { @phase = :aiming }
}

// The rule of the catch, in the brief's terms: the weights have just met the bottom, the fish is
// inside their ring, and it's too big for the mesh. The time, the ring and the mesh all follow from
// the throw that the player made, and not from the net that the step left behind.
spec fn is_netted(before: Evening, elapsed: F64, after: Evening, id: Int) -> Bool {
  :casting(thrown) = before.phase else return false
  (aim, mesh) = (thrown.net.aim, thrown.net.mesh)
  has_met_bottom(aim, mesh, thrown.net.seconds + elapsed, before.depth)
    and aim.target().distance_to(after.swimmers[id].place) < radius_at_depth(aim, before.depth)
    and before.ledger.entries[id].fish.length > mesh.gap
}

// Moves everything on by a small part of a second.
pub fn Evening.step(edit self, elapsed: F64) {
  // No fish appears, vanishes, or changes its kind or length.
  claim @ledger.entries.size == old @ledger.entries.size
  claim every id in 0..@ledger.entries.size {
    @ledger.entries[id].fish == (old @ledger).entries[id].fish
  }

  // A swimming fish is caught if the rule says so, and at no other time.
  claim every id in 0..@ledger.entries.size {
    if (old @ledger).entries[id].status == :swimming {
      (@ledger.entries[id].status != :swimming) == is_netted(old self, elapsed, self, id)
    }
  }

  // A net that's out keeps its aim and its mesh, and is hauled once it's on the bottom.
  claim if old @phase is :casting(thrown) {
    @phase is :casting(cast) | :hauling(cast, _)
      and identical(cast.net, thrown.net.after(elapsed, @depth))
      and (@phase is :hauling(_, _)) == (cast.net.stage == :on_bottom)
  }

  // A fish that has been kept or released stays that way.
  claim every id in 0..@ledger.entries.size {
    if (old @ledger).entries[id].status != :swimming {
      @ledger.entries[id].status == (old @ledger).entries[id].status
    }
  }

  @seconds += elapsed
  match copy @phase {
    :casting(cast) => @follow_net(cast, elapsed)
    :hauling(cast, seconds) => {
      @move_fish(elapsed, none)
      is_ashore = seconds + elapsed >= hauling_seconds
      @phase = if is_ashore { :laid_out(cast) } else { :hauling(cast, seconds + elapsed) }
    }
    else => @move_fish(elapsed, none)
  }
}

fn Evening.follow_net(edit self, cast: Cast, elapsed: F64) {
  net = cast.net.after(elapsed, @depth)

  // At the splash, each fish's side of the mesh is settled by where the ring comes down.
  inside = @swimming_inside(if cast.net.stage == :flying { net } else { cast.net })
  covered = if cast.net.stage == :flying { inside } else { cast.covered }
  @move_fish(elapsed, net, inside)
  if net.stage == :on_bottom {
    caught = @held_by(net)
    @ledger.land(caught)
    @phase = :hauling(Cast { net, covered, caught }, 0.0)
  } else {
    @phase = :casting(Cast { net, covered })
  }
}

fn Evening.move_fish(edit self, elapsed: F64, net: Net?, inside: [Int] = []) {
  claim identical(self, Evening { ..old self, swimmers: @swimmers })

  water = Water { depth: @depth, seconds: @seconds, net }
  others = @in_the_water()
  for swimmer in others {
    var next = swimmer.after(elapsed, water, others)
    if net is some(thrown) { next.meet_mesh(thrown, inside.has(swimmer.fish.id)) }
    @swimmers[swimmer.fish.id] = next
  }
}

fn Evening.swimming_inside(self, net: Net) -> List<Int> {
  ids = List.filled_by(@swimmers.size, id => id)
  ids.filter(id => @ledger.entries[id].status == :swimming and net.surrounds(@swimmers[id].place))
}

fn Evening.held_by(self, net: Net) -> List<Int> {
  claim every id in result {
    net.surrounds(@swimmers[id].place) and @ledger.entries[id].fish.length > net.mesh.gap
  }

  // A haul has no fish twice, and none that an earlier haul had.
  claim every later in 0..result.size {
    every earlier in 0..later { result[earlier] != result[later] }
  }

  claim every id in result {
    0 <= id < @swimmers.size and @ledger.entries[id].status == :swimming
  }

  @swimming_inside(net).filter(id => net.mesh.holds(@ledger.entries[id].fish))
}
