// Seven evenings in one cove. This counts throws and fish, and knows nothing of where they swim.
import json { Json }
import ./almanac { SeasonNumber, plan_for }
import ./evening { Evening, throws_allowed }
import ./kitchen { can_fill }
import ./ledger { Ledger }
import ./plan { Plan }
import ./score { Score, earned, worth }
import ./stock { Stock }

pub const season_length = 7

pub type Season {
  pub readonly number: SeasonNumber,
  // The evenings before this one.
  pub readonly past: List<Score> = [],
  // The cove as it was when this evening started.
  pub readonly stock: Stock,
  pub readonly ledger: Ledger,
  pub readonly throws: Int = 0,
  // This evening's throws that haven't met the bottom. One whose tab has gone never will.
  pub readonly nets_out: Int = 0,
}
  claim @past.size < season_length
  claim 0 <= @nets_out <= @throws <= throws_allowed
  // The evening lists just the cove's fish, and they can fill its order.
  claim @ledger.entries.size == @stock.fish.size
  claim every id, entry in @ledger.entries {
    entry.fish.kind == @stock.fish[id].kind and entry.fish.length == @stock.fish[id].length
  }
  claim every line in @ledger.order.lines { can_fill(@stock, line) }
  claim every method { only_goes_forward(old self, self) }

// No evening is played again, no throw is won back, and no fish is landed twice in an evening. One
// that's kept is among the eaten from the next evening on.
spec fn only_goes_forward(before: Season, after: Season) -> Bool {
  after.number == before.number
    and after.past.starts_with(before.past)
    and (every number in before.stock.eaten { after.stock.eaten.has(number) })
    and if after.past.size == before.past.size {
      after.throws >= before.throws
        and after.stock == before.stock
        and after.ledger.order == before.ledger.order
        and every id, entry in before.ledger.entries {
          entry.status == :swimming or after.ledger.entries[id] == entry
        }
    } else {
      every id, entry in before.ledger.entries {
        if entry.status == :kept { after.stock.eaten.has(before.stock.fish[id].number) }
      }
    }
}

fn opening_ledger(number: SeasonNumber, evening: Int, stock: Stock) -> Ledger {
  claim earned(result, 0) == 0

  order = plan_for(number, evening, stock).order
  ledger = Ledger(order, stock.fish.map(one => (one.kind, one.length)))
  prove ledger.kept_of(order.lines[0].kind) == 0
  ledger
}

pub fn Season.new(number: SeasonNumber) -> Season {
  claim result.number == number and result.evening() == 1 and result.throws == 0
  claim result.total() == 0
  claim every entry in result.ledger.entries { entry.status == :swimming }

  stock = Stock()
  Season { number, stock, ledger: opening_ledger(number, 1, stock) }
}

pub fn Season.evening(self) -> Int { @past.size + 1 }
pub fn Season.plan(self) -> Plan { plan_for(@number, @evening(), @stock) }
pub fn Season.resume(self) -> Evening { Evening.resume(@plan(), @ledger, @throws) }
pub fn Season.tonight(self) -> Score { Score.of(@ledger, @throws) }

pub fn Season.total(self) -> Int {
  claim result == @past.sum(score => score.points()) + earned(@ledger, @throws)

  @past.sum(score => score.points()) + @tonight().points()
}

pub fn Season.is_evening_over(self) -> Bool {
  @throws == throws_allowed or @ledger.is_order_filled()
}

pub fn Season.is_finished(self) -> Bool { @evening() == season_length and @is_evening_over() }

pub type Move = throw | land(List<Int>) | move_on
pub Move is Json

// Returns false, and changes nothing, if the move can't be made now.
pub fn Season.play(edit self, move: Move) -> Bool {
  claim result or identical(self, old self)

  match move {
    :throw => @throw()
    :land(ids) => @land(ids)
    :move_on => @move_on()
  }
}

fn Season.throw(edit self) -> Bool {
  claim result == (old @throws < 5 and not old @ledger.is_order_filled())
  claim if result {
    identical(self, Season { ..old self, throws: old @throws + 1, nets_out: old @nets_out + 1 })
  }

  claim @total() == old @total()

  if @is_evening_over() { return false }
  @throws += 1
  @nets_out += 1
  true
}

// Each haul takes a throw of its own. A fish that another tab landed first stays as it was.
fn Season.land(edit self, ids: [Int]) -> Bool {
  claim result == (old @nets_out > 0 and every id in ids { 0 <= id < 43 })
  claim if result {
    identical(self, Season { ..old self, ledger: @ledger, nets_out: old @nets_out - 1 })
      and every id, entry in (old @ledger).entries {
        (@ledger.entries[id].status != :swimming) == (entry.status != :swimming or ids.has(id))
      }
  }

  if @nets_out == 0 or not ids.all(id => 0 <= id < @ledger.entries.size) { return false }
  @nets_out -= 1
  @ledger.land(ids)
  true
}

// A net that's still out catches nothing, and that's all that this does on the last evening.
fn Season.move_on(edit self) -> Bool {
  claim result == (old @is_evening_over() and (old @evening() < 7 or old @nets_out > 0))
  claim if result and old @evening() < 7 {
    @past == old @past + [old @tonight()]
      and @stock == (old @stock).overnight(old @ledger)
      and @throws == 0
      and every entry in @ledger.entries { entry.status == :swimming }
  }

  claim if result { @nets_out == 0 }
  claim @total() == old @total()

  if not @is_evening_over() or @is_settled() { return false }
  if not @is_finished() {
    stock = @stock.overnight(@ledger)
    ledger = opening_ledger(@number, @evening() + 1, stock)
    self = Season { number: @number, past: @past + [@tonight()], stock, ledger }
  }

  @nets_out = 0
  true
}

// It's finished, and there's no net out that could still change the total.
pub fn Season.is_settled(self) -> Bool { @is_finished() and @nets_out == 0 }
