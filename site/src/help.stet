// The button that explains the game.
import icons { Icon }
import widgets/dialog
import widgets/shortcuts
import ./evening { throws_allowed }
import ./keys
import ./score { order_points, points_per_throw_left, release_cost }
import ./season { season_length }
import ./stock { cove_size, nightly_growth }

pub view Help() {
  var is_open = false

  <button class="ghost icon" aria-label="How to play" on.click={@is_open = true}>
    <Icon name={icons.circle_question_mark}/>
  </button>
  if @is_open {
    <dialog.Dialog aria-label="Instructions" on.close={@is_open = false}>
      <div class="stack">
        <header class="row">
          <h2>"How to play"</h2>
          <button class="end" on.click={@is_open = false}>"Close"</button>
        </header>
        <p>
          "Catch the supper order before the sun sets. You have {throws_allowed} throws. In the week every order can be filled in one, but a season makes no such promise."
        </p>
        <p>
          "Press on the water to aim, and hold to wind up the spin. Let go when the ring turns gold. "
          "To call a throw off, let go outside the picture. The sliders and the keys do the same job. "
          "A touch that starts as a swipe, or is joined by a second finger, throws nothing."
        </p>
        <p>
          "A fish is caught only if it's inside the dotted ring when the weights meet the bottom, and is too big for the mesh. "
          "What the order needs is kept. The rest are released, and leave the cove for the evening."
        </p>
        <h3>"A season"</h3>
        <p>
          "A season is {season_length} evenings in one cove of {cove_size} fish. Its number decides the tides, the routes and the kinds that are ordered. "
          "Overnight, a young fish replaces each one that you kept. A released fish swims again but hasn't grown, and the others grow {nightly_growth} cm."
        </p>
        <p>
          "A kept fish earns its length in centimeters, and a released one costs {release_cost}. "
          "A filled order earns {order_points}, and {points_per_throw_left} for each throw left."
        </p>
        <p>
          "It's saved as you go, and no evening can be replayed. "
          "A throw is spent once it leaves your hand, and catches nothing if you leave before its weights meet the bottom."
        </p>
        <p>
          "A season can be shared by its address. Send it to a friend, and they fish the same cove, with none of your catches or points."
        </p>
        <h3>"Keys"</h3>
        <shortcuts.Sheet commands={keys.commands}/>
      </div>
    </dialog.Dialog>
  }
}
