// The button that explains the game.
import icons { Icon }
import widgets/dialog
import widgets/shortcuts
import ./evening { throws_allowed }
import ./keys

pub view Help() {
  var is_open = false

  <button class="ghost icon" aria-label="How to play" on.click={@is_open = true}>
    <Icon name={icons.circle_question_mark}/>
  </button>
  if @is_open {
    <dialog.Dialog aria-label="Instructions" on.close={@is_open = false}>
      <div class="stack">
        <header class="row">
          <h2>"How to play"</h2>
          <button class="end" on.click={@is_open = false}>"Close"</button>
        </header>
        <p>
          "Catch the supper order before the sun sets. You have {throws_allowed} throws, and every order can be filled in one."
        </p>
        <p>
          "Press on the water to aim, and hold to wind up the spin. Let go when the ring turns gold. "
          "To call a throw off, let go outside the picture. The sliders and the keys do the same job."
        </p>
        <p>
          "A fish is caught only if it's inside the dotted ring when the weights meet the bottom, and is too big for the mesh. "
          "What the order needs is kept. The rest are released, and leave the cove."
        </p>
        <shortcuts.Sheet commands={keys.commands}/>
      </div>
    </dialog.Dialog>
  }
}
