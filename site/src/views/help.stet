// The rules and the controls, in a dialog.
import widgets/dialog
import widgets/shortcuts { Command }
import ../input/commands { Action }

pub view Help(keys: [Command<Action>], on.close) {
  <dialog.Dialog class="help" aria-label="How to play" on.close={on.close()}>
    <h2 tabindex="-1" autofocus>"How to play"</h2>
    <p>"Fit one glass tube between A and Z. Every sign has exactly one answer."</p>
    <ul>
      <li>
        <b>"The note"</b>" lists the straight runs in order. A run of 3 moves three cells on."
      </li>
      <li>
        <b>"Every bend"</b>" is a right angle. The tube never uses a cell twice on one layer."
      </li>
      <li>
        <b>"A run of 1"</b>
        " may be a dip to the back layer, or a rise from it. Back there the tube is "
        "painted black, and can pass behind itself."
      </li>
      <li>
        <b>"The counts"</b>
        " say how many cells glow in each row and column. A cell glows if the tube "
        "is on its front layer, even just to dip."
      </li>
      <li>
        <b>"Other letters"</b>
        " pin a bend in place: gold on the front layer, and black on the back."
      </li>
    </ul>
    <h3>"At the board"</h3>
    <p>
      "Drag from any loose end, or tap an arrow. A slanted arrow changes layers. Drag backward to take "
      "a run off. To start in the middle, pick a run on the note and then the cell where it begins."
    </p>
    <h3>"The pencil"</h3>
    <p>
      "On an order or a friend's sign, Pencil switches between bending and marking. Tap a cell to take it "
      `from blank to "glows", a pink square, to "dark", a cross, and back. A drag gives every cell the `
      "first one's new mark. The arrow keys move the pencil, and Enter marks. Marks are notes about the "
      `front layer, and never stop a bend. Front tube or a gold pin on a "dark" mark is a clash, in red.`
    </p>
    <h3>"Nudges and hints"</h3>
    <p>
      "Nudge gives a reason for the next step, from the puzzle, your runs and your marks. It shows a run's "
      "place or a line's cells in blue, and crosses out dead ends and cells that can't glow. If something "
      "is wrong, it says how much, but not what. Press it again to have it carried out, for free. Hint "
      "takes off wrong runs and marks, or else lays a run. Each nudge or hint counts as one hint."
    </p>
    <h3>"The mirror"</h3>
    <p>
      "In the studio, draw half of a sign, and end with a run to the left or right. Mirror, or M, stands a "
      "mirror upright through the flame, and carries the tube on through the reflection of your half. That "
      "has to fit on the board, and only the tube's end can be in the flame's column. One Undo takes it back."
    </p>
    <shortcuts.Sheet class="wide-only" commands={keys}/>
    <button class="primary" on.click={on.close()}>"Back to the bench"</button>
  </dialog.Dialog>
}
