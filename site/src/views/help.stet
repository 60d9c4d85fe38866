// A short guide to the page, and its keys.
import widgets/dialog
import widgets/shortcuts
import ../state/commands

pub view Help(on.close) {
  <dialog.Dialog class="help" aria-label="How it works" on.close={on.close()}>
    <h2 tabindex="-1" autofocus>"How it works"</h2>
    <p>
      "Carpenters call this "
      <i>"kidori"</i>
      ": deciding where each timber lies in a log, before the first cut. Trace both ends, lay out the order, and then print the lines to ink."
    </p>
    <h3>"When a timber passes"</h3>
    <p>
      "With its drying allowance, it has to stay in the log from end to end, and leave room for one straight saw cut beside each neighbor. If it was ordered so, it also has to avoid the center and the sapwood all the way. A crack may enter it only in a length that can be cut off. If it slants, it needs a little more length, so that its ends can be squared."
    </p>
    <h3>"Sharing a blank"</h3>
    <p>
      "Short timbers can be cut end to end from one blank. Select a timber, and join it to a blank that has the section and the length to spare. The whole blank is checked, and moves as one. A timber that fails takes none of its length."
    </p>
    <h3>"Crosscuts"</h3>
    <p>
      "Centered crosscuts leave an offcut at each end of a blank. To keep its spare length in one piece, start them from the butt or the top. The end trim comes off that end first: more if a crack runs deeper, and less if the blank can't spare it."
    </p>
    <h3>"Locked timbers"</h3>
    <p>
      "A through cut is plumb or level, and goes right through the piece in hand. Blanks that no such cuts can part are locked. Their timbers still pass, since a hand saw can stop in a cut, but the page warns of them, and its searches lock none."
    </p>
    <h3>"Grain"</h3>
    <ul>
      <li>
        <strong>"Straight"</strong> " (masame): the rings meet the whole face at 45° or more."
      </li>
      <li><strong>"Rift"</strong> " (oimasa): at 15° or more, which still shows as lines."</li>
      <li>
        <strong>"Flat"</strong> " (itame): somewhere they lie along the face, and show as arches."
      </li>
    </ul>
    <p>
      "The page takes the log to run straight between its ends. It can't see a bend or a knot, so look at the log too."
    </p>
    <h3>"Keys for the selected timber"</h3>
    <p>"The arrow keys nudge its blank by 1 mm, or by 10 mm with Shift."</p>
    <shortcuts.Sheet
      commands={commands.keys.filter(it => it.id is not :nudge(_, _) and it.keys != "backspace")}
    />
    <footer><button class="primary" on.click={on.close()}>"Close"</button></footer>
  </dialog.Dialog>
}
