// The dialog that explains the game.
import icons { Icon }
import widgets/dialog
import widgets/shortcuts
import ./commands
import ./inspector { MapKey }

pub view Help(on.close) {
  <dialog.Dialog class="wide-dialog" aria-label="How to play" on.close={on.close()}>
    <div class="dialog-body">
      <header>
        <h2>"How to play"</h2>
        <button class="ghost icon" aria-label="Close" on.click={on.close()}>
          <Icon name={icons.x}/>
        </button>
      </header>
      <p class="lede">
        "Label every vein soft, medium or hard. Just one way fits the record, and you never need to guess."
      </p>
      <Weathering/>
      <h3>"The record"</h3>
      <MapKey/>
      <Method/>
      <h3>"Keys"</h3>
      <shortcuts.Sheet commands={commands.all}/>
    </div>
  </dialog.Dialog>
}

view Weathering() {
  <h3>"How stone wears"</h3>
  <ul>
    <li>
      "The dark seams part the face into veins. A vein is all one rock, and the next may be the same."
    </li>
    <li>
      "Each winter, a block takes one point of wear for every side that's open to the air. The eye is a hollow, so it counts as air. The mountain behind and below never gives way."
    </li>
    <li>
      "Soft rock falls at 2 points, medium at 4 and hard at 6. Nothing else brings a block down, even if all its neighbors have gone."
    </li>
    <li>
      "A winter's falls happen together. The sides that they uncover start to wear the winter after."
    </li>
  </ul>
}

view Method() {
  <h3>"How to reason"</h3>
  <ul>
    <li>
      "Say that a block has two open sides, and fell in winter 2. It stood at 2 points and fell at 4, so it's medium."
    </li>
    <li>
      "An outline is evidence too. A block that stood through 4 points of wear has to be hard."
    </li>
    <li>
      "Each label pencils in more dates, which tell you when the blocks behind were uncovered."
    </li>
    <li>
      "If a hint takes a neighbor's fall for granted, press Why? to see that neighbor's winters too."
    </li>
    <li>
      "From The Queen on, you'll have to work backward. Try a label, and see whether a neighbor could still have fallen when it did."
    </li>
  </ul>
}
