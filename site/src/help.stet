// The dialog that explains the game.
import icons { Icon }
import widgets/dialog
import widgets/shortcuts
import ./commands
import ./inspector { MapKey }

pub view Help(on.close) {
  <dialog.Dialog class="wide-dialog" aria-label="How to play" on.close={on.close()}>
    <div class="dialog-body">
      <header>
        <h2>"How to play"</h2>
        <button class="ghost icon" aria-label="Close" on.click={on.close()}>
          <Icon name={icons.x}/>
        </button>
      </header>
      <p class="lede">
        "Label every vein soft, medium or hard. Just one way fits the record, and you never need to guess."
      </p>
      <Weathering/>
      <h3>"The record"</h3>
      <MapKey/>
      <Method/>
      <CrossesAndTrials/>
      <Links/>
      <h3>"Keys"</h3>
      <shortcuts.Sheet commands={commands.all}/>
    </div>
  </dialog.Dialog>
}

view Weathering() {
  <h3>"How stone wears"</h3>
  <ul>
    <li>
      "The dark seams part the face into veins. A vein is all one rock, and the next may be the same."
    </li>
    <li>
      "Each winter, a block takes one point of wear for every side that's open to the air. The eye is a hollow, so it counts as air. The mountain behind and below never gives way."
    </li>
    <li>
      "Soft rock falls at 2 points, medium at 4 and hard at 6. Nothing else brings a block down, even if all its neighbors have gone."
    </li>
    <li>
      "A winter's falls happen together. The sides that they uncover start to wear the winter after."
    </li>
  </ul>
}

view Method() {
  <h3>"How to reason"</h3>
  <ul>
    <li>
      "Say that a block has two open sides, and fell in winter 2. It stood at 2 points and fell at 4, so it's medium."
    </li>
    <li>
      "An outline is evidence too. A block that stood through 4 points of wear has to be hard."
    </li>
    <li>
      "Each label pencils in more dates, which tell you when the blocks behind were uncovered."
    </li>
    <li>
      "If a hint takes a neighbor's fall for granted, press Why? to see that neighbor's winters too."
    </li>
    <li>
      "From The Queen on, you'll have to work backward. Suppose a rock, and see whether a neighbor could still have fallen when it did."
    </li>
  </ul>
}

view CrossesAndTrials() {
  <h3>"Crosses"</h3>
  <ul>
    <li>
      "If an unlabeled vein can't be some rock, cross that out. Press again to take the cross off. Crossing out a second rock labels the vein with the third."
    </li>
    <li>
      "With soft crossed out, a vein is at least medium, and with hard crossed out, at most medium. The charts, the penciled dates and the slider follow. Crossing out medium is only a note."
    </li>
    <li>
      "A label hides the cross until you erase it. Check takes your crosses as they stand, and a hint sets them aside."
    </li>
  </ul>
  <h3>"Trials"</h3>
  <ul>
    <li>
      "To try a rock on an unlabeled vein, press Suppose. Then label and cross out the other veins as usual. Whatever you change is hatched. Check works, but Hint waits until the trial ends."
    </li>
    <li>
      "Keep leaves everything as it stands. Drop puts back every label and cross as it was. Rule it out does that too, and then crosses out the rock that you supposed, on your word."
    </li>
    <li>"Undo reopens a trial that you've ended, unless the face is solved."</li>
  </ul>
}

view Links() {
  <h3>"Links"</h3>
  <ul>
    <li>
      "Every puzzle has a number and a link. Press Copy link, in Faces or on a solved face, to send it to a friend or to come back to it. The link holds none of your work."
    </li>
    <li>
      "Opening a link makes its puzzle that face's own. If you've begun another puzzle there, you're asked first."
    </li>
  </ul>
}
