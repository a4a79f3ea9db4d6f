import icons { Icon }
import widgets/dialog
import widgets/shortcuts
import widgets/toasts
import widgets/tooltips
import ./advice { AdviceLeaf }
import ./advising
import ./board { Board }
import ./commands
import ./controls { Onward, Palette, Tools }
import ./gallery { Gallery }
import ./help { Help }
import ./inspector { Inspector, Solved, Welcome }
import ./paint/brush { CanvasLettering, Lettering }
import ./selection
import ./session
import ./sharing { BrowserCopier, Copier }
import ./timeline { Timeline }

with Lettering = CanvasLettering {}
with Copier = BrowserCopier {}

view Page() {
  var listener = shortcuts.Listener()

  task follow_link { await sharing.follow_link() }

  <main
    class="game dark"
    on.keydown={if @listener.press(event, commands.all) is some(order) { commands.run(order) }}
  >
    <div class="stage">
      <Masthead/>
      <Board/>
      <Timeline/>
    </div>
    <aside class="notebook">
      <Heading/>
      <Palette/>
      <div class="leaves"><Leaf/></div>
      if session.is_solved { <Onward/> } else { <Tools/> }
    </aside>
    <dialog.ConfirmDialog/>
    <toasts.ToastList/>
    <tooltips.Tooltips/>
  </main>
}

view Masthead() {
  var shows_gallery = false
  var shows_help = false

  <header class="masthead">
    <h1>"The Weathered Stone Face"</h1>
    <nav>
      <button class="small" aria-label="Faces" on.click={@shows_gallery = true}>
        <Icon name={icons.mountain_snow}/><span>"Faces"</span>
      </button>
      <button class="small" aria-label="How to play" on.click={@shows_help = true}>
        <Icon name={icons.book_open}/><span>"How to play"</span>
      </button>
    </nav>
  </header>
  if @shows_gallery { <Gallery on.close={@shows_gallery = false}/> }
  if @shows_help { <Help on.close={@shows_help = false}/> }
}

view Heading() {
  live to_find = session.attempt.to_find()
  live labeled = @to_find - session.attempt.unlabeled()

  <div class="heading">
    <h2>{session.face.title}</h2>
    <p class="tally">"{@labeled} of {@to_find} veins labeled"</p>
    <progress aria-label="Veins labeled" max={@to_find} value={@labeled}></progress>
  </div>
}

view Leaf() {
  live is_full_but_wrong = session.attempt.unlabeled() == 0 and not session.is_solved

  // In a trial, nothing is flagged until the player asks.
  if @is_full_but_wrong and advising.advice is none and session.attempt.trial is none {
    <p class="verdict wrong" role="status">
      "Every vein has a label, but they don't fit the record. Check will show where."
    </p>
  }

  if advising.advice is some(given) {
    <AdviceLeaf advice={given}/>
  } else if selection.cell is some(cell) and selection.vein is some(vein) {
    <Inspector cell={cell} vein={vein}/>
  } else if session.is_solved {
    <Solved/>
  } else {
    <Welcome/>
  }
}
