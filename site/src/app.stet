import widgets/shortcuts
import widgets/tooltips
import ./board { Board }
import ./commands
import ./controls { Palette, Tools }
import ./inspector { Inspector, Welcome }
import ./session

view Page() {
  var listener = shortcuts.Listener()

  <main
    class="game dark"
    on.keydown={if @listener.press(event, commands.all) is some(order) { commands.run(order) }}
  >
    <div class="stage">
      <Board/>
    </div>
    <aside class="notebook">
      <Heading/>
      <Palette/>
      <div class="leaves"><Leaf/></div>
      <Tools/>
    </aside>
    <tooltips.Tooltips/>
  </main>
}

view Heading() {
  live to_find = session.attempt.to_find()
  live labeled = @to_find - session.attempt.unlabeled()

  <div class="heading">
    <h2>{session.face.title}</h2>
    <p class="tally">"{@labeled} of {@to_find} veins labeled"</p>
    <progress aria-label="Veins labeled" max={@to_find} value={@labeled}></progress>
  </div>
}

view Leaf() {
  if session.selected is some(cell) and session.selected_vein is some(vein) {
    <Inspector cell={cell} vein={vein}/>
  } else {
    <Welcome/>
  }
}
