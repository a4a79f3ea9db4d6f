import ./board { Board }
import ./paint/scene { Scene }
import ./rules/faces { Face }
import ./rules/puzzle { Puzzle }

var face = Face.child
live puzzle = Puzzle.make(@face.recipe(), @face.first_seed)

view Page() {
  <main class="game dark">
    <Board scene={Scene { survey: @puzzle.survey, labels: @puzzle.givens }}/>
    <select aria-label="Face" value={edit @face}>
      for choice in Face.all { <option value={choice.name}>{choice.title}</option> }
    </select>
  </main>
}
