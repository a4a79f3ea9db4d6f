// The dialog in which a player picks a face, or begins the present one again.
import icons { Icon }
import widgets/dialog
import ./replacing { Start }
import ./rules/carving { Carving }
import ./rules/faces { Face }
import ./session
import ./sharing { CopyLink }

pub view Gallery(on.close) {
  fn begin_again(start: Start) {
    if await replacing.begin_again(start) is not :declined { await on.close() }
  }

  <dialog.Dialog class="wide-dialog" aria-label="Faces" on.close={on.close()}>
    <div class="dialog-body">
      <header>
        <h2>"Six faces in the range"</h2>
        <button class="ghost icon" aria-label="Close" on.click={on.close()}>
          <Icon name={icons.x}/>
        </button>
      </header>
      <div class="open-puzzle">
        <h3>"{session.face.title}, no. {session.progress.seed}"</h3>
        <CopyLink/>
      </div>
      <div class="faces">
        for face in Face.all {
          <Portrait
            face={face}
            on.choose={
              session.open_face(face)
              on.close()
            }
          />
        }
      </div>
      <footer>
        <p class="muted">
          "New veins make a fresh puzzle in {session.face.title}, as often as you like."
        </p>
        <button on.click={await begin_again(:same_puzzle)}>"Start over"</button>
        <button
          disabled={session.progress.seed == session.face.first_seed}
          on.click={await begin_again(:first_puzzle)}
        >
          "First puzzle"
        </button>
        <button on.click={await begin_again(:new_veins)}>"Lay new veins"</button>
      </footer>
    </div>
  </dialog.Dialog>
}

view Portrait(face: Face, on.choose) {
  live carving = face.recipe().carving
  live standing = session.standing(face)

  <button
    class="plain portrait standing-{@standing.name}"
    aria-current={face == session.face}
    autofocus={face == session.face}
    on.click={on.choose()}
  >
    <svg
      viewBox="-1 -2 {@carving.grid.width + 1} {@carving.grid.height + 2}"
      preserveAspectRatio="xMaxYMax meet"
      aria-hidden="true"
    >
      <path d={silhouette(@carving)}/>
    </svg>
    <strong>{face.title}</strong>
    <small>"{face.grade} · {@standing.title}"</small>
  </button>
}

fn silhouette(carving: Carving) -> Text {
  var path = ""
  for cell, is_stone in carving.is_stone {
    if is_stone {
      path.add("M{carving.grid.column(cell)} {carving.grid.row(cell)}h1v1h-1z")
    }
  }

  path
}
