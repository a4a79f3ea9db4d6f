// The controls for the film, under the picture.
import icons { Icon }
import ./film
import ./session

pub view Timeline() {
  live outlines = session.puzzle.survey.outlines
  live action = if film.is_playing { "Pause" } else { "Play the winters" }

  <div class="timeline">
    <button
      class="icon play"
      class.primary={session.is_solved}
      aria-label={@action}
      data-tip={@action}
      on.click={film.play_or_pause()}
    >
      <Icon name={if film.is_playing { icons.pause } else { icons.play }}/>
    </button>
    <p class="reading">
      <strong>
        if film.winter == 0 { "As carved" } else { "Winter {film.winter}" }
      </strong>
      <small>{describe_standing()}</small>
    </p>
    <input
      type="range"
      aria-label="Winter"
      min="0"
      max={Int(film.length)}
      value={Int(film.winter)}
      on.input={film.go_to(value)}
      on.keydown={if event.key.starts_with("Arrow") { event.stop_propagation() }}
    />
    <OutlineButton winter={@outlines.first} is_first={true}/>
    <OutlineButton winter={@outlines.second} is_first={false}/>
  </div>
}

// A second press goes back to the face as it was carved.
view OutlineButton(winter: Int, is_first: Bool) {
  <button
    class="ghost small"
    aria-label="Outline of winter {winter}"
    aria-pressed={film.winter == winter}
    data-tip="See the outline of winter {winter}"
    on.click={film.go_to(if film.winter == winter { 0 } else { winter })}
  >
    <span class="outline" class.first={is_first} class.second={not is_first}></span>"{winter}"
  </button>
}

fn describe_standing() -> Text {
  winter = film.winter
  fewest = film.falls.earliest.count(fall => fall > winter)
  most = film.falls.latest.count(fall => fall > winter)
  if fewest == most { most.with_noun("block", "blocks") } else { "{fewest} to {most} blocks" }
}
