// The notebook's buttons.
import icons { Icon }
import ./advising
import ./playing
import ./replacing
import ./rules/attempt { Ending, Trial }
import ./rules/weather { Rock }
import ./selection
import ./session
import ./sharing { CopyLink }

// Pressing the rock that a vein already has takes the label off again, and likewise a cross.
pub view Palette() {
  live current: Rock? = if selection.vein is some(vein) {
    session.attempt.markings.labels[vein]
  } else {
    none
  }

  live crossed: Rock? = if selection.vein is some(vein) {
    session.attempt.cross(vein)
  } else {
    none
  }

  <div class="rocks" role="group" aria-label="Mark this vein">
    for rock in Rock.all {
      <button
        class="plain rock rock-{rock.name}"
        class.crossed={@crossed == rock}
        aria-label={rock.title}
        aria-pressed={@current == rock}
        disabled={not playing.can_label}
        on.click={playing.label_selected(if @current == rock { none } else { rock })}
      >
        <span class="swatch">"{rock.hardness}"</span>
        <span>{rock.title}</span>
      </button>
    }
    for rock in Rock.all {
      <button
        class="plain working"
        aria-label="Cross out {rock.name}"
        aria-pressed={@crossed == rock}
        disabled={not playing.can_cross(rock)}
        on.click={playing.cross_selected(rock)}
      >
        <Icon name={icons.x}/>"Cross out"
      </button>
    }
    for rock in Rock.all {
      <button
        class="plain working"
        aria-label="Suppose {rock.name}"
        disabled={not playing.can_suppose(rock)}
        on.click={playing.suppose_selected(rock)}
      >
        <Icon name={icons.flask_conical}/>"Suppose"
      </button>
    }
  </div>
}

pub view Onward() {
  <div class="tools onward">
    if session.face.next() is some(next) {
      <button class="primary" on.click={session.open_face(next)}>
        "On to {next.title}"<Icon name={icons.arrow_right}/>
      </button>
    }
    <button on.click={_ = await replacing.begin_again(:new_veins)}>
      <Icon name={icons.shuffle}/>"New veins"
    </button>
    <CopyLink/>
  </div>
}

// An open trial is shown among the tools, which stay in view whatever else the notebook shows.
view OpenTrial(trial: Trial) {
  <div class="trial" role="group" aria-label="Trial">
    <p role="status">
      "Supposing {session.puzzle.survey.grid().name(trial.cell)}'s vein is "
      <strong>{trial.rock.name}</strong>
    </p>
    for ending in Ending.all {
      <button class="small" on.click={playing.end_trial(ending)}>{ending.title}</button>
    }
  </div>
}

pub view Tools() {
  <div class="tools">
    if session.attempt.trial is some(trial) { <OpenTrial trial={trial}/> }
    <button disabled={not advising.can_hint} on.click={advising.ask_for_hint()}>
      <Icon name={icons.lightbulb}/>"Hint"
    </button>
    <button
      class.primary={advising.can_check and session.attempt.unlabeled() == 0}
      disabled={not advising.can_check}
      on.click={advising.check_labels()}
    >
      <Icon name={icons.search_check}/>"Check"
    </button>
    <button
      class="ghost icon end"
      aria-label="Undo"
      data-tip="Undo"
      disabled={not playing.history.can_undo()}
      on.click={playing.undo()}
    >
      <Icon name={icons.undo_2}/>
    </button>
    <button
      class="ghost icon"
      aria-label="Redo"
      data-tip="Redo"
      disabled={not playing.history.can_redo()}
      on.click={playing.redo()}
    >
      <Icon name={icons.redo_2}/>
    </button>
  </div>
}
