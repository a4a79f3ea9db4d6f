// The notebook's page on the chosen block, and the pages that it shows when there's none.
import ./advising
import ./chart { Chart }
import ./ledger { Ledger }
import ./rules/survey { hardness_at }
import ./rules/weather { Rock, last_winter }
import ./session
import ./wording

pub view Inspector(cell: Int, vein: Int) {
  live survey = session.puzzle.survey
  live name = @survey.grid().name(cell)
  live chart = Chart.of_block(@survey, advising.estimate, cell)

  <div class="leaf">
    <h3 aria-live="polite">
      "Block {@name} "
      <small>"in a vein of {@survey.veins.blocks(vein).size}, {describe_label(vein)}"</small>
    </h3>
    <p class="fate">"{wording.recorded_fate(@survey, cell)}."</p>
    <Ledger chart={@chart} label="The winters of {@name}"/>
    <ul class="chart-key">
      <li><i class="mark-exposed"></i>"exposed"</li>
      <li><i class="mark-perhaps"></i>"perhaps exposed"</li>
      <li><i class="mark-covered"></i>"covered"</li>
      if @chart.winters.any(winter => @chart.marked.has(winter)) {
        <li><i class="marked"></i>"when it fell"</li>
      }
    </ul>
    if session.attempt.is_given(vein) {
      <p class="muted">"This vein is given, since no date or outline could settle its rock."</p>
    } else {
      <p class="limits muted">"So its hardness is {wording.hardness_limits(@survey, cell)}."</p>
    }
  </div>
}

fn describe_label(vein: Int) -> Text {
  if session.attempt.cross(vein) is some(cross) {
    return "unlabeled, with {cross.name} crossed out"
  }

  rock = session.attempt.markings.labels[vein] else return "unlabeled"
  if session.attempt.supposed_vein() == vein { return "supposed {rock.name}" }
  if session.attempt.is_given(vein) { "given as {rock.name}" } else { "labeled {rock.name}" }
}

pub view Welcome() {
  <div class="leaf">
    <p class="lede">
      "Each winter, a block takes a point of wear for every exposed side. It falls when its wear "
      "reaches its hardness. The dark seams part this face into veins, each of a single rock. "
      "Work out which, from the way that it wore down."
    </p>
    <MapKey/>
    <p>
      <strong>"Choose a block to see its winters."</strong>
      " A dated one near the air is a good start."
    </p>
  </div>
}

pub view MapKey() {
  live outlines = session.puzzle.survey.outlines

  <ul class="map-key">
    <li><span class="plaque">"3"</span>"A sample date. A block marked 3 fell in winter 3."</li>
    <li><span class="outline first"></span>"What still stood after winter {@outlines.first}."</li>
    <li>
      <span class="outline second"></span>"What still stood after winter {@outlines.second}."
    </li>
    <li><span class="swatch rock-medium pinned"></span>"Pinned rock is given."</li>
    <li>
      <span class="swatch rock-soft"><em>"2"</em></span>"A date that follows from your labels."
    </li>
    <li><span class="cross">"S"</span>"A rock that you've crossed out: S, M or H."</li>
    <li><span class="swatch rock-soft hatched"></span>"Hatched rock has changed in a trial."</li>
  </ul>
}

pub view Solved() {
  live puzzle = session.puzzle
  live last_fall = @puzzle.answer.falls.max() else 0
  live hints = session.progress.hinted.size.with_noun("hint", "hints")
  live checks = Int(session.progress.checks).with_noun("check", "checks")

  <div class="leaf solved" role="status">
    <h3>"You've read the rock"</h3>
    <p class="lede">
      "Every date and both outlines are explained, with {@hints} and {@checks}. "
      if @last_fall <= last_winter {
        "Now watch the face soften, until its last block falls in winter {@last_fall}."
      } else {
        "Now watch the face soften. Its heart outlasts {last_winter} winters."
      }
    </p>
    <ul class="map-key">
      for rock in Rock.all {
        <li>
          <span class="swatch rock-{rock.name}"></span>
          "{count_blocks(rock)} blocks of {rock.name} rock"
        </li>
      }
    </ul>
    <p class="muted">"Each crack is a point of wear. Drag the slider to stop at any winter."</p>
  </div>
}

fn count_blocks(rock: Rock) -> Int {
  (veins, rocks) = (session.puzzle.survey.veins, session.puzzle.answer.rocks)
  List
    .filled_by(veins.grid.size(), cell => hardness_at(veins, rocks, cell))
    .count(it => it == rock.hardness)
}
