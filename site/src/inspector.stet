// The notebook's page on the chosen block, and the page that it shows until one is chosen.
import ./chart { Chart }
import ./ledger { Ledger }
import ./session
import ./wording

pub view Inspector(cell: Int, vein: Int) {
  live survey = session.puzzle.survey
  live name = @survey.grid().name(cell)
  live chart = Chart.of_block(@survey, session.estimate, cell)

  <div class="leaf">
    <h3 aria-live="polite">
      "Block {@name} "
      <small>"in a vein of {@survey.veins.blocks(vein).size}, {describe_label(vein)}"</small>
    </h3>
    <p class="fate">"{wording.recorded_fate(@survey, cell)}."</p>
    <Ledger chart={@chart} label="The winters of {@name}"/>
    <ul class="chart-key">
      <li><i class="mark-exposed"></i>"exposed"</li>
      <li><i class="mark-perhaps"></i>"perhaps exposed"</li>
      if @chart.marked.has(@chart.winters) { <li><i class="marked"></i>"when it fell"</li> }
    </ul>
    if session.attempt.is_given(vein) {
      <p class="muted">"This vein is given, since no date or outline could settle its rock."</p>
    } else {
      <p class="limits muted">"So its hardness is {wording.hardness_limits(@survey, cell)}."</p>
    }
  </div>
}

fn describe_label(vein: Int) -> Text {
  rock = session.attempt.labels[vein] else return "unlabeled"
  if session.attempt.is_given(vein) { "given as {rock.name}" } else { "labeled {rock.name}" }
}

pub view Welcome() {
  live outlines = session.puzzle.survey.outlines

  <div class="leaf">
    <p class="lede">
      "Each winter, a block takes a point of wear for every exposed side. It falls when its wear "
      "reaches its hardness. Work out the rock of every vein from the way that this face wore down."
    </p>
    <ul class="map-key">
      <li><span class="plaque">"3"</span>"This block fell in winter 3."</li>
      <li><span class="outline first"></span>"What still stood after winter {@outlines.first}."</li>
      <li>
        <span class="outline second"></span>"What still stood after winter {@outlines.second}."
      </li>
      <li><span class="swatch rock-medium pinned"></span>"Pinned rock is given."</li>
      <li>
        <span class="swatch rock-soft"><em>"2"</em></span>"A date that follows from your labels."
      </li>
    </ul>
    <p>
      <strong>"Choose a block to see its winters."</strong>
      " A dated one near the air is a good start."
    </p>
  </div>
}
