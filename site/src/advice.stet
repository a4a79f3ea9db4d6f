// The notebook's pages for a hint and for a check.
import browser
import ./advising { Advice }
import ./asking { Place, Why }
import ./chart { Chart }
import ./ledger { Ledger }
import ./playing
import ./rules/argument { Argument }
import ./rules/deduction { Deduction }
import ./rules/reason { Reason }
import ./session
import ./wording

pub view AdviceLeaf(advice: Advice) {
  live has_crosses = session.attempt.shows_a_cross()
  live suspect = if @has_crosses { "label or cross" } else { "label" }
  live suspects = if @has_crosses { "labels and crosses" } else { "labels" }

  <div class="leaf advice" role="status" aria-atomic="false">
    match advice {
      :hint(hint) => <Hint hint={hint}/>
      :clash(clash) => {
        <h3 id="advice-heading">"A {@suspect} is wrong"</h3>
        <p>
          "Here's the first place where your {@suspects} part ways with the record. The fault may be in this vein, in the rock that covers it, or farther out."
        </p>
        <div class="refutation"><Steps argument={clash} number={0} hinted={none}/></div>
      }
      :no_clash => {
        <h3 id="advice-heading">"Nothing clashes so far"</h3>
        <p id="advice-opening">
          "No block is at odds with the record yet. A wrong {@suspect} may only show once the veins around it have theirs."
        </p>
      }
    }
  </div>
}

view Hint(hint: Deduction) {
  live name = session.puzzle.survey.grid().name(hint.first_block())
  live label = session.attempt.markings.labels[hint.vein]
  live other_mistakes = session.attempt.mistakes() - (if @label is none { 0 } else { 1 })

  <h3 id="advice-heading">
    "The vein through {@name} is {hint.rock.name}"
    if @label is some(wrong) { ", not {wrong.name}" }
  </h3>
  if session.attempt.cross(hint.vein) == hint.rock {
    <p class="verdict wrong">
      "You've crossed out {hint.rock.name} there, and that cross is wrong."
    </p>
  }
  if @other_mistakes > 0 {
    <p class="verdict wrong">
      "This hint sets aside {@other_mistakes.with_noun("wrong label", "wrong labels")} elsewhere."
    </p>
  }
  for number, refutation in hint.refutations key refutation.rock {
    <div class="refutation">
      <h4>{wording.assumption(refutation)}</h4>
      <Steps argument={refutation.argument} number={number} hinted={hint.vein}/>
    </div>
  }
  <button
    class="primary"
    on.click={
      playing.label_selected(hint.rock)
      Window.focus("face")
    }
  >
    "Label it {hint.rock.name}"
  </button>
}

// `number` tells a hint's two arguments apart. `hinted` is the vein that a hint is about.
view Steps(argument: Argument, number: Int, hinted: Int?) {
  live survey = session.puzzle.survey

  for index, step in argument.steps key index {
    place = Place { argument: number, step: index }
    <p class="step">{wording.conclusion(@survey, advising.working, hinted, argument.pace, step)}</p>
    <Winters
      chart={Chart.of_step(@survey, advising.estimate, argument, index)}
      cell={step.cell}
      place={place}
    />

    // The answers aren't drawn inside one another, so a deep one is as wide as the first.
    for why in asking.open_under(place) key why.place() {
      <Answer why={why} step_cell={step.cell}/>
    }
  }
  if argument.steps.last() is some(last) {
    <p class="contradiction">
      "But {wording.contradicted_fate(@survey, argument.pace, last.cell)}."
    </p>
  }
}

view Answer(why: Why, step_cell: Int) {
  live survey = session.puzzle.survey
  live reason = Reason.of(@survey, advising.working, advising.estimate, why.limit)
  live trail = [step_cell] + why.from.asked.map(limit => limit.cell)

  <div class="answer" on.mount={element.scroll_into_view(block: :nearest)}>
    <header>
      <strong>"Why “{why.note}”?"</strong>
      <small>"Asked from {@trail.map(cell => @survey.grid().name(cell)).join(" › ")}"</small>
    </header>
    <p>{wording.explanation(@survey, advising.working, @reason)}</p>
    <Winters
      chart={Chart.of_reason(@survey, advising.estimate, @reason)}
      cell={why.limit.cell}
      place={why.place()}
    />
  </div>
}

view Winters(chart: Chart, cell: Int, place: Place) {
  <Ledger
    id={if place == Place { argument: 0, step: 0 } { "advice-opening" } else { none }}
    chart={chart}
    label="The winters of {session.puzzle.survey.grid().name(cell)}"
    asked={asking.asked_from(place)}
    on.ask={asking.toggle(Why { from: place, limit: value.question else return, note: value.note })}
  />
}
