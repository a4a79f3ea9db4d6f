// The notebook's pages for a hint and for a check.
import ./chart { Chart }
import ./ledger { Ledger }
import ./rules/argument { Argument }
import ./rules/deduction { Deduction }
import ./session { Advice }
import ./wording

pub view AdviceLeaf(advice: Advice) {
  <div class="leaf advice" role="status">
    match advice {
      :hint(hint) => <Hint hint={hint}/>
      :clash(clash) => {
        <h3>"A label is wrong"</h3>
        <p>
          "Here's the first place where your labels part ways with the record. The fault may be in this vein, in the rock that covers it, or farther out."
        </p>
        <div class="refutation"><Steps argument={clash} supposed={none}/></div>
      }
      :no_clash => {
        <h3>"Nothing clashes so far"</h3>
        <p>
          "No block is at odds with the record yet. A wrong label may only show once the veins around it have theirs."
        </p>
      }
    }
  </div>
}

view Hint(hint: Deduction) {
  live name = session.puzzle.survey.grid().name(hint.first_block())
  live label = session.attempt.labels[hint.vein]
  live other_mistakes = session.attempt.mistakes() - (if @label is none { 0 } else { 1 })

  <h3>
    "The vein through {@name} is {hint.rock.name}"
    if @label is some(wrong) { ", not {wrong.name}" }
  </h3>
  if @other_mistakes > 0 {
    <p class="verdict wrong">
      "This hint sets aside {@other_mistakes.with_noun("wrong label", "wrong labels")} elsewhere."
    </p>
  }
  for refutation in hint.refutations key refutation.rock {
    <div class="refutation">
      <h4>{wording.supposition(refutation)}</h4>
      <Steps argument={refutation.argument} supposed={hint.vein}/>
    </div>
  }
  <button
    class="primary"
    on.click={
      session.label_selected(hint.rock)
      Window.focus("face")
    }
  >
    "Label it {hint.rock.name}"
  </button>
}

// `supposed` is the vein whose rock the argument is trying out.
view Steps(argument: Argument, supposed: Int?) {
  live survey = session.puzzle.survey

  for index, step in argument.steps key index {
    <p class="step">
      {wording.conclusion(@survey, session.working_labels, supposed, argument.pace, step)}
    </p>
    <Ledger
      chart={Chart.of_step(@survey, session.estimate, argument, index)}
      label="The winters of {@survey.grid().name(step.cell)}"
    />
  }
  if argument.steps.last() is some(last) {
    <p class="contradiction">
      "But {wording.contradicted_fate(@survey, argument.pace, last.cell)}."
    </p>
  }
}
