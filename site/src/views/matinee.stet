// What the audience sees of a matinee: the act that's on, and how each has gone.
import ../life/performance { Performance }
import ../state

pub view Placard(matinee: Performance) {
  if state.nursery.act_on_stage() is some(index) {
    <p class="placard">"Act {index + 1} of {matinee.acts.size}: {matinee.acts[index].label()}"</p>
  }
}

pub view Verdicts(matinee: Performance) {
  <section class="verdicts" aria-label="Verdicts">
    <p role="status">{summary(matinee, state.nursery.act_on_stage())}</p>
    <ol>
      for i, act in matinee.acts key i {
        verdict = matinee.verdicts.get(i)
        <li
          class.nailed={verdict == true}
          class.fluffed={verdict == false}
          aria-current={state.nursery.act_on_stage() == i}
        >
          {act.label()}
          if verdict is some(went_right) {
            <span class="sr-only">
              if went_right { " went right" } else { " was fluffed" }
            </span>
          }
        </li>
      }
    </ol>
  </section>
}

fn summary(matinee: Performance, act_on_stage: Size?) -> Text {
  (right, all) = (matinee.verdicts.count(went_right => went_right), matinee.acts.size)
  if matinee.act_due() is none {
    return "{right} of {all.with_noun("act", "acts")} went right."
  }

  if act_on_stage is none { "The matinee was cut short." } else { "Today's matinee:" }
}
