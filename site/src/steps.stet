// A sequence as a row of numbers, marked where it departs from the plan.
import ../../share/cards { ShownMethod, Step, StepKind }
import ../../share/sequences { HoldNumber }
import ./wording

pub view Steps(steps: [Step]) {
  <ol class="steps">
    for i, step in steps key i {
      <li
        class="step-{step.kind.name}"
        data-tip={meaning(step.kind)}
        aria-label="{step.hold}, {meaning(step.kind)}"
      >
        "{step.hold}"
      </li>
    }
  </ol>
}

// A sequence that isn't compared with anything, in which some holds stand out.
pub view PlainSteps(
  sequence: [HoldNumber],
  required: [HoldNumber] = [],
  changed: [HoldNumber] = [],
) {
  <ol class="steps">
    for i, hold in sequence key i {
      <li class.step-required={required.has(hold)} class.step-changed={changed.has(hold)}>
        "{hold}"
      </li>
    }
  </ol>
}

table meaning(kind: StepKind) -> Str {
  :as_planned   => "As planned"
  :added        => "Not in the plan"
  :reordered    => "Out of order"
  :repeated     => "Used again"
  :skipped      => "Required, but skipped"
  :left_out     => "Left out"
  :not_repeated => "Not returned to"
  :not_reached  => "Not reached"
}

// Says in words what the marks show, apart from a shortcut's skipped holds, which are its title.
pub fn summary(method: ShownMethod) -> Text {
  planned = method.departs_after else return ""
  place = if planned == 0 { "at the start" } else { "after hold {method.sequence[planned - 1]}" }
  steps = method.steps
  sentences = StepKind.all.filter_map(kind => {
    numbers = Set.of(steps.filter(step => step.kind == kind).map(step => step.hold)).keys()
    if numbers.is_empty() { none } else { sentence(kind, wording.holds(numbers)) }
  })

  (["Leaves the plan {place}."] + sentences).join(" ")
}

fn sentence(kind: StepKind, holds: Str) -> Text? {
  match kind {
    :added => "Adds {holds}."
    :reordered => "Takes {holds} out of order."
    :repeated => "Uses {holds} again."
    :left_out => "Leaves out {holds}."
    :not_repeated => "Doesn't return to {holds}."
    :as_planned | :skipped | :not_reached => none
  }
}
