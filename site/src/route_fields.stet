// The fields that describe a route, for setting one and for editing it.
import editing { Draft }
import ../../share/colors { Color }
import ../../share/sequences { HoldNumber }
import ../../src/setting { RouteDetails }
import ./layout { Field }
import ./wall_drawing { Marks }

pub view RouteFields(edit draft: Draft<RouteDetails>) {
  // A hold that has left the sequence keeps its box, so that it can be unticked.
  live choices = Set.of(planned(@draft) + (@draft.required.value() else [])).keys()

  <div class="route-fields">
    <Field label="Name" value={edit @draft.name} required autocomplete="off"/>
    <Field label="Grade" value={edit @draft.grade} autocomplete="off"/>
    <div>
      <label>
        "Color"
        <select value={edit @draft.color}>
          for color in Color.all { <option value={color.name}>{color.label}</option> }
        </select>
      </label>
    </div>
  </div>
  <Field
    label="Intended sequence"
    value={edit @draft.sequence}
    placeholder="1 2 3 4 5"
    inputmode="decimal"
    autocomplete="off"
  />
  <fieldset>
    <legend>"Hard section"</legend>
    <p class="muted">
      "Tick the holds that a climber has to use. You're alerted if anyone gets past one without it."
    </p>
    <div class="hold-choices">
      for hold in @choices key hold {
        <label>
          <input
            type="checkbox"
            aria-label="Require hold {hold}"
            value={hold}
            checked={edit @draft.required}
          />
          "{hold}"
        </label>
      }
    </div>
  </fieldset>
}

fn planned(draft: Draft<RouteDetails>) -> List<HoldNumber> {
  sequences.holds_in(draft.sequence.text())
}

// The plan as it has been typed so far.
pub fn marks_of(draft: Draft<RouteDetails>) -> Marks {
  plan = planned(draft)
  Marks { start: plan.first(), top: plan.last(), required: draft.required.value() else [], plan }
}

pub fn add_to_plan(edit draft: Draft<RouteDetails>, hold: HoldNumber) {
  draft.sequence.set(sequences.followed_by(draft.sequence.text(), hold))
}
