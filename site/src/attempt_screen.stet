// A tester taps or types the holds that they used, and posts them with a comment.
import calls
import drafts
import editing { Draft }
import icons { Icon }
import router
import widgets/toasts
import ../../share/changes { Answer }
import ../../share/sequences { HoldNumber }
import ../../src/attempts { Outcome }
import ../../src/route_page
import ../../src/wall { Note }
import ./layout { BackLink, Field }
import ./shell { Shell }
import ./wall_drawing { Marks, WallDrawing }
import ./when_climbed { WhenClimbed }
import ./wording

// The answer is part of the draft, so that it can't be left over for another attempt.
data Entry { sequence: Text, answer: Answer?, comment: Note }

view AttemptScreen(id: Text) at "/routes/{id}/attempt" in Shell {
  live route = await Server.route_page.get(id)
  var draft = Draft<Entry>.blank()
  live used = sequences.holds_in(@draft.sequence.text())

  fn post(entry: Entry) -> Outcome {
    holds = sequences.holds_in(entry.sequence)
    version = changes.version_to_post(@route.changes, @route.version, holds, entry.answer)
      else fail calls.invalid("Say when you climbed it.", field: "when")
    await Server.attempts.post(id, version, entry.sequence, entry.comment)
  }

  <title>"Your attempt on {@route.name}"</title>
  <BackLink href="/routes/{id}">{@route.name}</BackLink>

  // This screen stays until the route's page has come, and the notice mustn't be over a form.
  if @notice is not none { return }
  <hgroup>
    <h1>"Which holds did you use?"</h1>
    <p>
      "Tap them in order, or type their numbers. If you fell, stop at the last one that you held."
    </p>
  </hgroup>
  <div class="beside-wall">
    <aside>
      // The plan is left off, so that it doesn't steer the tester's memory.
      <WallDrawing
        holds={@route.holds}
        color={@route.color}
        marks={Marks { start: @route.start, top: @route.top, climbed: @used }}
        is_tappable={true}
        on.tap_hold={@draft.sequence.set(sequences.followed_by(@draft.sequence.text(), value))}
      />
      <button
        disabled={@used.is_empty()}
        on.click={@draft.sequence.set(sequences.without_last(@draft.sequence.text()))}
      >
        <Icon name={icons.undo_2}/>
        "Undo the last hold"
      </button>
    </aside>
    <form
      class="card"
      edits={edit @draft}
      key={id}
      on.submit={
        outcome = await post(form)
        form.reset()
        announce(id, outcome)
        router.push("/routes/{id}")
      }
    >
      <Field
        label="Holds, in order"
        value={edit @draft.sequence}
        placeholder="1 2 4 5"
        inputmode="decimal"
        autocomplete="off"
        required
      />
      <WhenClimbed
        route={@route}
        used={@used}
        answer={@draft.answer.value()}
        on.answer={@draft.answer.set(value)}
      />
      <div>
        <label>
          "Comment"
          <textarea
            value={edit @draft.comment}
            placeholder="How did it feel? What made it work?"
          ></textarea>
        </label>
      </div>
      <drafts.Autosave name="attempt"/>
      <footer><button class="primary">"Post attempt"</button></footer>
    </form>
  </div>
}

fn announce(route_id: Text, outcome: Outcome) {
  match outcome {
    :new_method => toasts.show("Posted. That's a new method.", kind: :success)
    :known_method => toasts.show("Posted. That method was already known.", kind: :success)
    :out_of_date(holds) => @notice = Notice { route_id, holds }
  }
}

// An attempt on this route doesn't count, because these holds have changed.
data Notice { route_id: Text, holds: List<HoldNumber> }

var notice: Notice? = none

// Shows the notice until it's dismissed or its route's page is left. A toast with a button goes
// when the code that waits for it is stopped, which a plain one doesn't.
task show_notice {
  restart on @notice

  Notice { route_id, holds } = @notice else return

  // A form's own push is ignored if the tester has moved on, perhaps to another form.
  if not is_at_route(route_id) { router.push("/routes/{route_id}") }
  text = "Your attempt is in the log, but doesn't count, because {wording.holds(holds)} changed after you climbed."
  await race(
    () => {
      _ = await toasts.show_with_button(text, "OK", kind: :warning, duration: 0s)
    },
    () => { await until not is_at_route(route_id) },
  )
  @notice = none
}

fn is_at_route(id: Str) -> Bool { router.segments() == ["routes", id] }
