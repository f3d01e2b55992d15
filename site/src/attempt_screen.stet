// A tester taps or types the holds that they used, and posts them with a comment.
import drafts
import editing { Draft }
import icons { Icon }
import router
import ../../share/changes { ClimbTime }
import ../../share/sequences
import ../../src/attempts { Outcome }
import ../../src/route_page
import ../../src/wall { Note }
import ./layout { BackLink, Field }
import ./notice
import ./posting
import ./shell { Shell }
import ./wall_drawing { Marks, WallDrawing }
import ./when_climbed { WhenClimbed }

// `said` is when they climbed. It's part of the draft, so that it can't be left over for another
// attempt.
data Entry { sequence: Text, said: ClimbTime?, comment: Note }

view AttemptScreen(id: Text) at "/routes/{id}/attempt" in Shell {
  live route = await Server.route_page.get(id)
  var draft = Draft<Entry>.blank()
  live used = sequences.holds_in(@draft.sequence.text())

  fn post(entry: Entry) -> Outcome {
    await posting.post(@route, entry.sequence, entry.said, entry.comment)
  }

  <title>"Your attempt on {@route.name}"</title>
  <BackLink href="/routes/{id}">{@route.name}</BackLink>

  // This screen stays until the route's page has come, and the notice mustn't be over a form.
  if notice.is_up() { return }
  <hgroup>
    <h1>"Which holds did you use?"</h1>
    <p>
      "Tap them in order, or type their numbers. If you fell, stop at the last one that you held."
    </p>
  </hgroup>
  <div class="beside-wall">
    <aside>
      // The plan is left off, so that it doesn't steer the tester's memory.
      <WallDrawing
        holds={@route.holds}
        color={@route.color}
        marks={Marks { start: @route.start, top: @route.top, climbed: @used }}
        is_tappable={true}
        on.tap_hold={@draft.sequence.set(sequences.followed_by(@draft.sequence.text(), value))}
      />
      <button
        disabled={@used.is_empty()}
        on.click={@draft.sequence.set(sequences.without_last(@draft.sequence.text()))}
      >
        <Icon name={icons.undo_2}/>
        "Undo the last hold"
      </button>
    </aside>
    <form
      class="card"
      edits={edit @draft}
      key={id}
      on.submit={
        outcome = await post(form)
        form.reset()
        posting.announce(id, outcome)
        router.push("/routes/{id}")
      }
    >
      <Field
        label="Holds, in order"
        value={edit @draft.sequence}
        placeholder="1 2 4 5"
        inputmode="decimal"
        autocomplete="off"
        required
      />
      <WhenClimbed
        route={@route}
        used={@used}
        said={@draft.said.value()}
        on.pick={@draft.said.set(value)}
      />
      <div>
        <label>
          "Comment"
          <textarea
            value={edit @draft.comment}
            placeholder="How did it feel? What made it work?"
          ></textarea>
        </label>
      </div>
      <drafts.Autosave name="attempt"/>
      <footer><button class="primary">"Post attempt"</button></footer>
    </form>
  </div>
}
