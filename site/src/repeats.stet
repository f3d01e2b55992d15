// "I climbed this too" posts an attempt with a method's holds, and leaves the form's draft alone.
import icons { Icon }
import widgets/dialog
import ../../share/changes { ClimbTime }
import ../../share/sequences { Sequence }
import ../../src/attempts
import ../../src/route_page { RoutePage }
import ./posting
import ./steps { PlainSteps }
import ./when_climbed { WhenClimbed }

pub view RepeatButton(sequence: Sequence, on.press) {
  // A card may be closed and opened meanwhile, so the button can't keep track of this itself.
  live is_sending = send.running_for(sequence)

  <button
    class="small repeat"
    aria-label="I climbed this too: {sequences.write(sequence)}"
    aria-busy={if @is_sending { true }}
    on.click={if not @is_sending { on.press() }}
  >
    <Icon name={icons.plus}/>
    "I climbed this too"
  </button>
}

// The method may leave the page while this is open, so draw it outside the cards.
pub view RepeatDialog(route: RoutePage, sequence: Sequence, on.close) {
  var said: ClimbTime? = none

  <dialog.Dialog aria-label="Repeat {sequences.write(sequence)}" on.close={on.close()}>
    <form
      on.submit={
        // This closes without waiting for `send`, whose own refusal would have no form to show it.
        if posting.has_to_ask(route, sequence, @said) { fail posting.say_when() }
        send(route, sequence, @said)
        on.close()
      }
    >
      <h2>"I climbed this too"</h2>
      <PlainSteps
        sequence={sequence}
        changed={changes.to_holds(route.changes, sequence).map(it => it.hold)}
      />
      <WhenClimbed route={route} used={sequence} said={@said} on.pick={@said = value}/>
      <footer>
        <button type="button" on.click={on.close()}>"Cancel"</button>
        <button class="primary">"Post attempt"</button>
      </footer>
    </form>
  </dialog.Dialog>
}

pub action send(route: RoutePage, sequence: Sequence, said: ClimbTime?) {
  skip if running for sequence

  // It posts at most one attempt, on this route, with just these holds.
  claim Server.attempts.repeat.calls.size <= 1
  claim before Server.attempts.repeat(route_id: id, sequence: typed) {
    id == route.id and typed == sequences.write(sequence)
  }

  // The page takes a call that's just like an unanswered one for another try of it. So a repeat
  // never makes the form's call.
  claim Server.attempts.post never called

  outcome = await posting.repeat(route, sequences.write(sequence), said)
  posting.announce(route.id, outcome)
}
