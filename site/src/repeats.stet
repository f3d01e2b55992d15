// "I climbed this too" posts an attempt with a method's holds, and leaves the form's draft alone.
import icons { Icon }
import ../../share/sequences { Sequence }
import ../../src/route_page { RoutePage }
import ./posting

pub view RepeatButton(sequence: Sequence, on.press) {
  // A card may be closed and opened meanwhile, so the button can't keep track of this itself.
  live is_sending = send.running_for(sequence)

  <button
    class="small repeat"
    aria-label="I climbed this too: {sequences.write(sequence)}"
    aria-busy={@is_sending}
    on.click={if not @is_sending { on.press() }}
  >
    <Icon name={icons.plus}/>
    "I climbed this too"
  </button>
}

pub action send(route: RoutePage, sequence: Sequence) {
  skip if running for sequence

  outcome = await posting.post(route, sequences.write(sequence), none, "")
  posting.announce(route.id, outcome)
}
