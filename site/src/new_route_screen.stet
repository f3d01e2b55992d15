// A setter places a route's holds on the wall, and enters its plan.
import drafts
import editing { Draft }
import icons { Icon }
import router
import ../../share/sequences { HoldNumber, max_holds }
import ../../share/spots { PlacedHold, Spot }
import ../../src/competitions
import ../../src/setting { NewRoute }
import ./layout { BackLink }
import ./route_fields { RouteFields }
import ./shell { Shell }
import ./wall_drawing { WallDrawing }

view NewRouteScreen(id: Text) at "/competitions/{id}/new-route" in Shell {
  live overview = await Server.competitions.overview(id)
  var draft = Draft<NewRoute>.blank()
  live placed = numbered(@draft.spots.value() else [])

  fn place(spot: Spot) {
    number = HoldNumber.of(@draft.spots.size + 1) else return
    @draft.spots.push(Draft.of(spot))
    route_fields.add_to_plan(edit @draft.details, number)
  }

  fn take_off_last() {
    last = copy @placed.last() else return
    _ = @draft.spots.pop()
    @draft.details.sequence.set(sequences.without(@draft.details.sequence.text(), last.number))
    @draft.details.required.set(
      (@draft.details.required.value() else []).filter(hold => hold != last.number)
    )
  }

  fn lay_out(count: HoldCount) {
    typed: Text = @draft.details.sequence.text()
    for spot in spots.zigzag(count) { place(spot) }
    if not typed.is_blank() { @draft.details.sequence.set(typed) }
  }

  <title>"New route"</title>
  <BackLink href="/competitions/{id}">{@overview.details.name}</BackLink>
  <hgroup>
    <h1>"New route"</h1>
    <p>"Tap the wall to place each hold, in the order that it's climbed."</p>
  </hgroup>
  <div class="beside-wall">
    <aside>
      <WallDrawing
        holds={@placed}
        color={@draft.details.color.value() else :blue}
        marks={route_fields.marks_of(@draft.details)}
        is_tappable={true}
        on.tap_wall={place(value)}
        on.tap_hold={route_fields.add_to_plan(edit @draft.details, value)}
      />
      if @placed.is_empty() {
        <LayOutForm on.lay_out={lay_out(value)}/>
      } else {
        <button on.click={take_off_last()}>
          <Icon name={icons.undo_2}/>"Take off hold {@placed.size}"
        </button>
      }
    </aside>

    <form
      class="card"
      edits={edit @draft}
      key={id}
      on.submit={
        route_id = await Server.setting.add(id, form)
        router.push("/routes/{route_id}")
      }
    >
      <RouteFields draft={edit @draft.details}/>
      <drafts.Autosave name="new route"/>
      <footer><button class="primary">"Open for testing"</button></footer>
    </form>
  </div>
}

fn numbered(placed: [Spot]) -> List<PlacedHold> {
  List.filled_by(placed.size, i => PlacedHold { number: HoldNumber(i + 1), spot: placed[i] })
}

type HoldCount = Int where 1 <= it <= max_holds, "Enter a number from 1 to 99."

view LayOutForm(on.lay_out: HoldCount) {
  fn send(count: HoldCount) { on.lay_out(count) }

  <form class="row" on.submit={send(form)}>
    <label class="inline">
      "Or start with"
      <input name="count" aria-label="Number of holds" inputmode="numeric" value="10"/>
      "holds"
    </label>
    <button>"Lay them out"</button>
  </form>
}
