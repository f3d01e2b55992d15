// A setter records that a hold has been moved, turned, added or taken off.
import calls
import icons { Icon }
import router
import widgets/toasts
import ../../share/cards { all_methods }
import ../../share/sequences { HoldNumber }
import ../../share/spots { Across, Down, PlacedHold, Spot, margin, wall_height, wall_width }
import ../../src/holds { SeenHold }
import ../../src/route_page { RoutePage }
import ../../src/wall { Note }
import ./layout { BackLink, Field }
import ./route_screen
import ./shell { Shell }
import ./wall_drawing { Marks, WallDrawing }

// Only what the setter has said. The rest is read from the wall, which another setter may change
// meanwhile. A hold that they haven't moved has no `to`.
type Pick = on_wall(number: HoldNumber, to: Spot?) | new_hold(Spot)

// The hold that's being changed, where it would go.
fn Pick.on(self, route: RoutePage) -> PlacedHold? {
  match self {
    :new_hold(spot) => PlacedHold { number: try route.next_hold, spot }
    :on_wall(number, to) => {
      saved = try route.holds.first_where(hold => hold.number == number)
      PlacedHold { number, spot: to else saved.spot }
    }
  }
}

view HoldsScreen(id: Text) at "/routes/{id}/holds" in Shell {
  live route = await Server.route_page.get(id)
  var pick: Pick? = none
  live moving = @pick?.on(@route)
  live others = @route.holds.filter(hold => hold.number != @moving?.number)

  fn put_at(spot: Spot) {
    picked = @pick else return
    match picked {
      :on_wall(number, _) => @pick = :on_wall(number, spot)
      :new_hold(_) => @pick = :new_hold(spot)
    }
  }

  <title>"Change a hold on {@route.name}"</title>
  <BackLink href="/routes/{id}">{@route.name}</BackLink>
  <hgroup>
    <h1>"Change a hold"</h1>
    <p>"Tap the hold that you've changed, and then tap where it is now."</p>
  </hgroup>
  if not @route.may_set {
    <p class="empty">"Only a setter can change a route's holds."</p>
    return
  }
  <div class="beside-wall">
    <aside>
      <WallDrawing
        holds={if @moving is some(hold) { @others + [hold] } else { @others }}
        color={@route.color}
        marks={Marks { ..route_screen.plan_marks(@route), chosen: @moving?.number }}
        is_tappable={true}
        on.tap_hold={if value != @moving?.number { @pick = :on_wall(value, none) }}
        on.tap_wall={put_at(value)}
      />
    </aside>
    if @moving is some(hold) {
      <ChangeForm
        key={if @pick is some(:new_hold(_)) { 0 } else { Int(hold.number) }}
        route={@route}
        hold={hold}
        on.put={put_at(value)}
        on.cancel={@pick = none}
      />
    } else {
      <div class="card stack">
        <p>
          "Record every hold that you move, turn, swap or take off. Attempts that used it stop counting, and the rest stay as they are."
        </p>
        if @route.next_hold is some(number) {
          <div>
            <button on.click={@pick = :new_hold(spots.nearest(0.12, 0.5))}>
              <Icon name={icons.plus}/>
              "Add hold {number}"
            </button>
          </div>
        }
      </div>
    }
  </div>
}

view ChangeForm(route: RoutePage, hold: PlacedHold, on.put: Spot, on.cancel) {
  live number = hold.number
  live decision = calls.deciding_on(SeenHold {
    number: @number,
    times_changed: route.changes.count(change => change.hold == @number),
  })

  live is_new = route.next_hold == @number
  live is_planned = route.findings?.sequence.has(@number) == true
  live ended = attempts_using(route, @number)
  var is_taken_off = false

  fn record(note: Note) {
    // Once a new hold has been saved, the form has the next number.
    done: Text = "The change to hold {@number} is recorded."
    await Server.holds.change(
      route.id,
      @decision.seen,
      if @is_taken_off { none } else { hold.spot },
      note,
    )
    toasts.show(done, kind: :success)
    router.push("/routes/{route.id}")
  }

  <form class="card" data-never-store="" on.submit={await record(form)}>
    <hgroup>
      <h2>
        if @is_new { "New hold {@number}" } else { "Hold {@number}" }
      </h2>
      if not @is_new {
        <p>"If you only turned or swapped it, leave it where it is."</p>
      }
    </hgroup>
    if not @is_taken_off { <SpotSliders spot={hold.spot} on.put={on.put(value)}/> }
    if not @is_new and not @is_planned {
      <label>
        <input type="checkbox" checked={edit @is_taken_off}/> "It's been taken off the wall"
      </label>
    }
    <Field
      label="A note for the testers"
      name="note"
      placeholder="Moved 20 cm left"
      autocomplete="off"
    />
    if @ended > 0 {
      <p class="alert warning">
        "{@ended.with_noun("attempt", "attempts")} used this hold, and will stop counting. That can't be undone."
      </p>
    }
    <footer>
      <button type="button" on.click={on.cancel()}>"Cancel"</button>
      <button class="primary">"Record the change"</button>
    </footer>
  </form>
}

// Of those that count now.
fn attempts_using(route: RoutePage, hold: HoldNumber) -> Int {
  found = route.findings else return 0
  all_methods(found.bypasses, found.other_methods)
    .filter(method => method.sequence.has(hold))
    .sum(method => method.attempts.size)
}

// For fine adjustments, and for those who use a keyboard.
view SpotSliders(spot: Spot, on.put: Spot) {
  <div class="columns">
    <label>
      "Across"
      <input
        type="range"
        min={margin}
        max={wall_width - margin}
        value={spot.x}
        on.input={on.put(Spot { ..spot, x: value })}
      />
    </label>
    <label>
      "Height"
      <input
        type="range"
        min={margin}
        max={wall_height - margin}
        value={Down(wall_height - spot.y)}
        on.input={on.put(Spot { ..spot, y: wall_height - value })}
      />
    </label>
  </div>
}
