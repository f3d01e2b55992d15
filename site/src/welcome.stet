// What a visitor sees: what the app is for, beside the form to sign in.
import ../../share/sequences { HoldNumber }
import ../../share/spots { PlacedHold, Spot }
import ./sign_in { SignInForm }
import ./wall_drawing { Marks, WallDrawing }

const example_spots = [
  (30, 117), (50, 105), (38, 88), (66, 80), (76, 60), (46, 42), (58, 16), (18, 62),
]

const example_marks = Marks {
  start: 1,
  top: 7,
  plan: [1, 2, 3, 4, 5, 6, 7],
  required: [4, 5],
  climbed: [1, 2, 3, 8, 6, 7],
  skipped: [4, 5],
}

fn example_holds() -> List<PlacedHold> {
  List.filled_by(example_spots.size, i => {
    (x, y) = example_spots[i]
    PlacedHold { number: HoldNumber(i + 1), spot: Spot { x, y } }
  })
}

pub view Welcome() {
  <main class="welcome">
    <div class="wide-only" aria-hidden="true">
      <WallDrawing holds={example_holds()} color={:purple} marks={example_marks}/>
    </div>
    <div class="stack">
      <h1>"Shortcuts on the Wall"</h1>
      <p class="muted">
        "Find the way round the hard part before your competitors do. Setters enter the plan, testers post the holds that they really used, and each shortcut is flagged once."
      </p>
      <SignInForm/>
    </div>
  </main>
}
