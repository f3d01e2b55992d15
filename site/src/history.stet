// What has happened to a route's holds, and the attempts that ended with them.
import widgets/relative_time { RelativeTime }
import ../../share/changes { ShownChange }
import ../../src/findings { OldAttempt }
import ./method_card { AttemptLine }
import ./steps { PlainSteps }
import ./wording

pub view Changes(changes: [ShownChange]) {
  <section id="changes" class="stack">
    <h2>"Changed holds"</h2>
    <ul class="list">
      for change in changes.reversed() {
        <li>
          <div>
            <strong>"Hold {change.hold} was {wording.change(change.kind)}"</strong>
            if not change.note.is_blank() { <p class="note">{change.note}</p> }
            <small class="named">
              "{change.setter} · " <RelativeTime at={change.at} is_past={true}/>
            </small>
          </div>
        </li>
      }
    </ul>
  </section>
}

pub view OutOfDate(route_id: Text, attempts: [OldAttempt]) {
  <details id="out-of-date">
    <summary>
      "{attempts.size.with_noun("attempt no longer counts", "attempts no longer count")}"
    </summary>
    <ul class="list" tabindex="-1">
      for entry in attempts key entry.attempt.id {
        <li>
          <div class="stack old-attempt">
            <PlainSteps sequence={entry.sequence} changed={entry.changed}/>
            <p class="muted reason">"Climbed before {wording.holds(entry.changed)} changed."</p>
            <AttemptLine route_id={route_id} attempt={entry.attempt}/>
          </div>
        </li>
      }
    </ul>
  </details>
}
