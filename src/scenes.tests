// The helpers that scenes share. Those for accounts are in account.tests and people.tests.
import calls { Edit, Seen }
import test_tabs { BrowserTab, css }
import server/scenarios { TestClient, wait }
import ../share/bypasses { SeenBypass, Verdict }
import ../share/cards { ShownMethod }
import ../share/sequences { HoldNumber }
import ../share/spots { Spot }
import ./account { joined }
import ./attempts { Outcome }
import ./board
import ./competitions { CompetitionDetails }
import ./crew { Position }
import ./findings { Findings }
import ./holds { SeenHold }
import ./route { RouteName }
import ./route_page
import ./setting { NewRoute, RouteDetails }
import ./shortcuts { Alert, Alerts }
import ./state { CrewRole }
import ./wall { ladder }

// ## A competition and its crew

// A competition whose head setter is Ann, and whose tester is Bo.
pub data Event { id: Text, ann: TestClient, bo: TestClient }

pub fn spring_open() -> Event {
  ann = joined("Ann")
  id = ann.send(Server.competitions.start(CompetitionDetails { name: "Spring Open", date: none }))
  Event { id, ann, bo: let_in(ann, id, "Bo", :tester) }
}

pub fn Event.add(self, name: Str, role: CrewRole) -> TestClient { let_in(@ann, @id, name, role) }

pub fn let_in(head: TestClient, id: Str, name: Str, role: CrewRole) -> TestClient {
  newcomer = joined(name)
  newcomer.send(Server.crew.ask_to_join(id))
  head.send(Server.crew.set_role(id, position_of(head, id, name), role))
  newcomer
}

pub fn position_of(head: TestClient, id: Str, name: Str) -> Seen<Position> {
  people = head.send(Server.crew.list(id)).people
  Seen.of((people.first_where(person => person.name == name) else panic("not listed")).position)
}

// ## Routes

// The plan is holds 1 to 8, of which 4, 5 and 6 are hard.
pub fn usual_details(name: Str = "Slab") -> RouteDetails {
  RouteDetails { name, grade: "6c", sequence: "1 2 3 4 5 6 7 8", required: [4, 5, 6] }
}

// Sets a route with the usual plan and a spare hold 9, and returns its id.
pub fn set_route(setter: TestClient, competition_id: Str, name: Str = "Slab") -> Text {
  new = NewRoute { spots: ladder(9).first_spots, details: usual_details(name) }
  setter.send(Server.setting.add(competition_id, new))
}

// The Spring Open, and the id of its route with the usual plan.
pub fn open_route() -> (Event, Text) {
  event = spring_open()
  id = set_route(event.ann, event.id)
  (event, id)
}

pub fn replan(setter: TestClient, route_id: Str, sequence: Str, required: List<HoldNumber>) {
  was = setter.send(Server.setting.editable(route_id)).details
  now = RouteDetails { ..was, sequence, required }
  _ = setter.send(Server.setting.update(route_id, Edit.of(was, now)))
}

pub fn rename(setter: TestClient, route_id: Str, name: RouteName) {
  was = setter.send(Server.setting.editable(route_id)).details
  _ = setter.send(Server.setting.update(route_id, Edit.of(was, RouteDetails { ..was, name })))
}

pub const far_left = Spot { x: 10, y: 60 }

pub fn move_hold(
  setter: TestClient,
  route_id: Str,
  number: HoldNumber,
  to: Spot? = far_left,
  note: Str = "",
) {
  changes = setter.send(Server.route_page.get(route_id)).changes
  seen = SeenHold { number, times_changed: changes.count(change => change.hold == number) }
  setter.send(Server.holds.change(route_id, Seen.of(seen), to, note))
}

// As `open_route`, once hold 9 has been moved.
pub fn after_the_move() -> (Event, Text) {
  (event, id) = open_route()
  move_hold(event.ann, id, 9)
  (event, id)
}

// ## Attempts

// Posts an attempt on the wall as it is now.
pub fn climb(tester: TestClient, route_id: Str, sequence: Str, comment: Str = "") -> Outcome {
  version = tester.send(Server.route_page.get(route_id)).version
  tester.send(Server.attempts.post(route_id, version, sequence, comment))
}

// Withdraws the tester's earliest attempt on these holds.
pub fn withdraw(tester: TestClient, route_id: Str, sequence: Str) {
  method = method_for(tester, route_id, sequence) else panic("nobody has climbed that")
  earliest = method.attempts.first_where(it => it.is_mine) else panic("they haven't climbed that")
  tester.send(Server.attempts.withdraw(route_id, earliest.id))
}

// Withdraws all of the tester's attempts that count, if they have any.
pub fn withdraw_all(tester: TestClient, route_id: Str) {
  if tester.send(Server.route_page.get(route_id)).findings is none { return }
  for attempt in methods_for(tester, route_id).flat_map(method => method.attempts) {
    if attempt.is_mine { tester.send(Server.attempts.withdraw(route_id, attempt.id)) }
  }
}

pub fn findings_for(reader: TestClient, route_id: Str) -> Findings {
  reader.send(Server.route_page.get(route_id)).findings else panic("they're hidden")
}

// In the order of the page.
pub fn methods_for(reader: TestClient, route_id: Str) -> List<ShownMethod> {
  found = findings_for(reader, route_id)
  found.bypasses.flat_map(card => card.methods) + found.other_methods
}

pub fn method_for(reader: TestClient, route_id: Str, sequence: Str) -> ShownMethod? {
  methods_for(reader, route_id).first_where(method => sequences.write(method.sequence) == sequence)
}

// Each method in the page's order, with who climbed it and any comments.
pub fn logged(reader: TestClient, route_id: Str) -> List<Text> {
  methods_for(reader, route_id).map(method => {
    testers = method.attempts.map(it => Text("{it.tester} {it.comment}".trim()))
    "{sequences.write(method.sequence)}: {testers.join(", ")}"
  })
}

// ## Alerts and answers

pub fn first_bypass(setter: TestClient, route_id: Str) -> Seen<SeenBypass> {
  Seen.of(findings_for(setter, route_id).bypasses[0].seen)
}

pub fn answer_first(setter: TestClient, route_id: Str, verdict: Verdict) {
  setter.send(Server.shortcuts.answer(route_id, first_bypass(setter, route_id), verdict))
}

// For a scene with few enough alerts that they're all listed.
pub fn alerts_for(reader: TestClient) -> List<Alert> {
  Alerts { ids, newest } = reader.send(Server.shortcuts.alerts(none))
  expect ids.sorted() == newest.map(alert => alert.id).sorted()
  newest
}

// The holds that each of someone's alerts names.
pub fn alerted(reader: TestClient) -> List<List<HoldNumber>> {
  alerts_for(reader).map(alert => alert.bypass.skipped)
}

// ## On the page

pub fn post_by_form(tab: BrowserTab, sequence: Str) {
  tab.type("Holds, in order", sequence)
  tab.click("Post attempt")
}

pub const before_the_move = "Before hold 9 was moved, on Mar 1, 2027, 9:00 AM"
pub const as_it_is_now = "On the wall as it is now"
pub const already_known = "Posted. That method was already known."

pub fn doesnt_count(holds: Str) -> Text {
  "Your attempt is in the log, but doesn't count, because {holds} changed after you climbed."
}

// Each sentence on the screen that says that an attempt doesn't count.
pub fn notices(tab: BrowserTab) -> List<Text> {
  pieces = tab.screen().replace("[", "\n").replace("]", "\n")  // Buttons are in brackets.
  pieces.lines().filter(piece => piece.contains("doesn't count")).map(piece => Text(piece.trim()))
}

// What a bypass's card reads.
pub data Card { title: Text, crossing: Text, totals: Text, answer: Text }

pub fn cards_on(tab: BrowserTab) -> List<Card> {
  tab.texts(css(".bypass :is(h3, .crossing, .totals, .status)"))
    .chunks(4)
    .map(it => Card { title: it[0], crossing: it[1], totals: it[2], answer: it[3] })
}

// The label of a button that answers a bypass of the whole hard section.
pub fn answer_button(label: Str, crossing: Str) -> Text {
  "{label}: skips holds 4, 5 and 6, by {crossing}"
}

// The toasts that a page gets, once it has caught up.
pub fn toasts_on(tab: BrowserTab) -> List<Text> {
  var told = List<Text>()
  for _ in 0..6 {
    wait(5s)
    for text in tab.texts(css(".toast")) {
      told.push(text.replace("Show", "").replace("×", "").trim())
    }

    while tab.count(css(".toast")) > 0 {
      tab.click(css(".toast:first-of-type [aria-label=Dismiss]"))
    }
  }

  told
}

pub const told_of_4_5_and_6: List<Text> = ["New shortcut on Slab: it skips holds 4, 5 and 6."]

// ## Repeats

pub fn repeat_button(sequence: Str) -> Text { "I climbed this too: {sequence}" }

pub fn is_asking(tab: BrowserTab) -> Bool { tab.count(css("dialog .when-climbed")) == 1 }

// Ann has climbed 1 9 8 since hold 9 was moved, and Bo has climbed 1 2.
pub fn with_a_changed_method() -> (Event, Text) {
  (event, id) = after_the_move()
  _ = climb(event.ann, id, "1 9 8")
  _ = climb(event.bo, id, "1 2")
  (event, id)
}

// Bo leaves an attempt unsent, and opens the route's page in a new tab.
pub fn with_a_draft(bo: TestClient, route_id: Str) -> BrowserTab {
  form = bo.open_tab("/routes/{route_id}/attempt")
  form.type("Holds, in order", "1 2 9")
  form.type("Comment", "Slipped")
  form.close()
  bo.open_tab("/routes/{route_id}")
}

pub fn expect_the_draft(tab: BrowserTab) {
  tab.click("Post an attempt")
  expect tab.value("Holds, in order") == "1 2 9" and tab.value("Comment") == "Slipped"
}

// ## A route that a setter is watching

// A route whose plan is 1 to 8, with Ann's page open on it. Cy is another setter.
pub data Scene { event: Event, id: Text, cy: TestClient, tab: BrowserTab }

pub fn watched(hard: List<HoldNumber> = [4, 5, 6]) -> Scene {
  (event, id) = open_route()
  (cy, tab) = (event.add("Cy", :setter), event.ann.open_tab("/routes/{id}"))
  scene = Scene { event, id, cy, tab }
  scene.make_hard(hard)
  scene
}

// Ann watches as Bo posts a shortcut, and allows it.
pub fn with_an_allowance(sequence: Str = "1 2 3 5 7 8", hard: List<HoldNumber> = [4]) -> Scene {
  scene = watched(hard: hard)
  _ = climb(scene.event.bo, scene.id, sequence)
  expect scene.told() == ["New shortcut on Slab: it skips hold 4."]
  scene.tab.click("Allow it: skips hold 4, by 3 5")
  scene
}

pub fn Scene.make_hard(self, holds: List<HoldNumber>) { replan(@cy, @id, "1 2 3 4 5 6 7 8", holds) }

pub fn Scene.told(self) -> List<Text> { toasts_on(@tab) }

pub fn Scene.climb(self, sequences: [Str]) {
  for sequence in sequences { _ = climb(@event.bo, @id, sequence) }
}

// The alerts on Cy's first screen, each with the climb that it shows.
pub fn Scene.alerts(self) -> List<Text> {
  tab = @cy.open_tab("/")
  climbs = css("#alerts :is(h3, .crossing, .step-as_planned, .step-added)")
  tab.texts(climbs).join(" ").split_text("Skips ").list()[1..].map(alert => alert.trim())
}

// The cards on Ann's page, after a reload.
pub fn Scene.cards(self) -> List<Text> {
  @tab.reload()
  cards_on(@tab).map(it => "{it.title} | {it.crossing} | {it.totals} | {it.answer}")
}

pub fn Scene.status(self) -> Text { @cy.send(Server.board.routes(@event.id))[0].status.label }

pub fn Scene.verdicts(self) -> List<Verdict?> {
  findings_for(@cy, @id).bypasses.flat_map(card => card.methods.map(_ => card.seen.verdict))
}
