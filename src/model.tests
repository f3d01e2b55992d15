// Plays stories on the server and on a plain model of one route, and compares the two after each
// step. The model is written from the spec and the notes, and calls none of the server's code.
import calls { Edit, Seen }
import server/scenarios { TestClient, kill, start }
import ../share/bypasses { Verdict }
import ../share/cards { ShownMethod }
import ../share/sequences { HoldNumber }
import ../share/spots { Spot }
import ./attempts { Outcome }
import ./board { Status }
import ./main { play }
import ./route_page
import ./scenes { alerts_for, findings_for, methods_for, move_hold, open_route, replan }
import ./shortcuts { Alert }
import ./findings

with scenarios

// ## The model
// It has no versions. It counts how often each hold has changed, and an attempt remembers those
// counts as its tester's screen had them.

type Holds = List<HoldNumber>

data ModelWall { spots: Map<HoldNumber, Spot>, changes: List<(HoldNumber, Text)> = [] }

// A sequence, and how often each of its holds had changed.
data Climb { holds: Holds, times_changed: List<Int> }

fn ModelWall.climb(self, holds: Holds) -> Climb {
  Climb { holds, times_changed: holds.map(hold => @changes.count(change => change.0 == hold)) }
}

// Each attempt has a comment of its own.
data Posted { comment: Text, tester: Text, climb: Climb }

data Way { crossing: Holds, skipped: Holds }

// `way` and `wall` are as they were when the setter answered, and `methods` are those that the
// answer still follows.
data Decision { verdict: Verdict, setter: Text, way: Way, wall: ModelWall, methods: List<Holds> }

data Model {
  wall: ModelWall,
  on_screen: ModelWall,
  next_hold: HoldNumber = 10,
  plan: Holds = [1, 2, 3, 4, 5, 6, 7, 8],
  hard: Holds = [4, 5, 6],
  log: List<Posted> = [],
  answers: List<Decision> = [],
}

fn new_model() -> Model {
  spots =
    Map.of(List.filled_by(9, i => i), i => (HoldNumber(i + 1), Spot { x: 50, y: 120 - 10 * i }))
  Model { wall: ModelWall { spots }, on_screen: ModelWall { spots } }
}

fn Model.changed(self, climb: Climb) -> Holds {
  now = @wall.climb(climb.holds).times_changed
  var changed = Set<HoldNumber>()
  for i, hold in climb.holds {
    if now[i] != climb.times_changed[i] { changed.add(hold) }
  }

  changed.keys().sorted()
}

fn Model.counted(self) -> List<Posted> { @log.filter(it => @changed(it.climb).is_empty()) }

fn Model.skipped(self, holds: Holds) -> Holds {
  order = Set.of(@plan).keys()
  furthest = order.find_last_where(hold => holds.has(hold)) else 0
  passed = if holds.last() == @plan.last() { order[..] } else { order[..furthest] }
  passed.filter(hold => @hard.has(hold) and not holds.has(hold))
}

// Walks up the climb to the first hold above the skipped ones, and then back down.
fn Model.crossing(self, holds: Holds) -> Holds {
  (order, skipped) = (Set.of(@plan).keys(), @skipped(holds))
  if skipped.is_empty() { return [] }
  below = order[..order.find_where(hold => skipped.has(hold)) else panic("it's planned")]
  above = order[(order.find_last_where(hold => skipped.has(hold)) else panic("it's planned")) + 1..]
  var end = 0
  while end < holds.size - 1 and not above.has(holds[end]) { end += 1 }
  var start = max(end - 1, 0)
  while start > 0 and not below.has(holds[start]) { start -= 1 }
  while start > 0 and not order.has(holds[start - 1]) { start -= 1 }
  holds[start..end + 1]
}

fn Model.way(self, holds: Holds) -> Way {
  Way { crossing: @crossing(holds), skipped: @skipped(holds) }
}

// What a setter is told of one method.
data Line { holds: Holds, is_topped: Bool, attempts: List<(Text, Text)> }

// A bypass, or else one method that isn't a shortcut.
data Card { way: Way, answer: (Verdict, Text)?, lines: List<Line> }

// The methods by which an answer has come to this bypass.
fn Model.followed(self, decision: Decision, way: Way) -> List<Holds> {
  watched = decision.wall.climb(decision.way.crossing + way.crossing)
  if way.skipped.is_empty() or not @changed(watched).is_empty() { return [] }
  decision.methods.filter(holds => @way(holds) == way)
}

// An allowance says nothing where a hold is skipped that it wasn't for.
fn Model.answer(self, way: Way) -> (Verdict, Text)? {
  here = @answers.filter(it => not @followed(it, way).is_empty())
  if here.last_where(it => it.verdict == :to_fix) is some(mark) { return (:to_fix, mark.setter) }
  allowance = try here.last_where(it => way.skipped.all(hold => it.way.skipped.has(hold)))
  (:allowed, allowance.setter)
}

fn Model.decide(edit self, way: Way, verdict: Verdict, setter: Text) {
  climbed = @counted().map(it => it.climb.holds).filter(holds => @way(holds) == way)
  methods = Set.of(climbed + @answers.flat_map(it => @followed(it, way))).keys()
  for edit earlier in @answers { earlier.methods.retain(holds => not methods.has(holds)) }
  @answers.push(Decision { verdict, setter, way, wall: @wall, methods })
}

// A bypass to fix that has no attempt left shows the methods that were marked, oldest answer first.
fn Model.still_to_fix(self) -> List<Holds> {
  climbed = @counted().map(it => @way(it.climb.holds))
  @answers.filter(it => it.verdict == :to_fix).flat_map(mark => {
    mark.methods.filter(it => not climbed.has(@way(it)) and @followed(mark, @way(it)).has(it))
  })
}

// In the order that they were found.
fn Model.cards(self) -> List<Card> {
  counted = @counted()
  var cards = List<Card>()
  for holds in Set.of(counted.map(it => it.climb.holds) + @still_to_fix()) {
    way = @way(holds)
    line = Line {
      holds,
      is_topped: holds.last() == @plan.last(),
      attempts: counted.filter(it => it.climb.holds == holds).map(it => (it.tester, it.comment)),
    }

    if cards.find_where(card => card.is_bypass() and card.way == way) is some(at) {
      cards[at].lines.push(line)
    } else {
      cards.push(Card { way, answer: @answer(way), lines: [line] })
    }
  }

  cards
}

fn Card.is_bypass(self) -> Bool { not @way.skipped.is_empty() }
fn Card.is_topped(self) -> Bool { @lines.any(line => line.is_topped) }
fn Card.is_alert(self) -> Bool { @is_bypass() and @answer is none }
fn Card.is_marked(self, verdict: Verdict) -> Bool { @answer.map(it => it.0) == verdict }

// What an alert tells them.
data Notice { crossing: Holds, skipped: Holds, holds: Holds, first: Text, attempt_count: Int }

// In the order that they were found.
fn Model.notices(self) -> List<Notice> {
  var notices = List<Notice>()
  for posted in @counted() {
    holds = posted.climb.holds
    (crossing, skipped) = (@crossing(holds), @skipped(holds))
    if skipped.is_empty() or @answer(@way(holds)) is not none { continue }
    if notices.find_where(it => it.crossing == crossing and it.skipped == skipped) is some(at) {
      notices[at].attempt_count += 1
    } else {
      first = "{posted.tester}: {posted.comment}"
      notices.push(Notice { crossing, skipped, holds, first, attempt_count: 1 })
    }
  }

  notices
}

fn as_on_the_page(cards: [Card]) -> List<Card> {
  var ranked =
    cards.sorted_by(it => (not it.is_topped(), -it.lines.sum(line => line.attempts.size)))
  for edit card in ranked {
    card.lines.sort_by(line => (not line.is_topped, -line.attempts.size))
  }

  ranked.filter(card => card.is_alert())
    + ranked.filter(card => card.is_marked(:to_fix))
    + ranked.filter(card => card.is_marked(:allowed))
    + ranked.filter(card => not card.is_bypass())
}

fn status_of(cards: [Card]) -> Status {
  if cards.any(card => card.is_alert()) { return :new_shortcut }
  if cards.any(card => card.is_marked(:to_fix)) { return :to_fix }
  if cards.is_empty() { return :untested }
  if cards.any(card => card.is_topped()) { :clear } else { :not_topped }
}

// ## What can happen
// There are few choices of each kind, so that steps often meet. Hold 10 has to be added first.

const betas: List<Holds> = [
  [1, 9, 8],
  [1, 10, 8],
  [1, 2, 8],
  [1, 2, 4, 5, 8],
  [1, 2, 3],
  [1, 4, 5, 6, 8],
  [1, 5, 9, 5],
  [2, 1, 9, 8],
  [4, 5, 8],
  [1, 9, 2, 8],
  [1, 2, 4, 5, 7],
]

const plans: List<Holds> = [
  [1, 2, 3, 4, 5, 6, 7, 8],
  [1, 9, 5, 8],
  [1, 4, 2, 4, 10, 8],
  [1, 4, 2, 3],
]

const hard_sections: List<Holds> = [[4, 5, 6], [2, 9], [5, 10], [4]]
const changeable: Holds = [9, 10, 2, 4]

type BetaIndex = Int where 0 <= it <= 10
type Choice = Int where 0 <= it <= 3

table Person | label: Str {
  bo         | "Bo"  // The only one who isn't a setter.
  ann        | "Ann"
  cy         | "Cy"
}

type Setter = Person where it != :bo

type Happening =
  | answer(Setter, shortcut: Choice, Verdict)
  | move(hold: Choice)
  | turn(hold: Choice)
  | take_off(hold: Choice)
  | add_hold
  | edit_plan(plan: Choice, hard: Choice)
  | edit_hard_section(Choice)
  | withdraw(Person, attempt: Choice)
  | restart

// Each turn has a post, or most stories would have too few attempts to tell anything.
data Turn { tester: Person, beta: BetaIndex, is_screen_old: Bool, then: Happening }

// The ids that a setter's open page has had. `over` has those whose alerts an answer or an edit has
// ended, which mustn't come back.
data Heard { latest: Map<Way, Text> = Map(), all: Set<Text> = Set(), over: Set<Text> = Set() }

data Story {
  competition_id: Text,
  id: Text,
  crew: List<TestClient>,
  model: Model,
  heard: Heard = Heard {},
}

fn Story.client(self, person: Person) -> read TestClient { @crew[Int(person)] }

fn Story.post(edit self, turn: Turn, comment: Text) {
  if not turn.is_screen_old { @model.on_screen = @model.wall }
  (screen, holds) = (@model.on_screen, betas[turn.beta])
  posting = Server.attempts.post(@id, screen.changes.size, sequences.write(holds), comment)
  if holds.any(hold => not screen.spots.has(hold)) {
    expect @client(turn.tester).send(posting) fails e and e.kind is :invalid
    return
  }

  climb = screen.climb(holds)
  outcome: Outcome = if not @model.changed(climb).is_empty() {
    :out_of_date(@model.changed(climb))
  } else if @model.log.any(it => it.climb == climb) {
    :known_method
  } else {
    :new_method
  }

  expect @client(turn.tester).send(posting) == outcome
  @model.log.push(Posted { comment, tester: turn.tester.label, climb })
}

fn Story.answer(edit self, setter: Person, choice: Choice, verdict: Verdict) {
  shown = findings_for(@client(setter), @id).bypasses.map(card => card.seen)
  if shown.is_empty() { return }
  seen = shown[choice % shown.size]
  @client(setter).send(Server.shortcuts.answer(@id, Seen.of(seen), verdict))
  @model.decide(Way { crossing: seen.crossing, skipped: seen.skipped }, verdict, setter.label)
}

fn Story.change(edit self, hold: HoldNumber, to: Spot?, kind: Str) {
  is_refused = (kind != "added" and not @model.wall.spots.has(hold))
    or (kind == "removed" and @model.plan.has(hold))
  if is_refused {
    // Putting the wall's next number somewhere is how a hold is added.
    if hold == @model.next_hold and to is not none { return }
    expect move_hold(@client(:ann), @id, hold, to: to) fails e and e.kind is :invalid
    return
  }

  move_hold(@client(:ann), @id, hold, to: to)
  @model.wall.changes.push((hold, kind))
  if to is some(spot) {
    @model.wall.spots[hold] = spot
  } else {
    _ = @model.wall.spots.swap_remove(hold)
  }
}

fn Story.edit_plan(edit self, plan: Holds, choice: Choice) {
  hard = hard_sections[choice].filter(hold => plan.has(hold))
  if hard.is_empty() or plan.any(hold => not @model.wall.spots.has(hold)) {
    expect replan(@client(:cy), @id, sequences.write(plan), hard) fails e and e.kind is :invalid
    return
  }

  replan(@client(:cy), @id, sequences.write(plan), hard)
  @model.plan = plan
  @model.hard = hard
}

fn Story.withdraw(edit self, person: Person, choice: Choice) {
  if @model.log.is_empty() { return }
  at = @model.log.size - 1 - choice % @model.log.size
  posted = copy @model.log[at]
  found = findings_for(@client(:ann), @id)
  shown = methods_for(@client(:ann), @id).flat_map(it => it.attempts)
    + found.out_of_date.map(it => it.attempt)
  attempt = shown.first_where(it => it.comment == posted.comment) else panic("it isn't shown")
  withdrawing = Server.attempts.withdraw(@id, attempt.id)
  if person.label != posted.tester {
    expect @client(person).send(withdrawing) fails e and e.kind is :forbidden
  }

  @client(Person.all.first_where(it => it.label == posted.tester) else panic("nobody"))
    .send(withdrawing)
  @model.log.remove(at)
}

fn Story.take_step(edit self, happening: Happening) {
  unused_spot = Spot { x: 10 + @model.wall.changes.size, y: 5 }
  match happening {
    :answer(setter, choice, verdict) => @answer(setter, choice, verdict)
    :move(choice) => @change(changeable[choice], unused_spot, "moved")
    :turn(choice) => {
      hold = changeable[choice]
      @change(hold, @model.wall.spots.get(hold) else unused_spot, "adjusted")
    }
    :take_off(choice) => @change(changeable[choice], none, "removed")
    :add_hold => {
      @change(@model.next_hold, unused_spot, "added")
      @model.next_hold += 1
    }
    :edit_plan(plan, hard) => @edit_plan(plans[plan], hard)
    :edit_hard_section(hard) => @edit_plan(copy @model.plan, hard)
    :withdraw(person, choice) => @withdraw(person, choice)
    :restart => {
      kill()
      start([])
    }
  }
}

// ## Comparing them

fn cards_in(found: findings.Findings) -> List<Card> {
  bypasses = found.bypasses.map(card => Card {
    way: Way { crossing: card.seen.crossing, skipped: card.seen.skipped },
    answer: card.seen.verdict.map(verdict => (verdict, card.answered_by else "nobody")),
    lines: card.methods.map(line_of),
  })

  bypasses + found.other_methods.map(method => Card {
    way: Way { crossing: [], skipped: [] },
    answer: none,
    lines: [line_of(method)],
  })
}

fn line_of(method: ShownMethod) -> Line {
  Line {
    holds: method.sequence,
    is_topped: method.is_topped,
    attempts: method.attempts.map(it => (it.tester, it.comment)),
  }
}

fn notice_of(alert: Alert) -> Notice {
  Notice {
    holds: alert.sequence,
    skipped: alert.bypass.skipped,
    crossing: alert.bypass.crossing,
    first: "{alert.first.tester}: {alert.first.comment}",
    attempt_count: alert.attempt_count,
  }
}

fn Story.compare(self) {
  (model, cards) = (@model, @model.cards())
  page = @client(:ann).send(Server.route_page.get(@id))
  expect Map.of(page.holds, hold => (hold.number, hold.spot)) == model.wall.spots
  expect page.changes.map(it => (it.hold, "{it.kind.name}")) == model.wall.changes
  expect page.next_hold == model.next_hold and page.top == model.plan.last()

  found = page.findings else panic("a setter sees everything")
  expect found.sequence == model.plan and Set.of(found.required) == Set.of(model.hard)
  expect cards_in(found) == as_on_the_page(cards)
  ended =
    model.log.map(it => (it.comment, model.changed(it.climb))).filter(it => not it.1.is_empty())
  expect found.out_of_date.map(it => (it.attempt.comment, it.changed)) == ended.reversed()

  expect alerts_for(@client(:cy)).map(notice_of) == model.notices().reversed()
  row = @client(:cy).send(Server.board.routes(@competition_id))[0]
  expect (row.attempts, row.methods, row.status)
    == (model.counted().size, Set.of(model.counted().map(it => it.climb)).size, status_of(cards))

  has_posted = model.log.any(it => it.tester == "Bo")
  expect (@client(:bo).send(Server.route_page.get(@id)).findings is not none) == has_posted
}

// A setter is told of an alert if its id is new. `step` is none after a post.
fn Story.listen(edit self, step: Happening?) {
  alerts = Map.of(
    alerts_for(@client(:cy)),
    alert => (
      Way { crossing: alert.bypass.crossing, skipped: alert.bypass.skipped.sorted() },
      alert.id,
    ),
  )

  for way, id in alerts {
    expect not @heard.over.has(id)
    if @heard.latest.get(way) is some(earlier) {
      expect id == earlier
    } else if step is not none {
      expect not @heard.all.has(id)
    }

    @heard.all.add(id)
  }

  if step is some(:answer(_, _, _) | :edit_plan(_, _) | :edit_hard_section(_)) {
    @heard.over.extend(@heard.latest.filter((way, _) => not alerts.has(way)).values())
  }

  @heard.latest = alerts
}

fn play_story(turns: [Turn]) {
  play(() => {
    (event, id) = open_route()
    crew: List<TestClient> = [copy event.bo, copy event.ann, event.add("Cy", :setter)]
    var story = Story { competition_id: event.id, id, crew, model: new_model() }
    for i, turn in turns {
      story.post(turn, "Go {i}")
      story.compare()
      story.listen(none)
      story.take_step(turn.then)
      story.compare()
      story.listen(turn.then)
    }
  })
}

test "a route matches a plain model, whatever order things happen in" (turns: [Turn; 14]) {
  set_time_limit(3m)
  play_story(turns)
}

// Which of these share a bypass depends on the hard section.
const close_betas: List<BetaIndex> = [0, 7, 2, 3, 8, 9, 10]

type CloseIndex = Int where 0 <= it <= 6
type Upset = turn(Choice) | withdraw(Choice) | answer(Choice, Verdict)
data Round { beta: CloseIndex, answer: (Choice, Verdict), hard: Choice, upset: Upset }

test "a route matches a plain model as edits part and join its answered bypasses" (
  rounds: [Round; 6],
) {
  set_time_limit(3m)
  play_story(rounds.flat_map(round => {
    upset: Happening = match round.upset {
      :turn(hold) => :turn(hold)
      :withdraw(attempt) => :withdraw(:bo, attempt)
      :answer(shortcut, verdict) => :answer(:cy, shortcut, verdict)
    }

    steps: List<Happening> = [
      :answer(:ann, round.answer.0, round.answer.1),
      :edit_plan(0, round.hard),
      upset,
    ]
    List.filled_by(3, i => Turn {
      tester: :bo,
      beta: close_betas[(round.beta + i) % close_betas.size],
      is_screen_old: false,
      then: steps[i],
    })
  }))
}

// A quick run draws only a few stories, so this one has every kind of step.
test "a route matches a plain model through a day of testing" {
  steps: List<(BetaIndex, Bool, Happening)> = [
    (0, false, :answer(:ann, 0, :to_fix)),
    (2, false, :answer(:cy, 0, :allowed)),
    (1, false, :add_hold),
    (1, false, :edit_hard_section(1)),
    (3, false, :edit_plan(2, 2)),
    (0, false, :move(1)),
    (1, true, :take_off(1)),
    (1, false, :take_off(0)),
    (0, true, :edit_plan(1, 0)),
    (4, false, :edit_plan(0, 0)),
    (2, false, :withdraw(:ann, 0)),
    (6, false, :turn(2)),
    (2, false, :restart),
    (1, false, :take_off(1)),
    (1, true, :add_hold),
    (3, false, :answer(:ann, 0, :allowed)),
    (6, false, :answer(:cy, 0, :to_fix)),
    (4, false, :edit_hard_section(1)),
    (5, false, :answer(:cy, 0, :to_fix)),
    (4, false, :withdraw(:bo, 1)),
    (4, false, :edit_hard_section(0)),
    (4, false, :edit_hard_section(1)),
    (4, false, :move(3)),
  ]

  play_story(steps.map(((beta, is_screen_old, then)) => Turn {
    tester: :bo,
    beta,
    is_screen_old,
    then,
  }))
}
