// Routes as earlier releases saved them, and how each is upgraded.
part of route

pub Route is store.Row {
  version = 3

  // Its answers were each for one method, and end when any of that one's holds changes. So the
  // whole climb stands for the crossing.
  fn upgrade(take old: RouteV2) -> Route {
    RouteV2 { name, grade, color, setter_id, wall, plan, answers, lapses: _ } = take old
    upgraded = answers.map(answer => Answer {
      sequence: answer.method.sequence,
      version: answer.method.since,
      crossing: answer.method.sequence,
      skipped: answer.skipped,
      verdict: answer.verdict,
      setter_id: answer.setter_id,
    })

    Route { name, grade, color, setter_id, wall, plan, answers: upgraded }
  }
}

data RouteV2 {
  name: RouteName,
  grade: Grade,
  color: Color,
  setter_id: Text,
  wall: Wall,
  plan: Plan,
  answers: List<AnswerV2> = [],
  lapses: Map<MethodV1, Int> = Map(),
} where wall.first_missing(wall.version(), plan.sequence) is none

data AnswerV2 { method: MethodV1, skipped: List<HoldNumber>, verdict: Verdict, setter_id: Text }

pub RouteV2 is store.Row {
  version = 2

  // Its answers didn't say which holds they were for, so each is for those that are skipped now.
  fn upgrade(take old: RouteV1) -> RouteV2 {
    RouteV1 { name, grade, color, setter_id, wall, plan, answers } = take old
    upgraded = answers.map(answer => AnswerV2 {
      method: answer.method,
      skipped: plan.skipped(answer.method.sequence),
      verdict: answer.verdict,
      setter_id: answer.setter_id,
    })

    RouteV2 { name, grade, color, setter_id, wall, plan, answers: upgraded }
  }
}

data RouteV1 {
  name: RouteName,
  grade: Grade,
  color: Color,
  setter_id: Text,
  wall: Wall,
  plan: Plan,
  answers: List<AnswerV1> = [],
} where wall.first_missing(wall.version(), plan.sequence) is none

pub RouteV1 is store.Row

data AnswerV1 { method: MethodV1, verdict: Verdict, setter_id: Text }

// What an answer was for, in both of those. `since` is the version in which the sequence's holds
// took their places.
data MethodV1 { sequence: Sequence, since: Version }
