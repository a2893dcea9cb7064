// Looks at the whole map, as no radio can, to say whether packets had a better way to go.
import ./aims { Aim }
import ./atlas { Atlas }
import ./geometry { Point }
import ./islands { Islands }
import ./scenario { Scenario }

// `from` has to be a radio that's up at that tick.
pub data Question { from: Point, target: Point, aim: Aim = :exact, at: Int }

pub type Finding =
  | nobody_there
  | target_down
  | nobody_within
  | cut_off
  | route_exists
  | holder_is_nearest
  | other_is_nearest(radio: Point, has_route: Bool)

type Survey {
  scenario: read Scenario,
  islands: Islands,
  atlas: Atlas? = none,  // It's made when a question first needs it.
  nearest: Map<Question, Point> = Map(),
  findings: Map<Question, Finding> = Map(),
}

pub fn findings(scenario: Scenario, questions: [Question]) -> Map<Question, Finding> {
  var survey = Survey { scenario, islands: Islands(scenario.range) }

  // Islands cost more than the atlas, so they're left for the questions that need a chain.
  var open = List<Question>()
  for question in questions.sorted_by(question => question.at) {
    if survey.glance(question) is some(finding) {
      survey.findings[question] = finding
    } else {
      open.push(question)
    }
  }

  if not open.is_empty() { survey.answer(open, scenario.names.keys()) }
  survey.findings
}

// Finds the working radio nearest a place, and returns the finding if that settles it.
fn Survey.glance(edit self, question: Question) -> Finding? {
  Question { from, target, aim, at } = question
  if aim is :exact { return none }

  radio = @atlas_at(at).nearest(target, working: from)
  @nearest[question] = radio
  if aim is :nearest and radio == from { return :holder_is_nearest }
  if aim is :within(_) and not aim.is_met(radio, target) { return :nobody_within }
  none
}

fn Survey.atlas_at(edit self, now: Int) -> edit Atlas {
  if @atlas is none { @atlas = Atlas(@scenario.names.keys(), @scenario.faults) }
  edit made = @atlas else panic("it has just been made")
  made.turn_to(now)
  made
}

// The questions are in the order of time. Radios that are up for all of them join the islands
// once, and those that crash or restart are left to each half of the questions. So a crash costs a
// little at each halving, and never a new look at the whole map.
fn Survey.answer(edit self, questions: [Question], undecided: [Point]) {
  require not questions.is_empty()

  (first, last) = (questions[0].at, questions[questions.size - 1].at)
  mark = @islands.mark()
  var changing = List<Point>()
  for radio in undecided {
    if not @scenario.faults.is_steady(radio, first, last) {
      changing.push(radio)
    } else if @scenario.faults.is_up(radio, first) {
      @islands.add(radio)
    }
  }

  if changing.is_empty() {
    for question in questions { @findings[question] = @look(question) }
  } else {
    @answer(questions[..questions.size / 2], changing)
    @answer(questions[questions.size / 2..], changing)
  }

  @islands.undo_to(mark)
}

// The islands have to hold just the radios that are up at the question's tick.
fn Survey.look(edit self, question: Question) -> Finding {
  Question { from, target, aim, at } = question
  match aim {
    :exact => {
      if not @scenario.names.has(target) { return :nobody_there }
      if not @scenario.faults.is_up(target, at) { return :target_down }
      if @islands.are_joined(from, target) { :route_exists } else { :cut_off }
    }
    :within(distance) => {
      has_route = @atlas_at(at).leads_inside(@islands, from, target, distance)
      if has_route { :route_exists } else { :cut_off }
    }
    :nearest => {
      radio = @nearest[question]
      :other_is_nearest(radio, @islands.are_joined(from, radio))
    }
  }
}
