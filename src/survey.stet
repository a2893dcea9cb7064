// Looks at the whole map, as no radio can, to say whether failed packets had a route.
import ./geometry { Point }
import ./islands { Islands }
import ./scenario { Scenario }

// `from` has to be a radio that's up at that tick.
pub data Question { from: Point, target: Point, at: Int }

pub type Finding = nobody_there | target_down | cut_off | route_exists

type Survey { scenario: read Scenario, islands: Islands, findings: Map<Question, Finding> = Map() }

pub fn findings(scenario: Scenario, questions: [Question]) -> Map<Question, Finding> {
  if questions.is_empty() { return Map() }

  var survey = Survey { scenario, islands: Islands(scenario.range) }
  survey.answer(questions.sorted_by(question => question.at), scenario.names.keys())
  survey.findings
}

// The questions are in the order of time. Radios that are up for all of them join the islands
// once, and those that crash or restart are left to each half of the questions. So a crash costs a
// little at each halving, and never a new look at the whole map.
fn Survey.answer(edit self, questions: [Question], undecided: [Point]) {
  require not questions.is_empty()

  (first, last) = (questions[0].at, questions[questions.size - 1].at)
  mark = @islands.mark()
  var changing = List<Point>()
  for radio in undecided {
    if not @scenario.faults.is_steady(radio, first, last) {
      changing.push(radio)
    } else if @scenario.faults.is_up(radio, first) {
      @islands.add(radio)
    }
  }

  if changing.is_empty() {
    for question in questions { @findings[question] = @look(question) }
  } else {
    @answer(questions[..questions.size / 2], changing)
    @answer(questions[questions.size / 2..], changing)
  }

  @islands.undo_to(mark)
}

// The islands have to hold just the radios that are up at the question's tick.
fn Survey.look(self, question: Question) -> Finding {
  if not @scenario.names.has(question.target) { return :nobody_there }
  if not @scenario.faults.is_up(question.target, question.at) { return :target_down }
  if @islands.are_joined(question.from, question.target) { :route_exists } else { :cut_off }
}
