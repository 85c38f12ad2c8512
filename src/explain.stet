// Writes out how each of a case's dates was derived, day by day.
import ./book { Book, Case }
import ./calendar { Calendar }
import ./count { Count, Ending }
import ./day { Day, Length, date_of, show_day }
import ./evaluate { Abandoned, Derivation, Evaluation, Outcome, RuleUse, Working }
import ./ledger { Entry, entries }
import ./marks { Mark, Status }
import ./reasons { show_reasons }
import ./report { show_outcome }
import ./restart { Restart }
import ./rule { Parameter, ParameterKind }
import ./steps { Step, Wording }
import ./stream { Position }

// How much of a search that found nothing is shown. A week is enough to see what's in the way.
const barren_days_shown = 7

pub data Explanation { text: Text, errors: Int }

// Explains the step that's named `only` and those that it needs, or else all of them.
pub fn explain_case(book: Book, number: Str, only: Text?, horizon: Length) -> Explanation {
  case = book.cases[number]
  var evaluation = Evaluation(book, case, horizon)
  for index, step in case.steps {
    if only is none or only == step.name { _ = evaluation.derive(index) }
  }

  var page = Page { horizon }, errors = 0
  page.line("Case {number} in {book.courts[case.court].name}")
  for index in 0..case.steps.size {
    derivation = evaluation.derivations[index] else continue
    page.line("")
    page.write_case_step(case, index, derivation, evaluation.status(case, index))
    if derivation.outcome is :error(_) { errors += 1 }
  }

  Explanation { text: page.text, errors }
}

// What the names in a formula refer to, in a case or in a rule.
data Names { steps: [Step], parameters: [Parameter] }

fn Names.parameter(self, kind: ParameterKind, index: Size) -> Text {
  @parameters.filter(parameter => parameter.kind == kind)[index].name
}

fn Names.show(self, wording: Wording) -> Text {
  match wording {
    :text(text) => text
    :date(:date(day)) => "{date_of(day)}"
    :date(:step(index)) => @steps[index].name
    :date(:parameter(index)) => @parameter(:date, index)
    :number(:number(number)) => "{number}"
    :number(:parameter(index)) => @parameter(:number, index)
  }
}

type Page {
  horizon: Length,
  text: Text = "",
  depth: Int = 0,
  cutoff: Day? = none,  // While an abandoned attempt is written, this is the day of its restart.
}

fn Page.shows(self, day: Day) -> Bool { not (@cutoff is some(cutoff) and day >= cutoff) }

fn Page.is_interrupted(self, outcome: Outcome) -> Bool {
  @cutoff is not none and not (outcome is :date(day) and @shows(day))
}

// Returns false for a step of a dropped rule that has nothing to show from before the restart.
fn Page.has_begun(self, derivation: Derivation) -> Bool {
  not @is_interrupted(derivation.outcome) or match derivation.working {
    :direct => false
    :counted(count, _, _) => @shows(count.walk.origin)
    :applied(used) => used.derivations.any(inner => inner is some(it) and @has_begun(it))
  }
}

// A backward count isn't run as time passes, so a restart can't cut it short.
fn Page.shows_in(self, count: Count, day: Day) -> Bool {
  count.walk.direction is :backward or @shows(day)
}

fn Page.line(edit self, text: Str) { @text.add("{"  ".repeat(@depth)}{text}\n") }

fn Page.write_formula(edit self, step: Step, names: Names) {
  formula = step.source.map(wording => names.show(wording)).join("")
  @line("{if step.is_deadline { "deadline" } else { "date" }} {step.name} = {formula}")
}

// Only a case's own steps have restarts and marks.
fn Page.write_case_step(
  edit self,
  case: Case,
  index: Size,
  derivation: Derivation,
  status: Status,
) {
  step = case.steps[index]
  @write_formula(step, Names { steps: case.steps, parameters: [] })
  @depth += 1

  // A step with no date ignores its marks, so a restart has none to void.
  marks: List<Mark> = if derivation.outcome is :date(_) { case.marks_of(index) } else { [] }
  for restart in derivation.early_restarts { @write_early_restart(restart, marks) }
  for abandoned in derivation.abandoned { @write_abandoned(abandoned) }
  @write_working(derivation.working)
  @line("=> {show_outcome(step.name, derivation.outcome, status)}")
  @depth -= 1
}

// Only a rule's steps can be cut short, by a restart of the step that uses the rule.
fn Page.write_rule_step(edit self, step: Step, derivation: Derivation, names: Names) {
  @write_formula(step, names)
  @depth += 1
  @write_working(derivation.working)
  if not @is_interrupted(derivation.outcome) {
    @line("=> {show_outcome(step.name, derivation.outcome)}")
  }

  @depth -= 1
}

fn Page.write_early_restart(edit self, restart: Restart, marks: [Mark]) {
  note = if marks.any(mark => mark.is_voided_by(restart.day)) {
    "moves no date, but voids earlier marks"
  } else {
    "no effect, since the count hadn't begun"
  }

  @line("{show_restart(restart)} ({note})")
}

fn Page.write_abandoned(edit self, abandoned: Abandoned) {
  @cutoff = abandoned.restart.day
  @write_working(abandoned.attempt.working)
  had_run_out = not @is_interrupted(abandoned.attempt.outcome)
  @cutoff = none
  note = if had_run_out {
    "the count above had already run out"
  } else {
    "the count above is dropped"
  }

  @line("{show_restart(abandoned.restart)} ({note})")
}

fn show_restart(restart: Restart) -> Text {
  reason = if restart.reason is some(text) { ": {text}" } else { "" }
  "{show_day(restart.day)}  RESTART{reason}"
}

fn Page.write_working(edit self, working: Working) {
  match working {
    :direct => {}
    :counted(count, pauses, ending) => @write_count(count, pauses, ending)
    :applied(used) => @write_rule(used)
  }
}

fn Page.write_rule(edit self, used: RuleUse) {
  names = Names { steps: used.rule.steps, parameters: used.rule.parameters }
  var values = List<Text>()
  for index, day in used.dates {
    values.push("{names.parameter(:date, index)} = {show_day(day)}")
  }

  for index, number in used.numbers { values.push("{names.parameter(:number, index)} = {number}") }
  @line("where {values.join(", ")}")
  for index, step in used.rule.steps {
    derivation = used.derivations[index] else continue
    if @has_begun(derivation) { @write_rule_step(step, derivation, names) }
  }
}

fn Page.write_count(edit self, count: Count, pauses: Calendar, ending: Ending) {
  if count.from > 0 and @shows_in(count, count.walk.origin) {
    @line("{show_day(count.walk.origin)}  start, not counted")
  }

  end = @shown_until(count, ending)
  for entry in entries(count, end) {
    if @shows_in(count, entry.day) {
      @line("{show_day(entry.day)}  {describe(entry, count.length, pauses)}")
    }
  }

  is_cut = count.walk.day_at(end) is some(next) and not @shows_in(count, next)
  if ending is :stopped(_, _) and not is_cut { @line("...") }
}

fn Page.shown_until(self, count: Count, ending: Ending) -> Position {
  match ending {
    :reached(_, at) => at + 1
    :stopped(_, at) => {
      var end = at
      while end - at < min(barren_days_shown, @horizon) and count.walk.day_at(end) is not none {
        end += 1
      }

      end
    }
  }
}

fn describe(entry: Entry, length: Length, pauses: Calendar) -> Text {
  match entry.verdict {
    :counted(number) => "day {number} of {length}"
    :skipped(reasons) => {
      verb = if pauses.has(entry.day) { "paused" } else { "skipped" }
      "{verb}: {show_reasons(reasons)}"
    }
  }
}
