// Reads marks.
//
//   mark = ("met" | "waived") NAME "on" DATE
//        | "archived" "on" DATE
import ./day { Day }
import ./marks { Archiving, Mark, MarkKind, Marks }
import ./step_syntax { Body }
import ./tokens { Tokens }
import ./words { read_known }

// The words for marks aren't reserved, so before a colon, each is the name of a court calendar.
pub fn next_mark(tokens: Tokens) -> MarkKind? {
  kind = try MarkKind.from_name(tokens.peek().text)
  if tokens.is_followed_by(":") { none } else { kind }
}

// Adds a mark to a case's. `above` has the steps that are written above it.
pub fn read_mark(edit tokens: Tokens, kind: MarkKind, above: Body, edit marks: Marks) {
  tokens.need(kind.name)
  match kind {
    :met | :waived => {
      index = read_deadline(edit tokens, above)
      marks.by_step.grow_to(index + 1, [])
      marks.by_step[index].push(Mark { kind, day: read_day(edit tokens) })
    }
    :archived => {
      marks.archivings.push(Archiving { day: read_day(edit tokens), steps_above: above.steps.size })
    }
  }
}

fn read_deadline(edit tokens: Tokens, above: Body) -> Size {
  start = tokens.position
  index = read_known(edit tokens, "a deadline", name => above.step_named(name))
  step = above.steps[index]
  if not step.is_deadline {
    fail tokens.error_at(start, "`{step.name}` is a date, and only a deadline can be marked")
  }

  index
}

fn read_day(edit tokens: Tokens) -> Day {
  tokens.need("on")
  if tokens.peek().kind is not :date(_) { fail tokens.expected("a date, written as YYYY-MM-DD") }
  tokens.date()
}
