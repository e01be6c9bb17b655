// What replies say of proposals, and of how they were settled.
import json { Json }
import server/row_ids
import ./agenda { Agenda, Cause, Conflict, Number, Status }
import ./clauses { WrittenChange }
import ./proceedings { Proceedings, Tally, is_hidden, recorded }
import ./storage { Meeting }

pub data Heading is Json { number: Number, title: Text, status: Status, amends: Number? }

pub fn heading(meeting: Meeting, number: Number) -> Heading {
  agenda = meeting.proceedings.agenda
  submitted = agenda.proposal(number)
  Heading {
    number,
    title: submitted.title,
    status: agenda.status(number),
    amends: submitted.parent(),
  }
}

// Who a reply is for. The council is everyone with an account. The public isn't shown what the
// `hidden` proposals say.
pub type Audience = council | public(hidden: Set<Number>)

pub fn Audience.public_of(proceedings: Proceedings) -> Audience {
  claim is_public_audience(result, proceedings)

  :public(Set.of(proceedings.hidden()))
}

// It's the public, and is kept from just the proposals that are hidden.
pub spec fn is_public_audience(audience: Audience, proceedings: Proceedings) -> Bool {
  audience is :public(hidden)
    and every number: Number { hidden.has(number) == is_hidden(proceedings, number) }
}

fn Audience.may_read(self, number: Number) -> Bool {
  not (self is :public(hidden) and hidden.has(number))
}

pub fn title(proceedings: Proceedings, number: Number, audience: Audience) -> Text? {
  claim if audience is :council { result == proceedings.agenda.proposals[number - 1].title }
  claim if is_public_audience(audience, proceedings) {
    result
      == if is_hidden(proceedings, number) {
        none
      } else {
        some(proceedings.agenda.proposals[number - 1].title)
      }
  }

  if audience.may_read(number) { proceedings.agenda.proposal(number).title } else { none }
}

// `changes` are as they were submitted.
pub data ProposalView is Json {
  number: Number,
  title: Text?,
  mover: Text,
  status: Status,
  amends: Number?,
  changes: List<WrittenChange>?,
  depends_on: List<Number>,
  conflicts_with: List<Number>,
}

pub fn proposal(meeting: Meeting, number: Number, audience: Audience) -> ProposalView {
  submitted = meeting.proceedings.agenda.proposal(number)
  ProposalView {
    number,
    title: title(meeting.proceedings, number, audience),
    mover: meeting.names[submitted.mover],
    status: meeting.proceedings.agenda.status(number),
    amends: submitted.parent(),
    changes: if audience.may_read(number) { clauses.written(submitted.changes) } else { none },
    depends_on: submitted.depends_on,
    conflicts_with: submitted.conflicts_with,
  }
}

// A vote or a withdrawal, with all that fell by it. It reads the same once it's annulled.
pub data StepView is Json {
  step: Int,
  proposal: Number,
  title: Text?,
  result: Status,
  tally: Tally?,
  recorded_by: Text,
  at: Moment,
  fell: List<Fall>,
  annulled: AnnulmentView?,
}

pub data AnnulmentView is Json { reason: Text?, recorded_by: Text, at: Moment }

// The rows that these come from are never deleted, so a repeated request may be shown them again.
pub StepView is row_ids.Searchable {
  skip title
  skip recorded_by
  skip fell
  skip annulled
}

// `because` is the step's own proposal, or another that fell in that step.
pub data Fall is Json { proposal: Number, title: Text?, because: Number, reason: Text }

pub fn step(meeting: Meeting, step: Int, audience: Audience) -> StepView {
  proceedings = meeting.proceedings
  minute = proceedings.minutes[step - 1]
  settled = proceedings.settled_in(step)
  decided = settled.first_where(number => proceedings.outcome_in(step, number) is not :fell(_))
    else panic("a step begins with a vote or a withdrawal")
  StepView {
    step,
    proposal: decided,
    title: title(proceedings, decided, audience),
    result: proceedings.outcome_in(step, decided).status(),
    tally: minute.tally,
    recorded_by: meeting.names[minute.recorded_by],
    at: minute.at,
    fell: falls(proceedings, step, settled, audience),
    annulled: annulment(meeting, step, audience),
  }
}

// Its proposal is hidden, or so is one that fell in it.
pub spec fn names_the_hidden(proceedings: Proceedings, step: Int) -> Bool {
  any number: Number {
    recorded(proceedings, step, number) is not none and is_hidden(proceedings, number)
  }
}

// The clerk's reason may well quote what the step had settled, so it's hidden with any of that.
pub fn annulment(meeting: Meeting, step: Int, audience: Audience) -> AnnulmentView? {
  spec proceedings = meeting.proceedings
  claim if is_public_audience(audience, proceedings) {
    result?.reason
      == if names_the_hidden(proceedings, step) {
        none
      } else {
        proceedings.annulled.get(step)?.annulment.reason
      }
  }

  annulled = try meeting.proceedings.annulled.get(step)
  it = annulled.annulment
  AnnulmentView {
    reason: if annulled.fates.all((number, _) => audience.may_read(number)) {
      it.reason
    } else {
      none
    },
    recorded_by: meeting.names[it.recorded_by],
    at: it.at,
  }
}

// Says why each of these fell in the step that settled them, and leaves out any that didn't.
pub fn falls(
  proceedings: Proceedings,
  step: Int,
  numbers: [Number],
  audience: Audience,
) -> List<Fall> {
  numbers.filter_map(number => fall(proceedings, step, number, audience))
}

pub fn fall(proceedings: Proceedings, step: Int, number: Number, audience: Audience) -> Fall? {
  :fell(cause) = proceedings.outcome_in(step, number) else return none
  Fall {
    proposal: number,
    title: title(proceedings, number, audience),
    because: cause.because,
    reason: reason(
      proceedings.agenda,
      number,
      cause,
      proceedings.outcome_in(step, cause.because).status(),
    ),
  }
}

// `status` is what became of the cause in that step.
fn reason(agenda: Agenda, number: Number, cause: Cause, status: Status) -> Text {
  because = cause.because
  ended: Text = if status == :fell { "fell" } else { "was {status.name}" }
  match cause.link {
    :amends => "It amends proposal {because}, which {ended}."
    :depends_on(needed) if needed == because => "It depends on proposal {needed}, which {ended}."
    :depends_on(needed) =>
      "It depends on proposal {needed}, which was lost when proposal {because} {ended}."
    :conflicts(conflict) if conflict.rival == because =>
      "{clash(agenda, number, conflict)}, which was carried."
    :conflicts(conflict) =>
      "{clash(agenda, number, conflict)}, which was carried as part of proposal {because}."
  }
}

pub fn clash(agenda: Agenda, number: Number, conflict: Conflict) -> Text {
  (own, rival) = (agenda.proposal(conflict.own), agenda.proposal(conflict.rival))
  subject: Text = if conflict.own == number { "It" } else { "Its amendment {conflict.own}" }
  if own.conflicts_with.has(conflict.rival) or rival.conflicts_with.has(conflict.own) {
    return "{subject} conflicts with proposal {conflict.rival}"
  }

  // In an older build's record, every clause that they both name counted.
  shared = own.changes.keys().filter(clause => rival.changes.has(clause))
  first = conflict.clause
    else shared.min_by(clause => clauses.position(clause))
    else panic("rivals share a clause")
  "{subject} changes clause {first}, as does proposal {conflict.rival}"
}
