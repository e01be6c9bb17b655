// What a caller is told when the rules refuse a request.
import error { Error }
import ./agenda { Number, Refusal }
import ./submission { Flaw }

pub fn of_agenda(refusal: Refusal) -> Error {
  match refusal {
    :settled(number) => error.conflict("proposal {number} is already settled", code: "settled")
    :not_ready(number) =>
      error.conflict("proposal {number} has to wait for other votes", code: "not_next")
    :would_fall(cause) => error.conflict(
      "it depends on something that was lost with proposal {cause.because}",
      code: "dependency_lost",
    )
    :outvoted(rival) => error.conflict(
      "it conflicts with proposal {rival}, or changes the same clause, and that has been carried",
      code: "rival_carried",
    )
    :built_on(step) =>
      error.conflict("step {step} rests on this one, so annul that first", code: "built_on")
  }
}

pub fn of_submission(flaw: Flaw) -> Error {
  match flaw {
    :unknown_proposal(number) =>
      error.bad_request("the meeting has no proposal {number}", code: "unknown_proposal")
    :clause_exists(clause) => about(
      clause,
      error.conflict("is already in the text that this amends", code: "clause_exists"),
    )
    :clause_missing(clause) =>
      about(clause, error.conflict("isn't in the text that this amends", code: "clause_missing"))
    :clause_taken(clause, other) => about(
      clause,
      error.conflict(
        "is also added by proposal {other}, so choose another number or list that in conflicts_with",
        code: "clause_taken",
      ),
    )
    :conflicts_with_parent(above) => error.conflict(
      "it can't conflict with proposal {above}, which it amends",
      code: "conflicts_with_parent",
    )
    :depends_on_rival(needed) => error.conflict(
      "it depends on proposal {needed}, but would fall if that were carried",
      code: "depends_on_rival",
    )
    :circular_dependency(needed) => error.conflict(
      "it depends on proposal {needed}, which has to wait for what this amends",
      code: "circular_dependency",
    )
    :dependency_too_late(needed) => error.conflict(
      "it depends on proposal {needed}, and that wouldn't be met until after the vote on what this amends",
      code: "dependency_too_late",
    )
    :jumps_queue(other) => error.conflict(
      "it would be a rival of proposal {other}, which is listed after what this amends",
      code: "jumps_queue",
    )
  }
}

// `current` is how many times the proposal has been put.
pub fn of_putting(number: Number, current: Int) -> Error {
  if current == 1 {
    return error.conflict("proposal {number} has only been put once", code: "wrong_putting")
  }

  error.conflict(
    "the question was put again, and this isn't a result for putting {current} of proposal {number}",
    code: "wrong_putting",
  )
}

fn about(clause: Str, take problem: Error) -> Error { error.with_field(problem, "clause {clause}") }
