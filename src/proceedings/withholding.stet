// Withholding a proposal from the public.
part of proceedings

pub fn Proceedings.is_withheld(self, number: Number) -> Bool {
  claim result == is_withheld_proposal(self, number)

  @marked.has(number)
    and @agenda.has(number)
    and @is_dropped(number)
    and not @was_carried_in_annulled_step(number)
}

// Returns the proposals whose titles and words the public isn't shown.
pub fn Proceedings.hidden(self) -> List<Number> {
  claim is_ascending(result)
  claim every number: Number { result.has(number) == is_hidden(self, number) }

  @agenda.numbers().filter(number => @agenda.levels(number).any(level => @is_withheld(level)))
}

pub fn Proceedings.mark(edit self, number: Number) {
  claim succeeds == can_be_withheld(old self, number)
  claim same_but_for_marks(old self, self)
  claim every it: Number {
    @marked.has(it) == ((old @marked).has(it) or (succeeds and it == number))
  }

  if not @agenda.has(number) { fail error.not_found() }
  kind: Literal = if @agenda.has_motion(number) { "motion" } else { "amendment" }
  if not @is_dropped(number) {
    fail error.conflict("{kind} {number} is neither withdrawn nor fallen", code: "cannot_withhold")
  }

  if @was_carried_in_annulled_step(number) {
    fail error.conflict("{kind} {number} was once carried", code: "cannot_withhold")
  }

  @marked.add(number)
}

pub fn Proceedings.clear_mark(edit self, number: Number) {
  claim succeeds == (number <= old @agenda.proposals.size)
  claim same_but_for_marks(old self, self)
  claim every it: Number {
    @marked.has(it) == ((old @marked).has(it) and (fails or it != number))
  }

  if not @agenda.has(number) { fail error.not_found() }
  _ = @marked.swap_remove(number)
}

fn Proceedings.is_dropped(self, number: Number) -> Bool {
  @agenda.status(number) is :withdrawn | :fell
}

// For a dropped proposal, that's the only way to have ever been carried.
fn Proceedings.was_carried_in_annulled_step(self, number: Number) -> Bool {
  @annulled.any((_, it) => it.fates.get(number)?.outcome == :carried)
}
