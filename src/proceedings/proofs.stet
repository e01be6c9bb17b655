// Proves that the wording which was put is the wording that counts. Nothing calls this code.
part of proceedings

// A question is put in one request and voted on in another, which loads an equal agenda.
pub proof fn question_reads_the_same_when_loaded(saved: Agenda, loaded: Agenda, number: Number) {
  require loaded == saved, saved.has(number)
  claim if wording.text_with(saved, number) returns put
      and wording.text_with(loaded, number) returns text {
    text == put
  } by {
    levels = saved.proposals[number - 1].ancestors + [number]
    wording.texts_agree(
      wording.motion_over(saved, number),
      saved,
      levels,
      wording.text_with(saved, number),
      loaded,
      levels,
      wording.text_with(loaded, number),
    )
  }
}

// A motion that's carried has, as its final text, the very text that was put.
pub proof fn final_text_is_what_was_put(before: Agenda, after: Agenda, motion: Number) {
  require is_vote_on(before, after, motion), was_carried(after.fates, motion)
  require before.has(motion), before.proposal(motion).ancestors.is_empty()
  claim if wording.text_with(before, motion) returns put
      and wording.final_text(after, motion) returns adopted {
    adopted == put
  } by {
    wording.texts_agree(
      motion,
      before,
      [motion],
      wording.text_with(before, motion),
      after,
      [],
      wording.final_text(after, motion),
    )
  }
}

// The vote on an amendment leaves its parent with one of the two texts that the room was shown. A
// clause whose words it doesn't alter may keep the source that it had.
pub proof fn parent_reads_as_was_put(
  before: Agenda,
  after: Agenda,
  number: Number,
  parent: Number,
) {
  require is_vote_on(before, after, number),
    before.has(number),
    before.proposal(number).ancestors.last() == parent

  spec motion = wording.motion_over(before, number)
  spec above = before.proposals[number - 1].ancestors
  claim if wording.text_with(before, number) returns if_carried
      and wording.text_without(before, number) returns if_rejected
      and wording.text_with(after, parent) returns text {
    if was_carried(after.fates, number) {
      wording.has_the_clauses(before, number, text, if_carried)
        and wording.has_the_clauses(before, number, if_carried, text)
    } else {
      text == if_rejected
    }
  } by {
    left = wording.text_with(after, parent)
    prove after.proposals[parent - 1].ancestors + [parent] == above
    if was_carried(after.fates, number) {
      wording.sparing_keeps_the_words(
        before,
        after,
        number,
        wording.text_with(before, number),
        left,
      )
    } else {
      wording.texts_agree(
        motion,
        after,
        above,
        left,
        before,
        above,
        wording.text_without(before, number),
      )
    }
  }
}
