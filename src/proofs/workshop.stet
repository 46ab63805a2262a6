// Why what a workshop keeps through a revision is still true of its draft.
part of workshop

proof fn findings_carry_over(before: Workshop, after: Draft, keeps_answer: Bool) {
  require if keeps_answer {
    before.inquiry is :answered(:good_news(news))
      and after.recording == before.draft.recording
      and after.room.matches(before.draft.room, news.spare)
  }

  claim if after.room == before.draft.room { distances.are_dead(after.room, before.dead) }
  claim if keeps_answer {
    after.recording.puzzle(after.room) is some(made)
      and before.inquiry.is_true_of(made, after.recording)
  }

  if after.room == before.draft.room {
    distances.equal_rooms_share_dead_squares(before.draft.room, after.room, before.dead)
  }

  if keeps_answer and before.inquiry is :answered(:good_news(news)) {
    prove news.stands_in(after.room, after.recording)
  }
}
