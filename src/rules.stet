// The tests behind `State.rules` and `State.invariants`, which name each of them. Each compares the
// State before a change with the State after it.
import ./answer_rows { Answer }
import ./state { State }

pub fn answers_are_own(before: State, after: State, user_id: Str) -> Bool {
  after.answers.all_changes(before.answers, (_, _, answer) => answer?.author_id == user_id)
}

// A set refers to its answers, so a change to one would go behind a partner's back.
pub fn answers_are_fixed(before: State, after: State) -> Bool {
  after.wordings.all_old_rows(before.wordings, _ => false)
    and after.answers.all_changes(before.answers, (_, old_answer, new_answer) => {
      previous = old_answer else return true
      new_answer == Answer { ..previous, is_removed: true }
    })
}

pub fn answers_are_on_time(before: State, after: State, now: Moment) -> Bool {
  after.answers.all_new_values(
    before.answers,
    answer => answer.theme_id,
    theme_id => after.is_open(theme_id, now),
  )
}
