// What the server saves, and the rules that it follows. Rows are held in memory, and each change is
// synced to a log on disk before the reply is sent.
import server/members
import server/private_rows { Private }
import server/saved_state
import server/store
import ./answer_rows { Answer, AnswerIndexes, Wording }
import ./roles { Role }
import ./rules
import ./set_rows { AnswerSet, Message, SendBackNote, SetIndexes }
import ./sound

// A form shows the message that follows each `where`.
pub type UserName = Text
  where not it.is_blank() and it.char_count() <= 100, "Enter a name of up to 100 characters."

pub type ThemeTitle = Text
  where not it.is_blank() and it.char_count() <= 80, "Enter a title of up to 80 characters."

pub type ThemeBrief = Text
  where not it.is_blank() and it.char_count() <= 1_000, "Say what fits, in up to 1,000 characters."

pub data Theme { title: ThemeTitle, brief: ThemeBrief, deadline: Moment }

pub fn Theme.is_open(self, now: Moment) -> Bool { now < @deadline }

pub type State {
  // By user id. Anyone can take any name, so one doesn't say who someone is.
  pub names: store.Table<Text, UserName> = store.Table(),

  // The address that each user signs in with, by id. A query that takes the State can't read their
  // account, so this has a copy.
  pub addresses: store.Table<Text, Text> = store.Table(),

  // When each of the school's mail domains was listed, by that domain in lower case.
  pub domains: store.Table<Text, Moment> = store.Table(),

  // When each disabled account was disabled, by user id. The matcher leaves those writers out.
  pub departures: store.Table<Text, Moment> = store.Table(),
  pub themes: store.Table<Text, Theme> = store.Table(),                                   // by id
  pub answers: store.Table<Text, Answer, store.InMemory, AnswerIndexes> = store.Table(),  // by id

  // By answer id. Each is owned by its author.
  pub wordings: store.Table<Text, Private<Wording>> = store.Table(),
  pub sets: store.Table<Text, AnswerSet, store.InMemory, SetIndexes> = store.Table(),  // by id

  // What an editor wrote on sending a set back, by its id and how many times that made. There can
  // be any number of these, so they aren't in its row, as the one that comes with a decision is.
  pub notes: store.Table<(Text, Int), SendBackNote> = store.Table(),

  // By set id and message id. Each is owned by its set.
  pub messages: store.Table<(Text, Text), Private<Message>> = store.Table(),

  // When each message that counts toward a writer's daily limit was sent, by their id and its own.
  // It's a table so that a refused message is never counted, and it's empty after a restart.
  pub recent_messages: store.Table<(Text, Text), Moment, store.Unsaved> = store.Table(),
}

pub State is store.Tables

pub fn State.is_open(self, theme_id: Str, now: Moment) -> Bool {
  // The rules and the code share `Theme.is_open`, so only this would notice a slip in it.
  claim result == (@themes.row(theme_id) is some(saved) and now < saved.deadline)

  @themes.get(theme_id) is some(theme) and theme.is_open(now)
}

pub fn State.is_offered(self, answer_id: Str) -> Bool {
  claim result == any id: Text { @sets.row(id) is some(set) and set.offers(answer_id) }

  @sets.count_by(it => it.offered, answer_id) > 0
}

pub fn State.is_taken(self, answer_id: Str) -> Bool {
  claim result == sound.is_taken(self, answer_id)

  @sets.count_by(it => it.taken, answer_id) > 0
}

// Whether any set has this answer, even one that's over, or had it when it was last sent back.
pub fn State.is_shown(self, answer_id: Str) -> Bool {
  claim result == any id: Text {
    @sets.row(id) is some(set) and (set.has_answer(answer_id) or set.had_answer(answer_id))
  }

  @sets.count_by(it => it.shown, answer_id) > 0
}

// Another set on its theme that has been accepted, and has an answer identical to one of its own.
pub fn State.accepted_rival(self, id: Str, set: AnswerSet) -> AnswerSet? {
  claim (result is not none) == sound.repeats_an_accepted_answer(self, id, set)

  for other_id in @sets.all_with_key(it => it.accepted, set.theme_id).keys() {
    if other_id != id and @sets.get(other_id) is some(other) and set.overlaps(other) {
      return other
    }
  }

  none
}

// The id of the invitation that's open between two writers, whichever of them sent it.
pub fn State.open_invitation(self, theme_id: Str, one_id: Str, other_id: Str) -> Text? {
  @sets.find(it => it.invitation, set_rows.couple_key(theme_id, one_id, other_id))?.0
}

pub const database = saved_state.Database<State>.new()

// Users sign in with an email address that they've shown is theirs. Their session is in a cookie.
pub const store_options: saved_state.Options = saved_state.Options {
  members: members.Options {
    token_transport: :cookie,
    names: :confirmed_emails,
    // So that an admin who leaves can be removed by another. Any admin can then demote or disable
    // the rest.
    top_role: Role.admin.rank(),
  },
}

pub State is saved_state.Stored {
  keeps_members = true
  keeps_jobs = true
  staff_role = Role.editor.rank()  // The lowest rank for an export that takes `Staff`.

  // This runs after every change, whichever mutation, job or sign-up made it. If a rule is broken,
  // nothing is saved, and the log names the first one that is. rules.stet spells each of them out.
  fn rules(before: State, after: State, edit tx: saved_state.Tx) {
    // A new table won't compile until it's listed here, as a reminder to give it rules. The last
    // has none, since it's only a count.
    State {
      names: _,
      addresses: _,
      domains: _,
      departures: _,
      themes: _,
      answers: _,
      wordings: _,
      sets: _,
      notes: _,
      messages: _,
      recent_messages: _,
    } = after

    // People
    rules.only_editors_rename_others(before, after, edit tx)
    rules.names_and_titles_fit_a_line(before, after, edit tx)
    rules.names_have_no_direction_controls(before, after, edit tx)
    rules.addresses_are_true(before, after, edit tx)
    rules.only_admins_list_domains(before, after, edit tx)
    rules.newcomers_are_allowed(before, after, edit tx)
    rules.only_editors_disable_writers(before, after, edit tx)

    // Themes and answers
    rules.only_editors_change_themes(before, after, edit tx)
    rules.answers_are_own(before, after, edit tx)
    rules.answers_are_fixed(before, after, edit tx)
    rules.answers_are_on_time(before, after, edit tx)
    rules.copies_replace_their_answers(before, after, edit tx)

    // Sets and invitations
    rules.sets_begin_as_invitations(before, after, edit tx)
    rules.sets_are_own(before, after, edit tx)
    rules.lapses_have_cause(before, after, edit tx)
    rules.only_invitees_agree(before, after, edit tx)

    // Drafts
    rules.revisions_are_own(before, after, edit tx)
    rules.both_writers_sign(before, after, edit tx)
    rules.signatures_fix_names(before, after, edit tx)

    // The desk
    rules.only_editors_decide(before, after, edit tx)
    rules.only_editors_send_back(before, after, edit tx)
    rules.nothing_goes_back_to_disabled_writers(before, after, edit tx)
    rules.notes_are_kept(before, after, edit tx)
    rules.accepted_answers_are_new(before, after, edit tx)

    // Endings and messages
    rules.endings_are_final(before, after, edit tx)
    rules.messages_are_from_writers(before, after, edit tx)

    // No change relies on the guards below, or on a unique index, to keep the rows sound.
    if not tx.skips_proof {
      proved require if sound.rows_are_sound(before) { sound.takes_each_answer_once(after) }
      proved require if sound.rows_are_sound(before) { sound.answers_in_use_are_there(after) }
      proved require if sound.rows_are_sound(before) { sound.sets_have_real_answers(after) }
    }
  }

  // These hold of all the rows, and a release tests them on those that it starts with.
  fn invariants(before: State, after: State, edit checks: saved_state.Checks) {
    rules.counts_come_from_letters(before, after, edit checks)

    // The last line's proof can only follow these guards one at a time, so each has a step.
    are_real = rules.sets_have_real_answers(before, after)
    checks.guard_rule("a set is made of real answers to its theme", are_real)
    prove if checks.have_passed() { are_real }

    are_there = rules.answers_in_use_are_there(before, after)
    checks.guard_rule("an answer that's in use isn't removed or offered again", are_there)
    prove if checks.have_passed() { are_there }

    // `before` has no sets at a start, so a server only starts on sound rows, whoever saved them.
    starts_sound = rules.starts_sound(before, after)
    checks.guard_rule("the saved sets are sound", starts_sound)
    prove if checks.have_passed() { starts_sound }
    proved require if sound.rows_are_sound(before) and checks.have_passed() {
      sound.rows_are_sound(after)
    }
  }
}
