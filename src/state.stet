// What the server saves, and the rules that it follows. Rows are held in memory, and each change is
// synced to a log on disk before the reply is sent.
import server/members
import server/private_rows { Private }
import server/saved_state
import server/store
import ../share/lines { is_one_line }
import ../share/names { has_direction_control }
import ./answer_rows { Answer, AnswerIndexes, Wording }
import ./roles { Role }
import ./rules
import ./set_rows { AnswerSet, Message, SendBackNote, SetIndexes }
import ./sound

// A form shows the message that follows each `where`.
pub type UserName = Text
  where not it.is_blank() and it.char_count() <= 100, "Enter a name of up to 100 characters."

pub type ThemeTitle = Text
  where not it.is_blank() and it.char_count() <= 80, "Enter a title of up to 80 characters."

pub type ThemeBrief = Text
  where not it.is_blank() and it.char_count() <= 1_000, "Say what fits, in up to 1,000 characters."

pub data Theme { title: ThemeTitle, brief: ThemeBrief, deadline: Moment }

pub fn Theme.is_open(self, now: Moment) -> Bool { now < @deadline }

pub type State {
  // By user id. Anyone can take any name, so one doesn't say who someone is.
  pub names: store.Table<Text, UserName> = store.Table(),

  // The address that each user signs in with, by id. A query that takes the State can't read their
  // account, so this has a copy.
  pub addresses: store.Table<Text, Text> = store.Table(),

  // When each of the school's mail domains was listed, by that domain in lower case.
  pub domains: store.Table<Text, Moment> = store.Table(),

  // When each disabled account was disabled, by user id. The matcher leaves those writers out.
  pub departures: store.Table<Text, Moment> = store.Table(),
  pub themes: store.Table<Text, Theme> = store.Table(),                                   // by id
  pub answers: store.Table<Text, Answer, store.InMemory, AnswerIndexes> = store.Table(),  // by id

  // By answer id. Each is owned by its author.
  pub wordings: store.Table<Text, Private<Wording>> = store.Table(),
  pub sets: store.Table<Text, AnswerSet, store.InMemory, SetIndexes> = store.Table(),  // by id

  // What an editor wrote on sending a set back, by its id and how many times that made. There can
  // be any number of these, so they aren't in its row, as the one that comes with a decision is.
  pub notes: store.Table<(Text, Int), SendBackNote> = store.Table(),

  // By set id and message id. Each is owned by its set.
  pub messages: store.Table<(Text, Text), Private<Message>> = store.Table(),

  // When each message that counts toward a writer's daily limit was sent, by their id and its own.
  // It's a table so that a refused message is never counted, and it's empty after a restart.
  pub recent_messages: store.Table<(Text, Text), Moment, store.Unsaved> = store.Table(),
}

pub State is store.Tables

pub fn State.is_open(self, theme_id: Str, now: Moment) -> Bool {
  // The rules and the code share `Theme.is_open`, so only this would notice a slip in it.
  claim result == (@themes.row(theme_id) is some(saved) and now < saved.deadline)

  @themes.get(theme_id) is some(theme) and theme.is_open(now)
}

pub fn State.is_offered(self, answer_id: Str) -> Bool {
  claim result == any id: Text { @sets.row(id) is some(set) and set.offers(answer_id) }

  @sets.count_by(it => it.offered, answer_id) > 0
}

pub fn State.is_taken(self, answer_id: Str) -> Bool {
  claim result == sound.is_taken(self, answer_id)

  @sets.count_by(it => it.taken, answer_id) > 0
}

// Whether any set has this answer, even one that's over, or had it when it was last sent back.
pub fn State.is_shown(self, answer_id: Str) -> Bool {
  claim result == any id: Text {
    @sets.row(id) is some(set) and (set.has_answer(answer_id) or set.had_answer(answer_id))
  }

  @sets.count_by(it => it.shown, answer_id) > 0
}

// Another set on its theme that has been accepted, and has an answer identical to one of its own.
pub fn State.accepted_rival(self, id: Str, set: AnswerSet) -> AnswerSet? {
  claim (result is not none) == sound.repeats_an_accepted_answer(self, id, set)

  for other_id in @sets.all_with_key(it => it.accepted, set.theme_id).keys() {
    if other_id != id and @sets.get(other_id) is some(other) and set.overlaps(other) {
      return other
    }
  }

  none
}

// The id of the invitation that's open between two writers, whichever of them sent it.
pub fn State.open_invitation(self, theme_id: Str, one_id: Str, other_id: Str) -> Text? {
  @sets.find(it => it.invitation, set_rows.couple_key(theme_id, one_id, other_id))?.0
}

pub const database = saved_state.Database<State>.new()

// Users sign in with an email address that they've shown is theirs. Their session is in a cookie.
pub const store_options: saved_state.Options = saved_state.Options {
  members: members.Options {
    token_transport: :cookie,
    names: :confirmed_emails,
    // So that an admin who leaves can be removed by another. Any admin can then demote or disable
    // the rest.
    top_role: Role.admin.rank(),
  },
}

pub State is saved_state.Stored {
  keeps_members = true
  keeps_jobs = true
  staff_role = Role.editor.rank()  // The lowest rank for an export that takes `Staff`.

  // This runs after every change, whichever mutation, job or sign-up made it. If a rule is broken,
  // nothing is saved. `stet prove` shows that no code can break a rule that has `proved require`.
  fn rules(before: State, after: State, edit tx: saved_state.Tx) {
    // A new table won't compile until it's listed here. rules.stet reads those marked `_`,
    // apart from the last, which is only a count.
    State {
      names,
      addresses: _,
      domains,
      departures,
      themes,
      answers: _,
      wordings: _,
      sets: _,
      notes: _,
      messages: _,
      recent_messages: _,
    } = after

    is_editor = tx.role >= Role.editor.rank()

    may_name = names.all_changes(before.names, (id, _, _) => id == tx.user_id or is_editor)
    kept_names = tx.keeps_rule("only an editor can set someone else's name", may_name)
    proved require kept_names

    // These two aren't in the types, since an earlier release saved rows that break them.
    fit_a_line = names.all_new_values(before.names, name => name, name => is_one_line(name))
      and themes.all_new_values(before.themes, theme => theme.title, title => is_one_line(title))
    kept_lines = tx.keeps_rule("a new name or title has no line break", fit_a_line)
    proved require kept_lines

    are_plain =
      names.all_new_values(before.names, name => name, name => not has_direction_control(name))
    kept_plain = tx.keeps_rule("a new name has no direction control", are_plain)
    proved require kept_plain

    are_true = rules.addresses_are_true(before, after, tx.members)
    kept_addresses = tx.keeps_rule("a user's address is the one that they sign in with", are_true)
    proved require kept_addresses

    by_admin = domains.all_changes(before.domains, (_, _, _) => tx.role >= Role.admin.rank())
    kept_domains = tx.keeps_rule("only an admin changes the list of domains", by_admin)
    proved require kept_domains

    are_allowed = is_editor or rules.newcomers_are_allowed(before, after, tx.members)
    kept_joining = tx.keeps_rule("only a listed domain's addresses join uninvited", are_allowed)
    proved require kept_joining

    may_disable = departures.all_changes(before.departures, (_, _, _) => is_editor)
    kept_matching = tx.keeps_rule("only an editor takes a writer out of the matching", may_disable)
    proved require kept_matching

    by_editor = themes.all_changes(before.themes, (_, _, theme) => is_editor and theme is not none)
    kept_themes = tx.keeps_rule("only an editor changes a theme, and nobody removes one", by_editor)
    proved require kept_themes

    are_own = rules.answers_are_own(before, after, tx.user_id)
    kept_own = tx.keeps_rule("only its author adds or removes an answer", are_own)
    proved require kept_own

    are_fixed = rules.answers_are_fixed(before, after)
    kept_fixed = tx.keeps_rule("an answer never changes", are_fixed)
    proved require kept_fixed

    are_on_time = rules.answers_are_on_time(before, after, tx.now)
    kept_on_time =
      tx.keeps_rule("a closed theme only takes answers in a set that was sent back", are_on_time)
    proved require kept_on_time

    are_copies = rules.copies_replace_their_answers(before, after)
    kept_copies = tx.keeps_rule("a copy only replaces the same answer in a set", are_copies)
    proved require kept_copies

    are_invited = rules.sets_begin_as_invitations(before, after, tx.user_id, tx.now)
    kept_invited =
      tx.keeps_rule("a set begins as an invitation, and keeps its writers", are_invited)
    proved require kept_invited

    by_writer = rules.sets_are_own(before, after, tx.user_id)
    kept_writers = tx.keeps_rule("only its writers work on a set", by_writer)
    proved require kept_writers

    have_cause = rules.lapses_have_cause(before, after)
    kept_lapses = tx.keeps_rule("an invitation only lapses by losing an answer", have_cause)
    proved require kept_lapses

    by_invitee = rules.only_invitees_agree(before, after, tx.user_id)
    kept_agreement = tx.keeps_rule("only the invited writer can agree", by_invitee)
    proved require kept_agreement

    by_author = rules.revisions_are_own(before, after, tx.user_id)
    kept_pairs =
      tx.keeps_rule("only an unsigned draft is revised, and each answer by its author", by_author)
    proved require kept_pairs

    are_signed = rules.both_writers_sign(before, after, tx.user_id)
    kept_signatures = tx.keeps_rule("the editor gets only what both have signed", are_signed)
    proved require kept_signatures

    are_named = rules.signatures_fix_names(before, after)
    kept_bylines = tx.keeps_rule("a set's first signature fixes both of its names", are_named)
    proved require kept_bylines

    are_judged = rules.only_editors_decide(before, after, tx.user_id, is_editor)
    kept_decisions = tx.keeps_rule("only an editor decides, and not on their own set", are_judged)
    proved require kept_decisions

    are_returned = rules.only_editors_send_back(before, after, tx.user_id, is_editor)
    kept_returns = tx.keeps_rule("only an editor sends a set back, as it was signed", are_returned)
    proved require kept_returns

    can_return = rules.sets_go_back_to_both(before, after)
    kept_open = tx.keeps_rule("a set isn't sent back while a writer is disabled", can_return)
    proved require kept_open

    are_noted = rules.notes_are_kept(before, after)
    kept_notes = tx.keeps_rule("a set that's sent back gets a note, and keeps it", are_noted)
    proved require kept_notes

    are_new = rules.accepted_answers_are_new(before, after)
    kept_new = tx.keeps_rule("a theme's accepted sets have no identical answers", are_new)
    proved require kept_new

    are_final = rules.endings_are_final(before, after)
    kept_endings = tx.keeps_rule("a set that's accepted or over never changes", are_final)
    proved require kept_endings

    by_partner = rules.messages_are_from_writers(before, after, tx.user_id)
    kept_messages = tx.keeps_rule("only its writers add to a set's messages", by_partner)
    proved require kept_messages

    // No change relies on the guards below, or on a unique index, to keep the rows sound.
    if not tx.skips_proof {
      proved require if sound.rows_are_sound(before) { sound.takes_each_answer_once(after) }
      proved require if sound.rows_are_sound(before) { sound.answers_in_use_are_there(after) }
      proved require if sound.rows_are_sound(before) { sound.sets_have_real_answers(after) }
    }
  }

  // These hold of all the rows, and a release tests them on those that it starts with.
  fn invariants(before: State, after: State, edit checks: saved_state.Checks) {
    are_counted = after.answers.all_changes(before.answers, (id, previous, saved) => {
      answer = saved else return true
      if previous == Answer { ..answer, is_removed: false } { return true }  // It was only removed.
      stored = after.wordings.get(id) else return false
      wording = stored.read(private_rows.read_as(answer.author_id)) else return false
      answer.length == wording.length() and answer.fingerprint == wording.fingerprint()
    })

    kept_counts =
      checks.keeps_rule("an answer's length and fingerprint come from its letters", are_counted)
    proved require kept_counts

    // The last line's proof can only follow these guards one at a time, so each has a step.
    are_real = rules.sets_have_real_answers(before, after)
    checks.guard_rule("a set is made of real answers to its theme", are_real)
    prove if checks.have_passed() { are_real }

    are_there = rules.answers_in_use_are_there(before, after)
    checks.guard_rule("an answer that's in use isn't removed or offered again", are_there)
    prove if checks.have_passed() { are_there }

    // `before` has no sets at a start, so a server only starts on sound rows, whoever saved them.
    starts_sound = rules.starts_sound(before, after)
    checks.guard_rule("the saved sets are sound", starts_sound)
    prove if checks.have_passed() { starts_sound }
    proved require if sound.rows_are_sound(before) and checks.have_passed() {
      sound.rows_are_sound(after)
    }
  }
}
