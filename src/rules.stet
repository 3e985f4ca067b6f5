// The rules that `State.rules` and `State.invariants` list, in the same order. Each compares the
// State before a change with the State after it.
//
// `keeps_rule` tests a rule on every write, and the line after it has `stet prove` show that no
// code can break it. A rule is `inline` so that this is proved of each change that it's run on.
import server/private_rows
import server/saved_state { Checks, Tx }
import ../share/lines { is_one_line }
import ../share/names { has_direction_control }
import ./answer_rows { Answer }
import ./domains
import ./pairing { Entry, Pair }
import ./roles { Role }
import ./set_rows { AnswerSet }
import ./sound
import ./state { State }

fn is_by_editor(tx: Tx) -> Bool { tx.role >= Role.editor.rank() }

// ## People

pub inline fn only_editors_rename_others(before: State, after: State, edit tx: Tx) {
  holds = after.names.all_changes(before.names, (id, _, _) => id == tx.user_id or is_by_editor(tx))
  kept = tx.keeps_rule("only an editor can set someone else's name", holds)
  proved require kept
}

// This and the next aren't in the types, since an earlier release saved rows that break them.
pub inline fn names_and_titles_fit_a_line(before: State, after: State, edit tx: Tx) {
  holds = after.names.all_new_values(before.names, name => name, name => is_one_line(name))
    and after.themes.all_new_values(before.themes, it => it.title, title => is_one_line(title))
  kept = tx.keeps_rule("a new name or title has no line break", holds)
  proved require kept
}

pub inline fn names_have_no_direction_controls(before: State, after: State, edit tx: Tx) {
  holds =
    after.names.all_new_values(before.names, name => name, name => not has_direction_control(name))
  kept = tx.keeps_rule("a new name has no direction control", holds)
  proved require kept
}

pub inline fn addresses_are_true(before: State, after: State, edit tx: Tx) {
  are_copied = after.addresses.all_changes(before.addresses, (id, _, address) => {
    if address is none { not after.names.has(id) } else { address == tx.members.get(id)?.name }
  })

  holds = are_copied and after.names.all_changes(before.names, (id, old_name, _) => {
    old_name is not none or after.addresses.has(id)
  })

  kept = tx.keeps_rule("a user's address is the one that they sign in with", holds)
  proved require kept
}

pub inline fn only_admins_list_domains(before: State, after: State, edit tx: Tx) {
  holds = after.domains.all_changes(before.domains, (_, _, _) => tx.role >= Role.admin.rank())
  kept = tx.keeps_rule("only an admin changes the list of domains", holds)
  proved require kept
}

// An account gets its name in the change that adds it.
pub inline fn newcomers_are_allowed(before: State, after: State, edit tx: Tx) {
  holds = is_by_editor(tx) or after.names.all_changes(before.names, (id, old_name, _) => {
    old_name is not none
      or (tx.members.get(id) is some(member) and domains.allows(before, member.name))
  })

  kept = tx.keeps_rule("only a listed domain's addresses join uninvited", holds)
  proved require kept
}

pub inline fn only_editors_disable_writers(before: State, after: State, edit tx: Tx) {
  holds = after.departures.all_changes(before.departures, (_, _, _) => is_by_editor(tx))
  kept = tx.keeps_rule("only an editor takes a writer out of the matching", holds)
  proved require kept
}

// ## Themes and answers

pub inline fn only_editors_change_themes(before: State, after: State, edit tx: Tx) {
  holds =
    after.themes.all_changes(before.themes, (_, _, theme) => is_by_editor(tx) and theme is not none)
  kept = tx.keeps_rule("only an editor changes a theme, and nobody removes one", holds)
  proved require kept
}

pub inline fn answers_are_own(before: State, after: State, edit tx: Tx) {
  holds = after.answers.all_changes(before.answers, (_, old_answer, new_answer) => {
    (if new_answer is none { old_answer?.author_id } else { new_answer?.author_id }) == tx.user_id
  })

  kept = tx.keeps_rule("only its author adds or removes an answer", holds)
  proved require kept
}

// A set refers to its answers, so a change to one would go behind a partner's back. Only a copy
// that no set has is ever deleted.
pub inline fn answers_are_fixed(before: State, after: State, edit tx: Tx) {
  are_worded = after.wordings.all_changes(before.wordings, (id, old_wording, new_wording) => {
    old_wording is none or (new_wording is none and not after.answers.has(id))
  })

  holds = are_worded and after.answers.all_changes(before.answers, (id, old_answer, new_answer) => {
    previous = old_answer else return true
    if new_answer is none {
      return previous.copy_of is not none and not after.is_shown(id)
    }

    new_answer == Answer { ..previous, is_removed: true }
  })

  kept = tx.keeps_rule("an answer never changes", holds)
  proved require kept
}

pub inline fn answers_are_on_time(before: State, after: State, edit tx: Tx) {
  holds = after.answers.all_changes(before.answers, (id, old_answer, new_answer) => {
    answer = new_answer else return true
    old_answer is not none
      or answer.copy_of is not none
      or after.is_open(answer.theme_id, tx.now)
      or is_in_a_sent_back_set(after, id)
  })

  kept = tx.keeps_rule("a closed theme only takes answers in a set that was sent back", holds)
  proved require kept
}

fn is_in_a_sent_back_set(db: State, answer_id: Str) -> Bool {
  claim result == any id: Text {
    db.sets.row(id) is some(set)
      and set.stage is :drafting
      and set.sent_back is not none
      and set.has_answer(answer_id)
  }

  db.sets.all_with_key(it => it.taken, answer_id).values().any(set => set.is_sent_back())
}

// A copy gets past the deadline and the limit on answers, so it can't be a new answer.
pub inline fn copies_replace_their_answers(before: State, after: State, edit tx: Tx) {
  holds = after.answers.all_changes(before.answers, (_, old_answer, new_answer) => {
    if old_answer is not none { return true }
    replaced_id = new_answer?.copy_of else return true
    replaced = before.answers.get(replaced_id) else return false
    new_answer == Answer { ..replaced, copy_of: replaced_id }
      and before.is_taken(replaced_id)
      and after.answers.get(replaced_id)?.is_removed != false
  })

  kept = tx.keeps_rule("a copy only replaces the same answer in a set", holds)
  proved require kept
}

// ## Sets and invitations

pub inline fn sets_begin_as_invitations(before: State, after: State, edit tx: Tx) {
  holds = after.sets.all_changes(before.sets, (_, old_set, new_set) => {
    set = new_set else return false
    if old_set is some(was) {
      return (set.theme_id, set.inviter_id, set.invitee_id)
        == (was.theme_id, was.inviter_id, was.invitee_id)
    }

    set.inviter_id == tx.user_id
      and set.stage is :invited
      and set.first_signer_id is none
      and set.signed_names is none
      and set.sent_back is none
      and after.is_open(set.theme_id, tx.now)
  })

  kept = tx.keeps_rule("a set begins as an invitation, and keeps its writers", holds)
  proved require kept
}

// Whether `rule` holds of each set that was edited, given what it was and what it is. That leaves
// out one that upgrade.stet has only given its names, which `signatures_fix_names` covers.
inline fn all_set_edits(
  before: State,
  after: State,
  rule: fn(AnswerSet, AnswerSet) -> Bool,
) -> Bool {
  after.sets.all_changes(before.sets, (_, old_set, new_set) => {
    was = old_set else return true
    set = new_set else return true
    was == AnswerSet { ..set, signed_names: none } or rule(was, set)
  })
}

// The exceptions are a decision, sending back and a lapse, which have rules of their own.
pub inline fn sets_are_own(before: State, after: State, edit tx: Tx) {
  holds = all_set_edits(before, after, (was, set) => {
    was.has_writer(tx.user_id)
      or set.stage is :accepted | :passed
      or (was.stage is :submitted and set.stage is :drafting)
      or (was.stage is :invited and set.stage is :lapsed)
  })

  kept = tx.keeps_rule("only its writers work on a set", holds)
  proved require kept
}

// Anyone's change can cause a lapse, so it needs a reason, and can't alter anything else in the
// set.
pub inline fn lapses_have_cause(before: State, after: State, edit tx: Tx) {
  holds = all_set_edits(before, after, (was, set) => {
    set.stage is not :lapsed
      or (was.stage is :invited
        and set == AnswerSet { ..was, stage: :lapsed, moved_at: set.moved_at }
        and has_lost_an_answer(after, was))
  })

  kept = tx.keeps_rule("an invitation only lapses by losing an answer", holds)
  proved require kept
}

fn has_lost_an_answer(db: State, set: AnswerSet) -> Bool {
  claim result == sound.has_lost_an_answer(db, set)

  set.answer_ids().any(id => db.answers.get(id)?.is_removed == true or db.is_taken(id))
}

pub inline fn only_invitees_agree(before: State, after: State, edit tx: Tx) {
  holds = all_set_edits(before, after, (was, set) => {
    was.stage.was_agreed == set.stage.was_agreed
      or (was.stage is :invited and set.stage is :drafting and tx.user_id == was.invitee_id)
  })

  kept = tx.keeps_rule("only the invited writer can agree", holds)
  proved require kept
}

// ## Drafts

// Otherwise a writer could read an answer that its author never agreed to show.
pub inline fn revisions_are_own(before: State, after: State, edit tx: Tx) {
  holds = all_set_edits(before, after, (was, set) => {
    set.pairs == was.pairs
      or (was.stage is :drafting
        and set.stage is :drafting
        and set.first_signer_id is none
        and set.pairs.size <= was.pairs.size
        and set.pairs.all(pair => was.pairs.any(earlier => may_become(earlier, pair, tx.user_id))))
  })

  kept = tx.keeps_rule("only an unsigned draft is revised, and each answer by its author", holds)
  proved require kept
}

fn may_become(was: Pair, pair: Pair, user_id: Str) -> Bool {
  is_kept_or_own(was.first, pair.first, user_id)
    and is_kept_or_own(was.second, pair.second, user_id)
}

fn is_kept_or_own(was: Entry, entry: Entry, user_id: Str) -> Bool {
  entry == was or (was.author_id == user_id and entry.author_id == user_id)
}

pub inline fn both_writers_sign(before: State, after: State, edit tx: Tx) {
  holds = all_set_edits(before, after, (was, set) => {
    is_genuine = set.first_signer_id == was.first_signer_id
      or set.first_signer_id is none
      or set.first_signer_id == tx.user_id
    is_sent = set.stage.is_with_editor and not was.stage.is_with_editor
    has_both = (was.first_signer_id == was.inviter_id and tx.user_id == was.invitee_id)
      or (was.first_signer_id == was.invitee_id and tx.user_id == was.inviter_id)
    is_genuine and (has_both or not is_sent)
  })

  kept = tx.keeps_rule("the editor gets only what both have signed", holds)
  proved require kept
}

pub inline fn signatures_fix_names(before: State, after: State, edit tx: Tx) {
  holds = after.sets.all_changes(before.sets, (_, old_set, new_set) => {
    was = old_set else return true
    set = new_set else return true
    is_revised = set.pairs != was.pairs
    if is_revised and was.sent_back is none { return set.signed_names is none }
    is_unsigning = was.first_signer_id is not none and set.first_signer_id is none
    if is_unsigning {
      return (is_revised or set.sent_back != was.sent_back) and set.signed_names == was.signed_names
    }

    if was.signed_names is not none { return set.signed_names == was.signed_names }

    is_signing = set.first_signer_id != was.first_signer_id
      or (set.stage.is_with_editor and not was.stage.is_with_editor)
    names = set.signed_names else return not is_signing
    set.first_signer_id is not none
      and names.inviter == (before.names.get(set.inviter_id) else "")
      and names.invitee == (before.names.get(set.invitee_id) else "")
  })

  kept = tx.keeps_rule("a set's first signature fixes both of its names", holds)
  proved require kept
}

// ## The desk

pub inline fn only_editors_decide(before: State, after: State, edit tx: Tx) {
  holds = all_set_edits(before, after, (was, set) => {
    is_decision = set.stage is :accepted | :passed or set.editor_note != was.editor_note
    not is_decision
      or (was.stage is :submitted and is_by_editor(tx) and not was.has_writer(tx.user_id))
  })

  kept = tx.keeps_rule("only an editor decides, and not on their own set", holds)
  proved require kept
}

// Editors go on reading what's in `sent_back`, so it can only be what both writers had signed.
pub inline fn only_editors_send_back(before: State, after: State, edit tx: Tx) {
  holds = all_set_edits(before, after, (was, set) => {
    is_leaving_desk = was.stage is :submitted and set.stage is :drafting
    if not is_leaving_desk and set.sent_back == was.sent_back { return true }
    version = set.sent_back else return false
    is_leaving_desk
      and is_by_editor(tx)
      and not was.has_writer(tx.user_id)
      and set.first_signer_id is none
      and version.pairs == was.pairs
      and version.count > was.times_sent_back()
  })

  kept = tx.keeps_rule("only an editor sends a set back, as it was signed", holds)
  proved require kept
}

// A set that's sent back needs both signatures again, and a disabled writer can't give theirs.
pub inline fn nothing_goes_back_to_disabled_writers(before: State, after: State, edit tx: Tx) {
  holds = all_set_edits(before, after, (was, set) => {
    set.sent_back == was.sent_back
      or not (after.departures.has(set.inviter_id) or after.departures.has(set.invitee_id))
  })

  kept = tx.keeps_rule("a set isn't sent back while a writer is disabled", holds)
  proved require kept
}

pub inline fn notes_are_kept(before: State, after: State, edit tx: Tx) {
  have_cause = after.notes.all_changes(before.notes, ((set_id, count), old_note, _) => {
    old_note is none
      and after.sets.get(set_id)?.times_sent_back() == count
      and before.sets.get(set_id)?.times_sent_back() != count
  })

  holds = have_cause and after.sets.all_changes(before.sets, (id, old_set, new_set) => {
    version = new_set?.sent_back else return true
    old_set?.sent_back == version or after.notes.has((id, version.count))
  })

  kept = tx.keeps_rule("a set that's sent back gets a note, and keeps it", holds)
  proved require kept
}

// This isn't an invariant, so that a server still starts if an earlier release accepted both sets.
pub inline fn accepted_answers_are_new(before: State, after: State, edit tx: Tx) {
  holds = after.sets.all_changes(before.sets, (id, old_set, new_set) => {
    set = new_set else return true
    if old_set?.stage == set.stage { return true }
    set.stage is not :accepted or after.accepted_rival(id, set) is none
  })

  kept = tx.keeps_rule("a theme's accepted sets have no identical answers", holds)
  proved require kept
}

// ## Endings and messages

pub inline fn endings_are_final(before: State, after: State, edit tx: Tx) {
  holds = all_set_edits(before, after, (was, _) => not was.stage.is_final)

  kept = tx.keeps_rule("a set that's accepted or over never changes", holds)
  proved require kept
}

pub inline fn messages_are_from_writers(before: State, after: State, edit tx: Tx) {
  holds = after.messages.all_changes(before.messages, ((set_id, _), old_message, _) => {
    old_message is none and before.sets.get(set_id)?.has_writer(tx.user_id) == true
  })

  kept = tx.keeps_rule("only its writers add to a set's messages", holds)
  proved require kept
}

// ## Invariants

pub inline fn counts_come_from_letters(before: State, after: State, edit checks: Checks) {
  holds = after.answers.all_changes(before.answers, (id, previous, saved) => {
    answer = saved else return true
    if previous == Answer { ..answer, is_removed: false } { return true }  // It was only removed.
    stored = after.wordings.get(id) else return false
    wording = stored.read(private_rows.read_as(answer.author_id)) else return false
    answer.length == wording.length() and answer.fingerprint == wording.fingerprint()
  })

  kept = checks.keeps_rule("an answer's length and fingerprint come from its letters", holds)
  proved require kept
}

pub fn sets_have_real_answers(before: State, after: State) -> Bool {
  after.sets.all_changes(before.sets, (_, _, new_set) => {
    set = new_set else return true
    has_real_answers(after, set)
  })
}

fn has_real_answers(db: State, set: AnswerSet) -> Bool {
  claim if result {
    every pair in set.pairs {
      sound.is_real(db, set.theme_id, pair.first) and sound.is_real(db, set.theme_id, pair.second)
    }
  }

  set.entries().all(entry => {
    answer = db.answers.get(entry.answer_id) else return false
    answer.theme_id == set.theme_id and answer.entry(entry.answer_id) == entry
  })
}

// No answer is in two sets, no set holds a removed one, and no invitation offers one that's removed
// or taken.
pub fn answers_in_use_are_there(before: State, after: State) -> Bool {
  after.answers.all_changes(before.answers, (id, _, _) => is_used_rightly(after, id))
    and after.sets.all_changes(before.sets, (_, _, new_set) => {
      set = new_set else return true
      uses_answers_rightly(after, set)
    })
}

fn uses_answers_rightly(db: State, set: AnswerSet) -> Bool {
  claim if result {
    every id: Text {
      if set.has_answer(id) { sound.is_used_rightly(db, id) }
    }
  }

  set.answer_ids().all(id => is_used_rightly(db, id))
}

fn is_used_rightly(db: State, answer_id: Str) -> Bool {
  claim if result { sound.is_used_rightly(db, answer_id) }

  if db.sets.count_by(it => it.taken, answer_id) > 1 { return false }
  is_offered = db.is_offered(answer_id)
  is_taken = db.is_taken(answer_id)
  if db.answers.get(answer_id)?.is_removed == false {
    not (is_offered and is_taken)
  } else {
    not (is_offered or is_taken)
  }
}

// The same tests on every set, for a start. A proof can't tell that `all_changes` covers them all.
pub fn starts_sound(before: State, after: State) -> Bool {
  claim if result and before.sets.size() == 0 { sound.rows_are_sound(after) }

  if before.sets.size() > 0 { return true }
  after.sets.all()
    .values()
    .all(set => has_real_answers(after, set) and uses_answers_rightly(after, set))
}
