// The sets that have been sent to the editors, and their decisions.
import calls { Seen }
import fields
import server/backend { Staff, Tx, User }
import ../share/names { ScreenText }
import ./access
import ./bylines
import ./partners { Outline }
import ./repeats { Catalog }
import ./set_mail
import ./set_rows { AnswerSet, EditorNote, SendBackNote, SentBack }
import ./sets { Terms }
import ./sound
import ./state { State }

pub type Status = waiting | sent_back | accepted | passed
pub type Decision = accept | pass

pub data Submission {
  key id: Text,
  writers: ScreenText,
  theme: Text,
  pairs: List<Outline>,
  status: Status,
  repeat_count: Int,  // It's 0 unless the set is waiting.
  moved_at: Moment,
}

pub Submission is fields.Fields

// Gives the sets that are waiting, oldest first, and then the rest, latest first.
export query list(editor: Staff, db: State) -> List<Submission> {
  user = User.of_staff(editor)
  var all = List<Submission>()
  var catalogs = Map<Text, Catalog>()  // by theme, so that its accepted sets are only read once
  for id, set in access.desk(db, user) {
    var repeat_count = 0
    if set.stage is :submitted {
      if not catalogs.has(set.theme_id) { catalogs[set.theme_id] = Catalog(db, user, set.theme_id) }
      repeat_count = catalogs[set.theme_id].repeats_in(user, set).size
    }

    all.push(submission(db, id, set, repeat_count))
  }

  all.filter(it => it.status is :waiting) + all.filter(it => it.status is not :waiting).reversed()
}

fn submission(db: State, id: Str, set: AnswerSet, repeat_count: Int) -> Submission {
  Submission {
    id,
    writers: bylines.of(db, set).for_screen(),
    theme: access.theme(db, set.theme_id).title,
    pairs: partners.outlines(set.pairs, set.inviter_id),
    status: match set.stage {
      :drafting => :sent_back
      :accepted => :accepted
      :passed => :passed
      else => :waiting
    },
    repeat_count,
    moved_at: set.moved_at,
  }
}

// Accepting a set keeps its answers in it for good. Passing on it frees them.
export mutation decide(
  user: User,
  edit db: State,
  edit tx: Tx,
  seen: Seen<Terms>,
  decision: Decision,
  note: EditorNote,
) {
  // The decision is on the very submission that the editor saw.
  claim if succeeds {
    db.sets.row(seen.value.id) is some(decided) and sets.are_terms_of(seen.value, decided)
  }

  // Of the decisions that may be made, just the acceptance of a repeat is refused.
  claim if (sets.unchanged(old db, user, seen, :decide) catch _ { none }) is some(was) {
    fails == (decision is :accept and sound.repeats_an_accepted_answer(old db, seen.value.id, was))
  }

  set = sets.unchanged(db, user, seen, :decide)
  if decision is :accept and db.accepted_rival(seen.value.id, set) is some(rival) {
    byline = bylines.of(db, rival).for_screen()
    fail calls.invalid(
      "One of these answers is already in an accepted set on this theme, by {byline}."
    )
  }

  moved = set.moved_to(if decision is :accept { :accepted } else { :passed }, tx.now)
  db.sets.put(seen.value.id, AnswerSet { ..moved, editor_note: note })
  for writer_id in [set.inviter_id, set.invitee_id] {
    set_mail.tell(edit tx, writer_id, seen.value.id, :decided)
  }
}

// Makes the set a draft again, which keeps its answers and its names.
export mutation send_back(
  user: User,
  edit db: State,
  edit tx: Tx,
  seen: Seen<Terms>,
  note: SendBackNote,
) {
  claim if succeeds {
    (old db).sets.row(seen.value.id) is some(was) and sets.are_terms_of(seen.value, was)
  }

  // A set that could be decided on is only refused if a writer is disabled.
  claim if (sets.unchanged(old db, user, seen, :decide) catch _ { none }) is some(was) {
    fails == sets.is_held_up(old db, was)
  }

  (id, set) = (seen.value.id, sets.unchanged(db, user, seen, :decide))
  notices = sets.disabled_notices(db, set)
  if not notices.is_empty() { fail calls.invalid(notices.join(" ")) }
  version = SentBack { pairs: set.pairs, at: tx.now, count: set.times_sent_back() + 1 }
  db.notes.insert((id, version.count), note)
  draft = set.moved_to(:drafting, tx.now)
  db.sets.put(id, AnswerSet { ..draft, first_signer_id: none, sent_back: version })
  for writer_id in [set.inviter_id, set.invitee_id] {
    set_mail.tell(edit tx, writer_id, id, :sent_back)
  }
}
