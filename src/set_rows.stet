// How a set is saved, from its invitation to the editor's decision.
import server/store
import ./pairing { Entry, Pair, is_placed }
import ./sound

// A set that goes well is invited, drafting, submitted and then accepted. The rest are its endings.
// One that an editor sends back is drafting again.
pub table Stage | was_agreed: Bool | is_with_editor: Bool | takes_answers: Bool | is_final: Bool {
  invited       | false            | false                | false               | false
  declined      | false            | false                | false               | true
  withdrawn     | false            | false                | false               | true
  lapsed        | false            | false                | false               | true  // One of its answers was removed, or used elsewhere.
  drafting      | true             | false                | true                | false
  dissolved     | true             | false                | false               | true  // One of the writers left.
  submitted     | true             | true                 | true                | false
  accepted      | true             | true                 | true                | true
  passed        | true             | true                 | false               | true
}

// The rules and the code both read that table, so only these would notice a slip in it.
claim every stage: Stage {
  stage.takes_answers == (stage is :drafting | :submitted | :accepted)
}

claim every stage: Stage {
  stage.is_final == (stage is not (:invited | :drafting | :submitted))
}

claim every stage: Stage {
  stage.is_with_editor == (stage is :submitted | :accepted | :passed)
}

claim every stage: Stage {
  stage.was_agreed == (stage.is_with_editor or stage is :drafting | :dissolved)
}

pub type EditorNote = Text where it.char_count() <= 1_000, "Keep the note to 1,000 characters."

pub type SendBackNote = Text
  where not it.is_blank() and it.char_count() <= 1_000, "Write a note of up to 1,000 characters."

// A set's pairs as an editor last sent them back. `count` is how often that has happened to it.
pub data SentBack { pairs: List<Pair>, at: Moment, count: Int }

pub data Names { inviter: Text, invitee: Text }

// `first_signer_id` is the writer who has signed these pairs, and `signed_names` is what the two
// were called then. The second signature submits the set. `editor_note` is only the note that came
// with accepting it or passing on it. Those that came with sending it back are in `State.notes`.
pub data AnswerSet {
  theme_id: Text,
  inviter_id: Text,
  invitee_id: Text,
  pairs: List<Pair>,
  moved_at: Moment,
  stage: Stage = :invited,
  first_signer_id: Text? = none,
  editor_note: EditorNote = "",
  signed_names: Names? = none,
  sent_back: SentBack? = none,
}
  where pairing.is_set(pairs, inviter_id, invitee_id)
    and (sent_back is not some(version) or pairing.is_set(version.pairs, inviter_id, invitee_id))

// No code can make or save a row that isn't a set by its two writers.
pub proof fn every_row_is_a_set(set: AnswerSet) {
  claim pairing.make_a_set(set.pairs, set.inviter_id, set.invitee_id)
}

pub fn AnswerSet.entries(self) -> List<Entry> { pairing.entries_in(@pairs) }

pub fn AnswerSet.answer_ids(self) -> List<Text> {
  claim every id: Text { result.has(id) == @has_answer(id) }

  @entries().map(entry => entry.answer_id)
}

pub spec fn AnswerSet.has_answer(self, id: Str) -> Bool {
  any pair in @pairs { pair.first.answer_id == id or pair.second.answer_id == id }
}

pub spec fn AnswerSet.has_entry(self, entry: Entry) -> Bool {
  opaque  // Otherwise the proofs about a changed clue get lost in it.

  any pair in @pairs { pair.first == entry or pair.second == entry }
}

// Whether the answer was in the set when it was last sent back.
pub spec fn AnswerSet.had_answer(self, id: Str) -> Bool {
  @sent_back is some(version)
    and any pair in version.pairs { pair.first.answer_id == id or pair.second.answer_id == id }
}

pub fn AnswerSet.sent_back_ids(self) -> List<Text> {
  claim every id: Text { result.has(id) == @had_answer(id) }

  version = @sent_back else return []
  pairing.entries_in(version.pairs).map(entry => entry.answer_id)
}

// Whether this is an agreed or accepted set with that answer. It doesn't read the table of stages.
pub spec fn AnswerSet.takes(self, answer_id: Str) -> Bool {
  @stage is :drafting | :submitted | :accepted and @has_answer(answer_id)
}

pub spec fn AnswerSet.offers(self, answer_id: Str) -> Bool {
  @stage is :invited and @has_answer(answer_id)
}

// Whether the two sets have an answer with the same letters, whoever wrote each.
pub fn AnswerSet.overlaps(self, other: AnswerSet) -> Bool {
  claim result == sound.share_an_answer(self, other)

  @pairs.any(pair => is_placed(pair.first, other.pairs) or is_placed(pair.second, other.pairs))
}

pub fn AnswerSet.has_writer(self, id: Str) -> Bool {
  // The rules and the code share this test, so only its claim would notice a slip in it.
  claim result == [@inviter_id, @invitee_id].has(id)

  id == @inviter_id or id == @invitee_id
}

pub fn AnswerSet.partner_of(self, writer_id: Str) -> Text {
  if writer_id == @inviter_id { @invitee_id } else { @inviter_id }
}

pub fn AnswerSet.has_signed(self, writer_id: Str) -> Bool {
  @stage.is_with_editor or @first_signer_id == writer_id
}

// Whether an editor has sent it back, and it's still with its writers.
pub fn AnswerSet.is_sent_back(self) -> Bool { @stage is :drafting and @sent_back is not none }

pub fn AnswerSet.times_sent_back(self) -> Int { @sent_back?.count else 0 }

// The set as the editors see it, or none if they don't. One that they've sent back stays as it was
// then, whatever its writers have done since.
pub fn AnswerSet.for_editors(take self) -> AnswerSet? {
  if @stage.is_with_editor { return self }
  if @stage is not :drafting { return none }
  version = try @sent_back
  AnswerSet { ..self, pairs: version.pairs, moved_at: version.at, first_signer_id: none }
}

// The pairs that would be left if the one with this answer were dropped.
pub fn AnswerSet.pairs_without(self, answer_id: Str) -> List<Pair> {
  @pairs.filter(pair => pair.first.answer_id != answer_id and pair.second.answer_id != answer_id)
}

// The set with one answer in another's place.
pub fn AnswerSet.swapped(self, outgoing: Entry, incoming: Entry, now: Moment) -> AnswerSet {
  proved require @has_entry(outgoing)
  claim result.has_entry(incoming) and result.has_answer(incoming.answer_id)
  claim incoming == outgoing or (not result.has_entry(outgoing) and result.pairs != @pairs)
  claim every entry: Entry {
    if result.has_entry(entry) { entry == incoming or @has_entry(entry) }
  }

  claim every id: Text {
    if result.has_answer(id) { id == incoming.answer_id or @has_answer(id) }
  }

  pairs = @pairs.map(pair => Pair {
    first: if pair.first == outgoing { incoming } else { pair.first },
    second: if pair.second == outgoing { incoming } else { pair.second },
  })

  @revised(pairs, now)
}

// A signature was for the set as it stood, so it's taken off. The names go with it, unless the set
// has reached the editor.
pub fn AnswerSet.revised(self, pairs: List<Pair>, now: Moment) -> AnswerSet {
  signed_names = if @sent_back is none { none } else { @signed_names }
  AnswerSet { ..self, pairs, first_signer_id: none, signed_names, moved_at: now }
}

pub fn AnswerSet.moved_to(self, stage: Stage, now: Moment) -> AnswerSet {
  AnswerSet { ..self, stage, moved_at: now }
}

// Names two writers on a theme, whichever of them is given first.
pub fn couple_key(theme_id: Str, one_id: Str, other_id: Str) -> (Text, Text, Text) {
  if one_id < other_id { (theme_id, one_id, other_id) } else { (theme_id, other_id, one_id) }
}

pub data SetIndexes {
  writer: store.Index<Text>,
  sent: store.Index<(Text, Text, Text)>,  // by theme, inviter and invitee, at any stage
  invitation: store.Index<(Text, Text, Text)>,  // the open one, by `couple_key`
  offered: store.Index<Text>,  // open invitations, by the id of each of their answers
  taken: store.Index<Text>,  // by answer id
  shown: store.Index<Text>,  // by answer id, at any stage or as last sent back
  accepted: store.Index<Text>,  // by theme
  desk: store.Index<Moment>,  // those that the editors see, by when they last saw them move
}

pub SetIndexes is store.Indexes<Text, AnswerSet> {
  fn add_keys(edit self, _id: Text, set: AnswerSet) {
    claim every id: Text { @taken.has(id) == ((old @taken).has(id) or set.takes(id)) }
    claim every id: Text {
      @offered.has(id) == ((old @offered).has(id) or set.offers(id))
    }

    claim every id: Text {
      @shown.has(id) == ((old @shown).has(id) or set.has_answer(id) or set.had_answer(id))
    }

    claim every key: (Text, Text, Text) {
      @invitation.has(key)
        == ((old @invitation).has(key)
          or (set.stage is :invited
            and key == couple_key(set.theme_id, set.inviter_id, set.invitee_id)))
    }

    claim every key: (Text, Text, Text) {
      @sent.has(key)
        == ((old @sent).has(key) or key == (set.theme_id, set.inviter_id, set.invitee_id))
    }

    claim every id: Text {
      @writer.has(id) == ((old @writer).has(id) or id == set.inviter_id or id == set.invitee_id)
    }

    claim every id: Text {
      @accepted.has(id)
        == ((old @accepted).has(id) or (set.stage is :accepted and id == set.theme_id))
    }

    @writer.add(set.inviter_id)
    @writer.add(set.invitee_id)
    @sent.add((set.theme_id, set.inviter_id, set.invitee_id))
    if set.for_editors() is some(seen) { @desk.add(seen.moved_at) }
    if set.stage is :accepted { @accepted.add(set.theme_id) }
    if set.stage is :invited {
      @invitation.add_unique(couple_key(set.theme_id, set.inviter_id, set.invitee_id))
      for at, answer_id in set.answer_ids() {
        invariant every id: Text {
          @offered.has(id) == ((old @offered).has(id) or set.answer_ids()[..at].has(id))
        }

        @offered.add(answer_id)
      }
    }

    shown_ids = set.answer_ids() + set.sent_back_ids()
    for at, answer_id in shown_ids {
      invariant every id: Text {
        @shown.has(id) == ((old @shown).has(id) or shown_ids[..at].has(id))
      }

      @shown.add(answer_id)
    }

    // The store refuses any change that would put an answer in a second set.
    if set.stage.takes_answers {
      for at, answer_id in set.answer_ids() {
        invariant every id: Text {
          @taken.has(id) == ((old @taken).has(id) or set.answer_ids()[..at].has(id))
        }

        @taken.add_unique(answer_id)
      }
    }
  }
}

pub type MessageText = Text
  where not it.is_blank() and it.char_count() <= 1_000, "Write a message of up to 1,000 characters."

pub data Message { author_id: Text, text: MessageText, sent_at: Moment }
