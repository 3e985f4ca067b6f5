// The rooms that scenes start in, and the steps that need their theme or several of their people.
import calls { Edit }
import server/scenarios { TestClient }
import ../account
import ../answers { Words }
import ../desk { Decision }
import ../invitations
import ../messages
import ../partners
import ../people
import ../revisions
import ../set_rows { Stage }
import ../themes { Details }
import ./accounts { account_id, joined, joined_as, signed_in }
import ./steps { add_answers, answer_id, id_in, leave, post_theme, seen_by, sign, stage_of }

pub data Newsroom { editor: TestClient, ann: TestClient, bo: TestClient, theme: Text }

// "Ann" and "Bo", at example.com, have two pairs, of 11 and 9 letters. Her 8 and his 12 are left
// over, for other writers to pair with.
pub fn room_with_leftovers() -> Newsroom {
  editor = signed_in("admin")
  (ann, bo, theme) = (joined("Ann"), joined("Bo"), post_theme(editor, "Desserts"))
  add_answers(ann, theme, ["Easy as pie", "Piece of cake", "Cutie pie"])
  add_answers(bo, theme, ["Tough cookie", "Humble pie", "Brownie point"])
  Newsroom { editor, ann, bo, theme }
}

// "Ann Lee" and "Bo Park", at school.example, have just two pairs, of 9 and 8 letters.
pub fn room_with_four_pies(apple_clue: Str = "Fall dessert") -> Newsroom {
  editor = signed_in("admin")
  editor.send(Server.people.add_domain("school.example"))
  (ann, bo) =
    (joined_as("Ann Lee", "ann@school.example"), joined_as("Bo Park", "bo@school.example"))
  theme = post_theme(editor, "Desserts")
  ann.send(Server.answers.add(theme, Words { text: "Apple pie", clue: apple_clue }))
  add_answers(ann, theme, ["Cherry pie"])
  add_answers(bo, theme, ["Pecan pie", "Humble pie"])
  Newsroom { editor, ann, bo, theme }
}

// Has someone join, and add these answers.
pub fn Newsroom.writer(self, name: Str, texts: [Str]) -> TestClient {
  writer = joined(name)
  add_answers(writer, @theme, texts)
  writer
}

pub fn Newsroom.matches_of(self, writer: TestClient) -> List<Text> {
  writer.send(Server.partners.prospects(@theme)).matches.map(found => found.name)
}

// Invites a match with the answers that the app suggests, and returns the set's id.
pub fn Newsroom.invite(self, writer: TestClient, name: Str) -> Text {
  partner_id = @id_of(writer, name)
  suggested = writer.send(Server.partners.offer(@theme, partner_id)).suggested
  writer.send(Server.invitations.invite(@theme, partner_id, suggested))
}

pub fn Newsroom.id_of(self, writer: TestClient, name: Str) -> Text {
  matches = writer.send(Server.partners.prospects(@theme)).matches
  (matches.first_where(found => found.name == name) else panic("they don't match")).writer_id
}

pub fn Newsroom.decide(self, id: Str, decision: Decision, note: Str = "") {
  @editor.send(Server.desk.decide(seen_by(@editor, id), decision, note))
}

pub fn Newsroom.send_back(self, id: Str, note: Str = "One more try?") {
  @editor.send(Server.desk.send_back(seen_by(@editor, id), note))
}

// Has a writer swap one of their answers in a set for a free one.
pub fn Newsroom.swap(self, writer: TestClient, id: Str, text: Str, new_text: Str) {
  new_id = answer_id(writer, @theme, new_text)
  writer.send(Server.revisions.swap(id, id_in(writer, id, text), new_id))
}

pub fn Newsroom.move_deadline(self, deadline: Moment) {
  was = @editor.send(Server.themes.one(@theme)).details
  _ = @editor.send(Server.themes.update(@theme, Edit.of(was, Details { ..was, deadline })))
}

pub fn Newsroom.pass_deadline(self) { @move_deadline(Moment.epoch()) }

// The call that disables or enables the writer with this address at school.example.
pub fn Newsroom.disabling(self, name: Str, is_disabled: Bool = true) -> calls.ExportCall<()> {
  Server.people.set_disabled(account_id(@editor, "{name}@school.example"), is_disabled)
}

// ## Making a set
// Each step that begins a set returns its id.

// Two writers who make sets together on the room's theme.
pub data Couple { room: Newsroom, inviter: TestClient, invitee: TestClient }

pub fn Newsroom.couple(self, inviter: TestClient, invitee: TestClient) -> Couple {
  Couple { room: self, inviter, invitee }
}

// Has Cy Diaz and Di Wu join, with these answers.
pub fn Newsroom.rivals(self, cys: [Str], dis: [Str]) -> Couple {
  @couple(@writer("Cy Diaz", cys), @writer("Di Wu", dis))
}

fn Couple.invitation(self) -> Text {
  @room.invite(@inviter, @invitee.send(Server.account.me()).name)
}

pub fn Couple.draft(self) -> Text {
  id = @invitation()
  @invitee.send(Server.invitations.accept(id))
  id
}

pub fn Couple.sign_both(self, id: Str) {
  for writer in [@inviter, @invitee] { sign(writer, id) }
}

pub fn Couple.submission(self) -> Text {
  id = @draft()
  @sign_both(id)
  id
}

pub fn Couple.accepted_set(self) -> Text {
  id = @submission()
  @room.decide(id, :accept)
  id
}

// Most scenes are about Ann and Bo, so the room has their steps too.
fn Newsroom.ann_and_bo(self) -> Couple { @couple(@ann, @bo) }
pub fn Newsroom.draft(self) -> Text { @ann_and_bo().draft() }
pub fn Newsroom.sign_both(self, id: Str) { @ann_and_bo().sign_both(id) }
pub fn Newsroom.submission(self) -> Text { @ann_and_bo().submission() }
pub fn Newsroom.accepted_set(self) -> Text { @ann_and_bo().accepted_set() }

// Has Ann and Bo agree on a set with a third pair, of her "Mud pie" and his "Pot pie".
pub fn Newsroom.draft_of_three(self) -> Text {
  add_answers(@ann, @theme, ["Mud pie"])
  add_answers(@bo, @theme, ["Pot pie"])
  @draft()
}

// Takes Ann and Bo's set to this stage, in `room_with_four_pies`.
pub fn Newsroom.set_at(self, stage: Stage) -> Text {
  id = @ann_and_bo().invitation()
  if stage.was_agreed { @bo.send(Server.invitations.accept(id)) }
  if stage.is_with_editor { @sign_both(id) }
  match stage {
    :declined => @bo.send(Server.invitations.decline(id))
    :withdrawn => @ann.send(Server.invitations.withdraw(id))
    :lapsed => @ann.send(Server.answers.remove(answer_id(@ann, @theme, "Apple pie")))
    :dissolved => leave(@ann, id)
    :accepted => @decide(id, :accept)
    :passed => @decide(id, :pass)
    :invited | :drafting | :submitted => {}
  }

  expect stage_of(@ann, id) == stage
  id
}

// ## For pictures

// A newsroom in the middle of a term, to take pictures of. Ann has a set at each stage. It returns
// the draft that's waiting for her to sign.
pub fn busy_room() -> (Newsroom, Text) {
  room = room_with_leftovers()
  room.decide(room.submission(), :accept, "Lovely. This runs on Friday.")
  add_answers(room.ann, room.theme, ["That's a trifle", "Pie in the sky"])
  add_answers(room.bo, room.theme, ["Cherry on top"])
  _ = room.submission()

  room.ann.send(Server.answers.add(room.theme, Words {
    text: "Icing on the cake",
    clue: "A welcome extra",
  }))

  add_answers(room.ann, room.theme, ["Smart cookie"])
  priya = room.writer("Priya", ["Flat as a pancake", "Plum pudding", "Eye candy"])
  draft = room.invite(priya, "Ann")
  room.ann.send(Server.invitations.accept(draft))
  priya.send(Server.messages.send(draft, "ICING ON THE CAKE is great. Happy with my 8?"))
  room.ann.send(Server.messages.send(draft, "Let me sleep on it."))
  sign(priya, draft)

  add_answers(room.ann, room.theme, [
    "Selling like hotcakes",
    "Banana split",
    "Just a fool",
    "Sweet tooth",
  ])
  _ = room.invite(room.writer("Mateo", ["Baked Alaska", "Fudge it up", "Cookie cutter"]), "Ann")
  _ = room.writer("Wen", ["Mere trifle", "Rocky road", "Sugar coated", "Nutty as a fruitcake"])
  _ = room.writer("Zadie", ["Apple pie order", "Cake walk", "Candy crush"])
  _ = post_theme(room.editor, "For the Birds", open_for: 300h)
  (room, draft)
}
