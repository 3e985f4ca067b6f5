// No name, clue or title adds a line to a mail or to "Copy as text".
import calls { CallError, Edit }
import test_tabs { css }
import server/scenarios { anonymous, checkpoint, last_as_reply, wait }
import ./account
import ./answers { Words }
import ./invitations
import ./main { play }
import ./messages
import ./people
import ./revisions
import ./scenes/accounts { code_to_join, rename_to }
import ./scenes/newsroom { room_with_four_pies }
import ./scenes/old_data { OldText, play_on_old }
import ./scenes/steps { answer_id, id_in, leave, post_theme, stage_of }
import ./set_mail { News }
import ./sets
import ./themes { Details }

with scenarios

const line_breaks = "\n\u{b}\u{c}\r\u{85}\u{2028}\u{2029}"

fn forged_name(mark: Char) -> Text { "Cy){mark}From cy@school.example (Cy" }
fn forged_clue(mark: Char) -> Text { "Nutty{mark}MUDPIES (8) Messy" }

fn says_why(refusal: CallError) -> Bool {
  refusal.kind is :invalid and refusal.message.contains("can't have a line break")
}

test "a name with a line break is refused in a rename, in joining and in an invitation" {
  play(() => {
    room = room_with_four_pies()
    (code, people) = (code_to_join("cy@school.example"), room.editor.send(Server.people.list()))
    since = checkpoint()
    for mark in line_breaks.chars {
      name = forged_name(mark)
      expect rename_to(room.ann, name) fails e and says_why(e)
      for joining in [
        Server.account.join(name, "di@school.example", "a-password", none),
        Server.account.join(name, "cy@school.example", "a-password", code),
      ] {
        expect anonymous().send(joining) fails e and says_why(e)
      }

      expect room.editor.send(Server.people.invite(name, "di@school.example", :writer)) fails e
        and says_why(e)
    }

    wait(1m)
    expect room.editor.send(Server.people.list()) == people
    expect since.outgoing_calls("MAIL").is_empty()
  })
}

test "a clue with a line break is refused in adding, editing, a draft and a swap" {
  play(() => {
    room = room_with_four_pies()
    id = room.draft()
    room.bo.send(Server.answers.add(room.theme, Words { text: "Lemon pie", clue: "Tart" }))
    (pecan, lemon) = (id_in(room.bo, id, "Pecan pie"), answer_id(room.bo, room.theme, "Lemon pie"))
    answers = room.bo.send(Server.answers.mine(room.theme))
    for mark in line_breaks.chars {
      words = Words { text: "Mince pie", clue: forged_clue(mark) }
      for saving in [
        Server.answers.add(room.theme, words),
        Server.answers.replace(lemon, words),
        Server.revisions.set_clue(id, pecan, words.clue),
        Server.revisions.swap_typed(id, pecan, words),
      ] {
        expect room.bo.send(saving) fails e and says_why(e)
      }
    }

    expect room.bo.send(Server.answers.mine(room.theme)) == answers
  })
}

test "a title with a line break is refused in posting a theme and in changing one" {
  play(() => {
    room = room_with_four_pies()
    was = room.editor.send(Server.themes.one(room.theme)).details
    for mark in line_breaks.chars {
      title = "Pies{mark}Tarts"
      expect post_theme(room.editor, title) fails e and says_why(e)
      changing = Server.themes.update(room.theme, Edit.of(was, Details { ..was, title }))
      expect room.editor.send(changing) fails e and says_why(e)
    }

    expect room.ann.send(Server.themes.list()).map(it => it.theme.details) == [was]
  })
}

test "a message, a note and a brief keep their line breaks" {
  play(() => {
    room = room_with_four_pies()
    (id, text) = (room.submission(), "One{line_breaks}Two")
    room.ann.send(Server.messages.send(id, text))
    room.send_back(id, text)
    room.sign_both(id)
    room.decide(id, :accept, text)
    was = room.editor.send(Server.themes.one(room.theme)).details
    _ = room.editor.send(Server.themes.update(room.theme, Edit.of(was, Details {
      ..was,
      brief: text,
    })))

    expect room.bo.send(Server.messages.list(id)).map(it => it.text) == [text]
    expect room.bo.send(Server.sets.one(id)).notes == [text, text]
    expect room.bo.send(Server.themes.one(room.theme)).details.brief == text
  })
}

test "a line break that's already saved comes out as a space, and its set can be accepted"
    with test_tabs {
  play_on_old(OldText { name: forged_name('\n'), clue: forged_clue('\n') }, room => {
    since = checkpoint()
    id = room.invite(room.ann, "Bo Park")
    wait(1m)
    mail = last_as_reply(since.outgoing_calls("MAIL bo@school.example")).body
    expect mail.lines().filter(line => line.starts_with("From"))
      == ["From ann@school.example (Cy) From cy@school.example (Cy)"]

    room.bo.send(Server.invitations.accept(id))
    room.sign_both(id)
    tab = room.editor.open_tab("/desk/{id}")
    tab.click("Copy as text")
    expect tab.copied() == """
      Desserts, by Cy) From cy@school.example (Cy and Bo Park

      CHERRYPIE (9)
      HUMBLEPIE (9)

      APPLEPIE (8)
      PECANPIE (8) Nutty MUDPIES (8) Messy
      """

    rename_to(room.ann, "Ann Lee")
    room.decide(id, :accept)
    expect room.ann.send(Server.account.me()).name == "Ann Lee"
    expect stage_of(room.ann, id) is :accepted
  })
}

test "whichever line breaks are saved, each kind of mail and each copy has just its own lines"
    with test_tabs {
  mark = line_breaks.char_list()[each(0..7)]
  saved = "{mark}A{mark}{mark}b{mark}"
  play_on_old(OldText { name: "N{saved}", title: "T{saved}", clue: "C{saved}" }, room => {
    (name, title, clue, since) = ("N A  b ", "T A  b ", "C A  b ", checkpoint())
    id = room.submission()
    for (reader, byline) in [(room.editor, "{name} and Bo Park"), (room.bo, "Bo Park and {name}")] {
      tab = reader.open_tab("/sets/{id}")
      tab.click("Copy as text")
      expect tab.copied()
        == "{title}, by {byline}\n\nCHERRYPIE (9)\nHUMBLEPIE (9)\n\nAPPLEPIE (8)\nPECANPIE (8) {clue}"
    }

    room.send_back(id)
    room.sign_both(id)
    room.decide(id, :pass)
    leave(room.bo, room.draft())
    wait(1m)

    mails = since.outgoing_calls("MAIL").map(mail => mail.body)
    expect News.all.all(news => mails.any(mail => mail.starts_with(news.subject)))
    for mail in mails {
      for line in mail.lines()[2..] {
        expect line == "{title}, by {name} and Bo Park"
          or line == "From ann@school.example ({name})"
          or line == "From bo@school.example (Bo Park)"
          or line.starts_with("https://app.example/")
      }
    }
  })
}

test "an editor can still move the deadline of a theme whose saved title has a line break" {
  play_on_old(OldText { title: "Pies\nTarts" }, room => {
    was = room.editor.send(Server.themes.one(room.theme)).details
    closing = Edit.of(was, Details { ..was, deadline: Clock.now() })
    _ = room.editor.send(Server.themes.update(room.theme, closing))
    expect not room.ann.send(Server.themes.one(room.theme)).is_open
  })
}

test "a form says why a line break is refused" with test_tabs {
  play(() => {
    room = room_with_four_pies()
    (id, typed) = (room.draft(), "One\u{2028}Two")
    for (user, address, opener, field, button, what) in [
      (room.ann, "/account", "", "Your name, as it goes on a byline", "Change name", "name"),
      (room.ann, "/sets/{id}", "Add a clue for Cherry pie", "Clue", "Save", "clue"),
      (room.editor, "/themes/{room.theme}", "Edit theme", "Title", "Save", "title"),
    ] {
      tab = user.open_tab(address)
      if opener != "" { tab.click(opener) }
      tab.type(field, typed)
      tab.click(button)
      expect tab.texts(css(".field-error, .form-error")) == ["A {what} can't have a line break."]
    }
  })
}
