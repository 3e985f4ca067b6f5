// A set shows its writers' current names until its first signature, which fixes both.
import test_tabs { css }
import server/scenarios { checkpoint, kill, last_as_reply, start, wait }
import ./account { rename_to }
import ./desk
import ./drafts
import ./main { play }
import ./newsroom { school_room, seen_by }
import ./people

test "a signed set keeps its names through renames and a restart" with scenarios, test_tabs {
  play(() => {
    room = school_room()
    id = room.draft()
    room.ann.send(Server.drafts.sign(seen_by(room.ann, id)))
    rename_to(room.bo, "Robert Park")
    tab = room.bo.open_tab("/sets/{id}")
    expect tab.texts(css("h1")) == ["Bo Park and Ann Lee"]
    tab.click("Sign and send to the editor")

    since = checkpoint()
    room.editor.send(Server.desk.decide(seen_by(room.editor, id), :accept, ""))
    rename_to(room.ann, "A. Lee")
    wait(1m)
    kill()
    start([])

    desk = room.editor.open_tab("/desk")
    desk.click("Ann Lee and Bo Park")
    expect desk.texts(css("h1")) == ["Ann Lee and Bo Park"]
    expect room.ann.open_tab("/sets").is_visible("with Bo Park")
    expect room.bo.open_tab("/sets").is_visible("with Ann Lee")
    for name in ["ann", "bo"] {
      mail = last_as_reply(since.outgoing_calls("MAIL {name}@school.example")).body
      expect mail.contains("has decided") and mail.contains("by Ann Lee and Bo Park")
    }

    desk.click("People")
    expect desk.is_visible("A. Lee") and desk.is_visible("Robert Park")
  })
}
