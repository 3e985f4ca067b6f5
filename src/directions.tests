// No name reorders the words around it on a screen.
import calls { CallError }
import test_tabs { browser_only, css }
import server/scenarios { anonymous, checkpoint, wait }
import ./account { joined_as, rename_to }
import ./answers { add_answers }
import ./main { play }
import ./newsroom { school_room }
import ./people
import ./upgrade { OldText, play_on_old }

with scenarios

const controls = "\u{202a}\u{202b}\u{202c}\u{202d}\u{202e}\u{2066}\u{2067}\u{2068}\u{2069}"
const hebrew = "דוד כהן"
const arabic = "مريم حداد"

fn says_why(refusal: CallError) -> Bool {
  refusal.kind is :invalid and refusal.message.contains("changes the direction of text")
}

test "a name with a direction control is refused in a rename, in joining and in an invitation" {
  play(() => {
    room = school_room()
    (people, since) = (room.editor.send(Server.people.list()), checkpoint())
    for control in controls.chars {
      name = "Ann Lee{control}"
      expect rename_to(room.ann, name) fails e and says_why(e)
      joining = Server.account.join(name, "di@school.example", "a-password", none)
      expect anonymous().send(joining) fails e and says_why(e)
      inviting = Server.people.invite(name, "di@school.example", :writer)
      expect room.editor.send(inviting) fails e and says_why(e)
    }

    wait(1m)
    expect room.editor.send(Server.people.list()) == people
    expect since.outgoing_calls("MAIL").is_empty()
  })
}

test "a name in any script is taken as it's typed" {
  play(() => {
    ann = school_room().ann
    for name in ["Zoë O’Neil-Ng", "李安", hebrew, "علی\u{200c}رضا"] {
      rename_to(ann, name)
      expect ann.send(Server.account.me()).name == name
    }
  })
}

test "a direction control that's already saved is left out, and its set can be accepted"
    with test_tabs {
  play_on_old(OldText { name: "Ann Lee\u{202e}" }, room => {
    since = checkpoint()
    _ = room.submission()
    tab = room.editor.open_tab("/desk")
    expect tab.texts(css("tbody .row-link")) == ["Ann Lee and Bo Park"]
    tab.click("Ann Lee and Bo Park")
    expect tab.texts(css("h1")) == ["Ann Lee and Bo Park"]
    tab.click("Copy as text")
    expect (tab.copied() else "").lines()[0] == "Desserts, by Ann Lee and Bo Park"
    tab.click("Accept set")
    tab.click("Accept it")
    expect tab.is_visible("Accepted for the paper")

    wait(1m)
    mails = since.outgoing_calls("MAIL bo@school.example").map(mail => mail.body)
    expect mails[0].lines().has("From ann@school.example (Ann Lee)")
    expect mails.all(mail => mail.lines().has("Desserts, by Ann Lee and Bo Park"))
  })
}

test "each possible partner's name is to the left of their count of pairs" with test_tabs {
  browser_only()
  play(() => {
    room = school_room()
    add_answers(joined_as(hebrew, "david@school.example"), room.theme, ["Lemon pie", "Quince pie"])
    add_answers(joined_as(arabic, "maryam@school.example"), room.theme, ["Mince pie", "Banana pie"])
    tab = room.ann.open_tab("/themes/{room.theme}")
    (names, counts) =
      (tab.bounding_boxes(css(".matches b")), tab.bounding_boxes(css(".matches .muted")))
    expect names.size == 3
    for at, name in names { expect name.x + name.width <= counts[at].x + 0.5 }
  })
}
