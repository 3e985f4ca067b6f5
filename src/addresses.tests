// Anyone can take any name, so it's an address that says who a writer is.
import test_tabs { css }
import server/scenarios { checkpoint, last_as_reply, wait }
import ./account { joined_as }
import ./answers { add_answers }
import ./main { play }
import ./newsroom { school_room, texts_in }

test "a stranger who takes a friend's name can be told from them" with scenarios, test_tabs {
  play(() => {
    room = school_room()
    eve = joined_as("Bo Park", "eve@school.example")
    add_answers(eve, room.theme, ["aaaaaaaa", "bbbbbbbbb"])
    tab = room.ann.open_tab("/themes/{room.theme}")
    expect tab.texts(css(".matches b")) == ["Bo Park", "Bo Park"]
    expect tab.has_text(css(".matches li:first-child"), "bo@school.example")
    expect tab.has_text(css(".matches li:last-child"), "eve@school.example")

    since = checkpoint()
    id = room.invite(eve, "Ann Lee")
    tab.visit("/sets/{id}")
    expect tab.has_text(css("main"), "eve@school.example")
    expect not tab.has_text(css("main"), "bo@school.example")
    wait(1m)
    expect last_as_reply(since.outgoing_calls("MAIL ann@school.example")).body
      .contains("eve@school.example")
    expect texts_in(room.ann, id) == ["?", "Cherry pie", "?", "Apple pie"]
    expect texts_in(eve, id) == ["bbbbbbbbb", "?", "aaaaaaaa", "?"]
  })
}
