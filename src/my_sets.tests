import test_tabs { BrowserTab, css }
import server/scenarios { becomes_true }
import ./invitations
import ./main { play }
import ./scenes/newsroom { room_with_leftovers }
import ./scenes/steps { sign }

// Whether the screen comes to show these headings and badges, and this count in the header.
fn comes_to_show(tab: BrowserTab, lines: List<Text>, count: Str) -> Bool {
  becomes_true(15s, () => {
    tab.texts(css("main h2, main .badge")) == lines
      and tab.texts(css("nav .count")).join("") == count
  })
}

test "everyone can see whose turn it is, at each stage" with scenarios, test_tabs {
  play(() => {
    room = room_with_leftovers()
    (ann, bo, desk) =
      (room.ann.open_tab("/sets"), room.bo.open_tab("/sets"), room.editor.open_tab("/sets"))
    expect ann.has_text(css(".empty"), "Nothing yet.")

    id = room.invite(room.ann, "Bo")
    expect comes_to_show(ann, ["Under way", "Invitation sent"], "")
    expect comes_to_show(bo, ["Your turn", "You're invited"], "1")
    expect bo.is_visible("with Ann") and bo.texts(css(".set-card .yellow")) == ["11", "9"]

    room.bo.send(Server.invitations.accept(id))
    sign(room.bo, id)
    expect comes_to_show(ann, ["Your turn", "Ready to sign"], "1")
    expect comes_to_show(bo, ["Under way", "You've signed"], "")

    sign(room.ann, id)
    expect comes_to_show(ann, ["Under way", "With the editor"], "")
    expect comes_to_show(desk, [], "1")

    room.decide(id, :accept)
    expect comes_to_show(bo, ["Accepted", "Accepted"], "")
    expect comes_to_show(desk, [], "")
  })
}

test "invitations that have ended come last, the latest first" with scenarios, test_tabs {
  play(() => {
    room = room_with_leftovers()
    room.bo.send(Server.invitations.decline(room.invite(room.ann, "Bo")))
    room.ann.send(Server.invitations.withdraw(room.invite(room.ann, "Bo")))
    _ = room.invite(room.bo, "Ann")
    lines: List<Text> = ["Your turn", "You're invited", "Ended", "Withdrawn", "Declined"]
    expect comes_to_show(room.ann.open_tab("/sets"), lines, "1")
  })
}
