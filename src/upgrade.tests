// These scenes start the server on the rows in scenes/old_data.tests.
import test_tabs { css }
import server/scenarios { TestClient, anonymous, kill, start }
import ./account
import ./drafts
import ./main
import ./repeats { Source }
import ./scenes/accounts { rename_to, signed_in }
import ./scenes/newsroom { Newsroom }
import ./scenes/old_data { upgraded_main }
import ./scenes/steps { id_in, seen_by, set_clue }
import ./set_rows { Stage }
import ./sets

test "on older data, no domain is listed, and writers sign in and see each other's addresses"
    with scenarios {
  scenarios.run(upgraded_main, settings: ["FIRST=1"], () => {
    expect anonymous().send(Server.account.school_domains()).is_empty()
    for (name, partner) in [("ann", "bo"), ("bo", "ann")] {
      set = signed_in(name, "school.example").send(Server.sets.one("invited"))
      expect set.blue.address == "{partner}@school.example"
    }
  })
}

fn expect_bo_renamed_only_where_unsigned(ann: TestClient) {
  for stage in Stage.all {
    set = ann.send(Server.sets.one(stage.name))
    expect set.yellow.name == "Ann Lee"
    expect set.blue.name == if stage.was_agreed { "Bo Park" } else { "Robert Park" }
  }

  expect ann.send(Server.sets.one("accepted again")).blue.name == "Bo Park"
}

test "older sets that were signed keep the names that their writers had at the first start"
    with scenarios {
  scenarios.run(upgraded_main, settings: ["FIRST=1"], () => {
    (ann, bo) = (signed_in("ann", "school.example"), signed_in("bo", "school.example"))
    rename_to(bo, "Robert Park")
    expect_bo_renamed_only_where_unsigned(ann)
    kill()
    start(["FIRST=0"])
    expect_bo_renamed_only_where_unsigned(ann)
  })
}

test "an older set can be sent back and revised, and keeps its names" with scenarios, test_tabs {
  scenarios.run(upgraded_main, settings: ["FIRST=1"] + main.scene_settings(), () => {
    (ann, bo) = (signed_in("ann", "school.example"), signed_in("bo", "school.example"))
    (room, id) = (Newsroom { editor: signed_in("admin"), ann, bo, theme: "submitted" }, "submitted")
    room.send_back(id)
    rename_to(bo, "Robert Park")
    bo.send(Server.drafts.drop_pair(seen_by(bo, id), id_in(bo, id, "Pot pie")))
    expect ann.send(Server.sets.one(id)).blue.name == "Bo Park"
    room.sign_both(id)

    tab = room.editor.open_tab("/desk/{id}")
    expect tab.texts(css(".changes h3")) == ["Went out"]
    expect tab.texts(css(".went-out .caption")) == ["Mud pie", "Pot pie"]
    tab.click("Accept set")
    tab.click("Accept it")
    expect tab.is_visible("Accepted for the paper")
      and tab.texts(css("h1")) == ["Ann Lee and Bo Park"]

    set_clue(bo, "drafting", "Pot pie", "Comfort food")
    expect bo.open_tab("/sets/drafting").is_visible("You're working together")
  })
}

test "of several older sets with an answer, a mark names the first that its reader may open"
    with scenarios {
  scenarios.run(upgraded_main, settings: ["FIRST=1"] + main.scene_settings(), () => {
    (editor, ann) = (signed_in("admin"), signed_in("ann", "school.example"))
    for (reader, source) in [
      (editor, Source { id: "pies 2", writers: "Di Wu and Cy Diaz" }),
      (ann, Source { id: "pies 1", writers: "Ann Lee and Bo Park" }),
    ] {
      marked = reader.send(Server.sets.one("pies 4")).repeats
      expect marked.size == 6 and marked.all(repeat => repeat.source == source)
      expect reader.send(Server.sets.one("pies 1")).repeats.is_empty()
    }
  })
}
