import test_tabs { css }
import server/scenarios { anonymous, checkpoint }
import ./account
import ./main { play }
import ./people
import ./reset
import ./scenes/accounts { account_id, code_mailed_to, invited, joined_as, mailed_code, signed_in }
import ./scenes/newsroom { room_with_four_pies }

test "an admin invites someone as an editor, demotes them, and disables them"
    with scenarios, test_tabs {
  play(() => {
    (office, since) = (signed_in("admin").open_tab("/account"), checkpoint())
    office.click("People")
    office.type("Their name", "ann")
    office.type("Their email", "ann@example.com")
    office.type("Their role", "editor")
    office.click("Invite")
    anonymous().send(Server.reset.set_password(mailed_code("ann", since), "a-password"))

    ann = signed_in("ann")
    expect ann.send(Server.people.list()).size == 2
    office.click("Make ann@example.com writer")
    expect ann.send(Server.people.list()) fails e and e.kind is :forbidden
    office.click("Disable ann@example.com")
    expect ann.send(Server.people.list()) fails e and e.kind is :signed_out
  })
}

test "an editor can't give a role, or change their equals or an admin" with scenarios {
  play(() => {
    ((ann, _), _) = (invited("ann", :editor), invited("bo", :editor))
    inviting = Server.people.invite("cy", "cy@example.com", :editor)
    expect ann.send(inviting) fails e and e.kind is :forbidden
    for person in ann.send(Server.people.list()) {
      expect ann.send(Server.people.set_disabled(person.id, true)) fails e and e.kind is :forbidden
    }
  })
}

test "an admin can disable another, even the first, but not themselves" with scenarios {
  play(() => {
    ((ann, ann_id), first) = (invited("ann", :admin), signed_in("admin"))
    ann.send(Server.people.set_disabled(account_id(ann, "admin@example.com"), true))
    expect first.send(Server.people.list()) fails e and e.kind is :signed_out
    expect ann.send(Server.people.set_disabled(ann_id, true)) fails e and e.kind is :forbidden
  })
}

test "only someone who hasn't joined can be deleted, which ends their link and frees their address"
    with scenarios, test_tabs {
  play(() => {
    room = room_with_four_pies(apple_clue: "")
    (office, since) = (room.editor.open_tab("/people"), checkpoint())
    office.type("Their name", "Cy Diaz")
    office.type("Their email", "cy@school.example")
    office.click("Invite")
    code = code_mailed_to("cy@school.example", since)
    expect office.texts(css("tbody .badge")) == ["admin", "writer", "writer", "writer, invited"]
    expect office.count(css("button", text: "Delete")) == 1

    office.click("Delete cy@school.example")
    expect not office.is_visible("Cy Diaz")
    expect anonymous().send(Server.reset.set_password(code, "a-password")) fails e
      and e.kind is :invalid
    expect joined_as("Cy D.", "cy@school.example").send(Server.account.me()).name == "Cy D."

    deleting = Server.people.withdraw(account_id(room.editor, "bo@school.example"))
    expect room.editor.send(deleting) fails e and e.kind is :invalid
    for bo in [room.bo, signed_in("bo", "school.example")] {
      expect bo.send(Server.account.me()).name == "Bo Park" and room.matches_of(bo) == ["Ann Lee"]
    }
  })
}
