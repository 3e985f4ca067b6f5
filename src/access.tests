import server/access_test { Customer }
import server/scenarios { anonymous }
import server/two_worlds
import ./drafts
import ./invitations
import ./main { play }
import ./messages
import ./people
import ./scenes/accounts { invited, joined, signed_in }
import ./scenes/newsroom { Newsroom, room_with_leftovers }
import ./scenes/secrets { add_secret, try_writes }
import ./scenes/steps { add_answers, post_theme, seen_by, set_clue, sign, swap_typed }

// This fails if a user can see or change what's another's, or use what's only for staff. It finds
// each export by itself. What the app is meant to share is listed here.
test "each route keeps users apart" with scenarios {
  set_time_limit(5m)
  access_test.run(play, set_up_users, [
    :shared("/_calls/account/join"),
    :shared("/_calls/account/school_domains"),
    :shared("/_calls/reset/*"),
    :shared("/_calls/themes/list"),
    :shared("/_calls/themes/one"),
    :shared("/_calls/partners/prospects"),
    :shared("/_calls/partners/offer"),
    :shared_input("/_calls/invitations/invite", "theme_id"),
    :shared_input("/_calls/answers/*", "theme_id"),
  ])
}

// The test above lets a `:shared` route send anything. Each of the next three plays a scene twice,
// changing only a secret, and fails if any route then sends an outsider something different.
test "only an editor can tell the address of someone who is nobody's match" with scenarios {
  set_time_limit(5m)
  two_worlds.run(play, worlds => {
    room = room_with_leftovers()
    admin = room.editor
    _ = worlds.secretly_either(
      owner: admin,
      outsiders: [room.bo, anonymous()],
      () => admin.post_call(Server.people.invite("Amy", "ames@example.com", :writer)),
      () => admin.post_call(Server.people.invite("Amy", "amy@example.com", :writer)),
    )

    _ = room.invite(room.bo, "Ann")
  })
}

// Ann has even made a set with Bo before, and now has an invitation open that holds the secret.
test "nobody can tell one of Bo's answers from another of the same length" with scenarios {
  set_time_limit(5m)
  two_worlds.run(play, worlds => {
    room = room_with_leftovers()
    submission = room.submission()
    add_answers(room.ann, room.theme, ["Sweet nothing"])
    add_secret(edit worlds, room, [room.ann, room.editor, anonymous()])
    _ = room.invite(room.ann, "Bo")
    try_writes([room.ann, room.editor, anonymous()], room.bo, submission)
  })
}

test "neither an editor nor another writer can tell what partners have said" with scenarios {
  set_time_limit(5m)
  two_worlds.run(play, worlds => {
    room = room_with_leftovers()
    (id, cy) = (room.submission(), room.writer("Cy", ["Hot fudge", "Sweet nothing", "Pie", "Jam"]))
    _ = worlds.secretly(
      owner: room.ann,
      outsiders: [room.editor, cy],
      () => room.ann.post_call(Server.messages.send(id, "Fingers crossed")),
    )

    _ = room.invite(cy, "Ann")
    try_writes([room.editor, cy], room.ann, id)
  })
}

// List what a lower role may use after `except`, so that a route that's added later is refused too.
const only_for_admins = """
  /_calls/people/* except /_calls/people/list /_calls/people/invite /_calls/people/withdraw
  /_calls/people/set_disabled
  """

// This is called for each of two users, on one server. If the test can't make an export work, it
// prints a line to add here, and a release waits for that.
fn set_up_users(name: Str) -> Customer {
  (user, signed_out, admin) = (joined(name), joined("old-{name}"), signed_in("admin"))
  expect signed_out.post("/_calls/sign_out", "").status() == 204
  ((clerk, _), (leaver, leaver_id)) =
    (invited("clerk-{name}", :editor), invited("left-{name}", :editor))
  room = Newsroom {
    editor: admin,
    ann: user,
    bo: joined("pal-{name}"),
    theme: post_theme(admin, "Desserts"),
  }

  add_answers(leaver, room.theme, ["{name} flan"])
  set_up_sets(room, name)
  Customer {
    people: [room.ann, room.bo],
    staff: [copy admin, copy clerk],  // They may see every user's data.
    staff_only: [
      "/_calls/people/*", "/_calls/desk/*", "/_calls/themes/post", "/_calls/themes/update",
    ],
    refused: [(signed_out, "/_calls/account/me"), (clerk, only_for_admins)],
    leavers: [(leaver, admin.new_call(Server.people.set_disabled(leaver_id, true)))],
  }
}

// Leaves the two writers with a set at each stage, so that every route has one to work on.
fn set_up_sets(room: Newsroom, name: Str) {
  (draft, submission) = (draft_afresh(room, name, "a"), draft_afresh(room, name, "s"))
  room.ann.send(
    Server.drafts.drop_pair(
      seen_by(room.ann, submission),
      seen_by(room.ann, submission).value.answer_ids[0],
    )
  )
  room.sign_both(submission)
  room.ann.send(Server.messages.send(submission, "A word from {name}"))
  swap_typed(room.ann, draft, "a {name} pie", "a {name} bun")
  room.swap(room.ann, draft, "a {name} bun", "a {name} pie")
  set_clue(room.ann, draft, "a {name} cake", "A clue by {name}")
  sign(room.ann, draft)
  room.bo.send(Server.invitations.decline(invite_afresh(room, name, "b")))
  room.ann.send(Server.invitations.withdraw(room.invite(room.ann, "pal-{name}")))
  _ = room.invite(room.bo, name)
}

// Gives the writers three more pairs, whose answers start with `mark`, and has one invite the
// other.
fn invite_afresh(room: Newsroom, name: Str, mark: Str) -> Text {
  for (anns, bos) in [("pie", "jam"), ("cake", "tart"), ("fudge", "scone")] {
    add_answers(room.ann, room.theme, ["{mark} {name} {anns}"])
    add_answers(room.bo, room.theme, ["{mark} {name} {bos}"])
  }

  room.invite(room.ann, "pal-{name}")
}

fn draft_afresh(room: Newsroom, name: Str, mark: Str) -> Text {
  id = invite_afresh(room, name, mark)
  room.bo.send(Server.invitations.accept(id))
  id
}
