// How a scene gets its users.
//
// `Server.FILE.NAME(…)` makes the call that the page would. A client's `send` sends it and returns
// the result, or fails as it would on the page. `post_call` returns the whole reply.
import calls { Edit }
import test_tabs { BrowserTab }
import server/scenarios {
  Checkpoint, Reply, TestClient, anonymous, as_user, becomes_true, checkpoint, last_as_reply,
}
import ../account { UserName }
import ../people
import ../reset
import ../roles { Role }

// Their address is their first name, at example.com.
pub fn joined(name: Str) -> TestClient { joined_as(name, "{name.cut(' ').0}@example.com") }

pub fn joined_as(name: Str, address: Str) -> TestClient {
  code = code_to_join(address)
  as_user(address.cut('@').0).with_login(post_join(name, address, code))
}

pub fn post_join(name: Str, address: Str, code: Text?) -> Reply {
  anonymous().post_call(Server.account.join(name, address, "a-password", code))
}

pub fn code_to_join(address: Str) -> Text {
  since = checkpoint()
  _ = post_join("Anyone", address, none)
  code_mailed_to(address, since)
}

pub fn mailed_code(name: Str, since: Checkpoint) -> Text {
  code_mailed_to("{name}@example.com", since)
}

// Returns the code in the newest mail to them, which starts with that or with a link that ends in
// it.
pub fn code_mailed_to(address: Str, since: Checkpoint) -> Text {
  to_them: Text = "MAIL {address.lower_ascii()}"
  expect becomes_true(20s, () => not since.outgoing_calls(to_them).is_empty())
  line = copy last_as_reply(since.outgoing_calls(to_them)).body.lines()[0]
  Text(line.cut('#').1 else line)
}

// The settings in `play` add an admin, who is `signed_in("admin")`.
pub fn signed_in(name: Str, domain: Str = "example.com") -> TestClient {
  signing_in = Server.account.sign_in("{name}@{domain}", "a-password")
  as_user(name).with_login(anonymous().post_call(signing_in))
}

// Returns someone whom the admin has invited, and their account's id.
pub fn invited(name: Str, role: Role = :writer) -> (TestClient, Text) {
  (admin, since) = (signed_in("admin"), checkpoint())
  admin.send(Server.people.invite(name, "{name}@example.com", role))
  anonymous().send(Server.reset.set_password(mailed_code(name, since), "a-password"))
  (signed_in(name), account_id(admin, "{name}@example.com"))
}

pub fn account_id(editor: TestClient, address: Str) -> Text {
  everyone = editor.send(Server.people.list())
  copy (everyone.first_where(it => it.email == address) else panic("not listed")).id
}

pub fn rename_to(user: TestClient, name: UserName) {
  _ = user.send(Server.account.rename(Edit.of(user.send(Server.account.me()).name, name)))
}

pub fn join_by_form(tab: BrowserTab, name: Str, address: Str) {
  tab.click("Create an account")
  tab.type("Email", address)
  tab.type("Name", name)
  tab.type("Password", "a-password")
  since = checkpoint()
  tab.click("Join")
  tab.type("Code", code_mailed_to(address, since))
  tab.click("Join")
}

pub fn sign_in_by_form(tab: BrowserTab, name: Str, password: Str, domain: Str = "example.com") {
  tab.type("Email", "{name}@{domain}")
  tab.type("Password", password)
  tab.click("Sign in")
}
