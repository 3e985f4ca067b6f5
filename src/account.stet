// Joining, signing in, and a user's own account.
import calls { Edit }
import error
import server/backend { Password, Session, User }
import ../share/joining { who_may_join }
import ../share/lines { is_one_line }
import ../share/names { RawName, has_direction_control }
import ./access
import ./account_mail
import ./addresses
import ./domains
import ./state { database, State }

pub type UserName = state.UserName

pub fn name_of(db: State, user_id: Str) -> RawName { db.names.get(user_id) else "" }

fn own_name(db: State, user: User) -> UserName {
  db.names.get(user.id) else panic("every account has a name")
}

// Call this on any name that's entered.
pub fn check_name(name: Str) {
  if not is_one_line(name) { fail calls.invalid("A name can't have a line break.") }
  if has_direction_control(name) {
    fail calls.invalid("A name can't have a hidden character that changes the direction of text.")
  }
}

// `name` is raw, like a `RawName`. It has this type so that a form can edit it.
pub data Me { name: UserName, is_editor: Bool, is_admin: Bool }

export query me(user: User, db: State) -> Me {
  Me {
    name: own_name(db, user),
    is_editor: access.is_editor(user),
    is_admin: access.is_admin(user),
  }
}

export mutation rename(user: User, edit db: State, change: Edit<UserName>) -> UserName {
  name = change.over(own_name(db, user))
  check_name(name)
  db.names.put(user.id, name)
  name
}

export query school_domains(_user: User?, db: State) -> List<Text> by anyone {
  db.domains.all().keys()
}

// The page calls this twice: the first call mails a code, and the second brings it. Without that, a
// stranger could join under a student's address, which is how writers tell who a partner is.
export mutation join(
  edit session: Session,
  name: UserName,
  email: Text,
  password: Password,
  code: Text?,
) by anyone {
  safe to repeat

  check_name(name)
  check_may_join(database.state(), email)
  account_mail.check_can_send()
  backend.sign_up_with_code(edit session, email, password, code, database, (draft, user) => {
    draft.state.names.insert(user.id, name)
    addresses.save(edit draft.state, draft.tx.members, user.id)

    // The list may have changed while the password was being hashed.
    if not domains.allows(draft.state, addresses.of(draft.state, user.id)) {
      fail error.bad_request("That address may no longer join.")
    }
  }) catch refusal {
    check_may_join(database.state(), email)  // The transaction's refusal can't name the domains.
    fail refusal
  }
}

fn check_may_join(db: State, address: Str) {
  if not domains.allows(db, address) { fail calls.forbidden(who_may_join(db.domains.all().keys())) }
}

export mutation sign_in(edit session: Session, email: Text, password: Password) by anyone {
  safe to repeat

  backend.sign_in(edit session, email, password, database)
}

export mutation change_password(
  edit session: Session,
  user: User,
  old_password: Password,
  new_password: Password,
) {
  backend.change_password(edit session, user, old_password, new_password, database, (_, _) => {})
}
