// The people in a scene, and what's done to their accounts.
import calls { Seen }
import test_tabs { BrowserTab }
import server/scenarios {
  Checkpoint, Reply, TestClient, anonymous, as_user, becomes_true, checkpoint, last_as_reply,
}
import ../account
import ../clearing
import ../people { Person }
import ../reset
import ../roles { Role }
import ../state { Reason, UserName }

pub fn email_of(name: Str) -> Text { "{name.lower_ascii()}@example.com" }

pub fn joined(name: Str) -> TestClient {
  since = checkpoint()
  _ = post_join(name, none)
  as_user(name).with_login(post_join(name, mailed_code(name, since)))
}

pub fn post_join(name: Str, code: Text?) -> Reply {
  anonymous().post_call(Server.account.join(name, email_of(name), "a-password", code))
}

// Returns someone whom the admin has invited, and their account's id.
pub fn invited(name: Str, role: Role = :collector) -> (TestClient, Text) {
  (admin, since) = (signed_in("admin"), checkpoint())
  admin.send(Server.people.invite(name, email_of(name), role))
  anonymous().send(Server.reset.set_password(mailed_code(name, since), "a-password"))
  (signed_in(name), id_of(admin, name))
}

// Returns the code in the newest mail to them, which starts with that or with a link that ends in
// it.
pub fn mailed_code(name: Str, since: Checkpoint) -> Text {
  to_them: Text = "MAIL {email_of(name)}"
  expect becomes_true(20s, () => not since.outgoing_calls(to_them).is_empty())
  line = copy last_as_reply(since.outgoing_calls(to_them)).body.lines()[0]
  Text(line.cut('#').1 else line)
}

pub fn signed_in(name: Str) -> TestClient {
  signing_in = Server.account.sign_in(email_of(name), "a-password")
  as_user(name).with_login(anonymous().post_call(signing_in))
}

pub fn sign_in_by_form(tab: BrowserTab, name: Str, password: Str) {
  tab.type("Email", email_of(name))
  tab.type("Password", password)
  tab.click("Sign in")
}

pub fn join_by_form(tab: BrowserTab, name: Str) {
  tab.click("Create an account")
  tab.type("Email", email_of(name))
  tab.type("Name", name)
  tab.type("Password", "a-password")
  since = checkpoint()
  tab.click("Join")
  tab.type("Code", mailed_code(name, since))
  tab.click("Join")
}

// ## Acting on an account

// Finds them by the name that they joined with, which is in their address.
pub fn person(staff: TestClient, name: Str) -> Person {
  everyone = staff.send(Server.people.list())
  everyone.first_where(it => it.email == email_of(name)) else panic("not listed")
}

pub fn id_of(staff: TestClient, name: Str) -> Text { person(staff, name).id }

pub fn set_disabled(staff: TestClient, who: Str, is_disabled: Bool) {
  staff.send(Server.people.set_disabled(id_of(staff, who), is_disabled))
}

// The calls that People would make for this person, if it were drawn now for `staff`.
pub fn naming(staff: TestClient, who: Str, name: UserName) -> calls.ExportCall<()> {
  Server.people.set_name(Seen.of(person(staff, who).hold), name)
}

pub fn releasing(staff: TestClient, who: Str) -> calls.ExportCall<()> {
  Server.people.release_name(Seen.of(person(staff, who).hold))
}

pub fn renaming(client: TestClient, name: UserName) -> calls.ExportCall<UserName> {
  Server.account.rename(calls.Edit.of(client.send(Server.account.profile()).name, name))
}

// The call that the dialog would make, if it were drawn now.
pub fn clearing_up(staff: TestClient, who: Str, reason: Reason) -> calls.ExportCall<()> {
  shown = staff.send(Server.clearing.leftovers(id_of(staff, who)))
  Server.clearing.clear_up(Seen.of(shown), reason)
}
