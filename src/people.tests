import tasks
import test_tabs { BrowserTab, css, open_tab }
import server/scenarios { TestClient, anonymous, checkpoint, kill, start, wait }
import ./reset
import ./helpers/accounts {
  email_of, id_of, invited, joined, mailed_code, naming, person, releasing, renaming, signed_in,
}
import ./helpers/bureaus { open_bureau }
import ./helpers/reporting { accept_report, send_report }
import ./helpers/scenes { play }
import ./helpers/specimens { specimen }

test "an admin invites someone as a cataloger, demotes them, and disables them"
    with scenarios, test_tabs {
  play(() => {
    (office, since) = (signed_in("admin").open_tab("/account"), checkpoint())
    office.click("People")
    office.type("Their name", "ann")
    office.type("Their email", "ann@example.com")
    office.type("Their role", "cataloger")
    office.click("Invite")
    anonymous().send(Server.reset.set_password(mailed_code("ann", since), "a-password"))

    ann = signed_in("ann")
    expect ann.send(Server.people.list()).size == 2
    office.click("Change ann@example.com")
    office.click("Make collector")
    expect ann.send(Server.people.list()) fails e and e.kind is :forbidden
    office.click("Change ann@example.com")
    office.click("Disable")
    expect ann.send(Server.people.list()) fails e and e.kind is :signed_out
  })
}

test "a cataloger can't give a role, or change their equals or an admin" with scenarios {
  play(() => {
    ((ann, _), _) = (invited("ann", :cataloger), invited("bo", :cataloger))
    inviting = Server.people.invite("cy", "cy@example.com", :cataloger)
    expect ann.send(inviting) fails e and e.kind is :forbidden
    for person in ann.send(Server.people.list()) {
      expect ann.send(Server.people.set_disabled(person.id, true)) fails e and e.kind is :forbidden
    }
  })
}

test "an admin can disable another, even the first, but not themselves" with scenarios {
  play(() => {
    ((ann, ann_id), first) = (invited("ann", :admin), signed_in("admin"))
    ann.send(Server.people.set_disabled(id_of(ann, "admin"), true))
    expect first.send(Server.people.list()) fails e and e.kind is :signed_out
    expect ann.send(Server.people.set_disabled(ann_id, true)) fails e and e.kind is :forbidden
  })
}

test "a canceled invitation ends its link, and frees its address" with scenarios, test_tabs {
  play(() => {
    (edith, since) = (open_bureau().0, checkpoint())
    edith.send(Server.people.invite("dee", email_of("dee"), :collector))
    code = mailed_code("dee", since)
    office = edith.open_tab("/people")
    for target in ["Change dee@example.com", "Cancel the invitation"] { office.click(target) }
    expect not office.has_text(css("main"), "dee@example.com")
    expect anonymous().send(Server.reset.set_password(code, "a-password")) fails e
      and e.message == "This link has been used or has expired."
    _ = joined("dee")
    expect person(edith, "dee").role is :collector
  })
}

// ## Names

const name_is_held = "The bureau has set your name, so you can't change it."

test "a name that the bureau has set lasts until it's released" with scenarios {
  play(() => {
    (edith, ann) = (invited("edith", :cataloger).0, joined("ann"))
    _ = ann.send(renaming(ann, "The Bureau"))
    from_old_form = renaming(ann, "The Bureau")
    edith.send(naming(edith, "ann", "Ann Reed"))
    expect ann.send(from_old_form) fails e and e.message == name_is_held
    kill()
    start([])
    expect ann.send(renaming(ann, "The Bureau")) fails e and e.message == name_is_held
    expect person(edith, "ann").name == "Ann Reed"

    edith.send(releasing(edith, "ann"))
    expect person(edith, "ann").name == "Ann Reed"
    _ = ann.send(renaming(ann, "Ann R."))
    expect person(edith, "ann").name == "Ann R."
  })
}

test "a name can be set and released by just those who may disable its holder" with scenarios {
  (actor, allowed) = each(
    ("bo", ""),
    ("edith", "ann bo"),
    ("admin", "ann bo edith fred gail"),
    ("gail", "ann bo edith fred admin"),
  )
  play(() => {
    _ = (joined("ann"), joined("bo"), invited("gail", :admin))
    _ = (invited("edith", :cataloger), invited("fred", :cataloger))
    (client, admin) = (signed_in(actor), signed_in("admin"))

    // The first admin comes last, since disabling them signs them out.
    for who in ["ann", "bo", "edith", "fred", "gail", "admin"] {
      (before, may) = (person(admin, who), allowed.contains(who))
      expect_allowed(client, naming(admin, who, "Renamed"), may)
      expect_allowed(client, releasing(admin, who), may)
      expect person(admin, who).name == if may { "Renamed" } else { before.name }
      expect_allowed(client, Server.people.set_disabled(before.id, true), may)
    }
  })
}

fn expect_allowed(client: TestClient, call: calls.ExportCall<()>, is_allowed: Bool) {
  if is_allowed { return client.send(call) }
  expect client.send(call) fails e and e.kind is :forbidden
}

test "a cataloger whose name the admin has set can't change or release it" with scenarios {
  play(() => {
    (edith, admin) = (invited("edith", :cataloger).0, signed_in("admin"))
    admin.send(naming(admin, "edith", "Edith Lee"))
    expect edith.send(renaming(edith, "The Boss")) fails e and e.message == name_is_held
    expect edith.send(releasing(edith, "edith")) fails e and e.kind is :forbidden
  })
}

test "a disabled account's name can be set, and set again, and is still held once it's enabled"
    with scenarios {
  play(() => {
    (edith, (_, ann_id)) = (invited("edith", :cataloger).0, invited("ann"))
    edith.send(Server.people.set_disabled(ann_id, true))
    edith.send(naming(edith, "ann", "Anne Reed"))
    signed_in("admin").send(naming(edith, "ann", "Ann Reed"))
    edith.send(Server.people.set_disabled(ann_id, false))
    ann = signed_in("ann")
    expect person(edith, "ann").name == "Ann Reed"
      and (ann.send(renaming(ann, "The Bureau")) fails _)
  })
}

test "a screen that's behind can't undo a name that someone else has set" with scenarios {
  play(() => {
    (edith, admin, _) = (invited("edith", :cataloger).0, signed_in("admin"), joined("ann"))
    edith.send(naming(edith, "ann", "Anne"))
    late = each(naming(edith, "ann", "Annie"), releasing(edith, "ann"))
    admin.send(naming(admin, "ann", "Ann Reed"))
    expect edith.send(late) fails e and e.code == "changed_elsewhere"
    expect person(admin, "ann").hold.name == "Ann Reed"
  })
}

test "the bureau's name wins over one that its holder saves at the same time" with scenarios {
  play(() => {
    simulate(only: [], () => {
      (admin, ann) = (signed_in("admin"), joined("ann"))
      (setting, saving) = (naming(admin, "ann", "Ann Reed"), renaming(ann, "The Bureau"))
      _ = tasks.map_index(2, i => if i == 0 {
        admin.send(setting)
      } else {
        _ = ann.post_call(saving)
      })

      expect person(admin, "ann").name == "Ann Reed"
    })
  })
}

fn set_name_by_form(office: BrowserTab, who: Str, name: Str) {
  office.click("Change {email_of(who)}")
  office.click("Set the name")
  office.type("Name", name)
  office.click("Set name")
}

test "a cataloger sets a finder's name, which shows everywhere, and then releases it"
    with scenarios, test_tabs {
  play(() => {
    (edith, ann) = (invited("edith", :cataloger).0, joined("ann"))
    _ = accept_report(edith, send_report(ann, specimen()))
    own = ann.open_tab("/account")
    own.type("Your name", "The Bureau")
    own.click("Save name")
    public = ["/no/1", "/?as_table=true", "/bulletin"].map(address => edith.open_tab(address))
    for tab in public { expect tab.has_text(css("main"), "The Bureau") }

    office = edith.open_tab("/people")
    for name in ["Anne Reed", "Ann Reed"] { set_name_by_form(office, "ann", name) }
    wait(5s)
    expect office.is_visible("Ann Reed Set by the bureau")
    for tab in public {
      expect tab.has_text(css("main"), "Ann Reed") and not tab.has_text(css("main"), "The Bureau")
    }

    expect public[2].texts(css("aside li > *")) == ["Ann Reed", "1 entry"]
    expect own.is_visible(name_is_held) and not own.is_visible("Save name")

    office.click("Change ann@example.com")
    office.click("Release the name")
    wait(5s)
    expect not office.is_visible("Set by the bureau") and own.value("Your name") == "Ann Reed"
    own.type("Your name", "Ann R.")
    own.click("Save name")
    expect person(edith, "ann").name == "Ann R."
  })
}

test "a form that was open before the bureau set the name is refused" with scenarios, test_tabs {
  play(() => {
    (admin, own) = (signed_in("admin"), joined("ann").open_tab("/account"))
    own.type("Your name", "The Bureau")
    own.set_network(:late_request(5s))
    own.click("Save name")
    admin.send(naming(admin, "ann", "Ann Reed"))
    wait(30s)
    expect own.has_text(css("main"), name_is_held) and person(admin, "ann").name == "Ann Reed"
    expect not own.is_visible("Your name has been saved.")
  })
}

test "the bureau's name can't be blank, or over 100 characters" with scenarios, test_tabs {
  (name, is_valid) = each(
    ("", false),
    ("  ", false),
    ("é".repeat(101), false),
    ("é".repeat(100), true),
    ("ann", true),
  )
  play(() => {
    (admin, _) = (signed_in("admin"), joined("ann"))
    office = admin.open_tab("/people")
    set_name_by_form(office, "ann", name)
    expect office.is_visible("Enter a name of up to 100 characters.") == not is_valid
    expect person(admin, "ann").hold.name == if is_valid { some(name) } else { none }
  })
}

test "a holder who renames themselves while the dialog is open doesn't stop the bureau"
    with scenarios, test_tabs {
  name = each("Rude", "Ann Reed")
  play(() => {
    (admin, ann) = (signed_in("admin"), joined("ann"))
    _ = ann.send(renaming(ann, "Rude"))
    office = admin.open_tab("/people")
    office.type(css("input[type=search]"), "Rude")
    wait(5s)
    office.click("Change ann@example.com")
    office.click("Set the name")
    if office.value("Name") != name { office.type("Name", name) }
    _ = ann.send(renaming(ann, "The Bureau"))
    wait(5s)
    office.click("Set name")
    expect person(admin, "ann").hold.name == name
  })
}
