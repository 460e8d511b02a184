import calls { Seen }
import server/access_test { Customer }
import server/scenarios { TestClient, anonymous }
import server/two_worlds
import ../share/features { DesignName, Features }
import ./answers
import ./catalog
import ./comparing
import ./desk
import ./people
import ./queries
import ./records { RecordVersion }
import ./reports
import ./scans
import ./helpers/accounts { clearing_up, invited, joined, set_disabled, signed_in }
import ./helpers/querying {
  agree_to, answer_with, ask_about, propose_correction, say_no_to, seen_by,
}
import ./helpers/reporting {
  accept_report, attach_scan, attaching, declining, list_stamps, send_report,
}
import ./helpers/scenes { play }
import ./helpers/specimens { specimen }
import ./helpers/withdrawing { withdraw_entry }

// This fails if a user can see or change what's another's, or use what's only for catalogers. It
// finds each export by itself.
test "each route keeps users apart" with scenarios {
  set_time_limit(5m)
  access_test.run(play, set_up_users, [
    :shared("/_calls/account/join"),
    :shared("/_calls/reset/*"),
    :shared("/_calls/browsing/*"),
    :shared("/_calls/bulletin/*"),
    :shared("/_calls/catalog/*"),
    :shared("/_calls/comparing/*"),
  ])
}

// The test above lets a `:shared` route send anything. The next ones play a scene twice, changing
// only a secret, and fail if any route then sends an outsider something different.
test "only staff can tell what a member's email address is" with scenarios {
  set_time_limit(5m)
  two_worlds.run(play, worlds => {
    (admin, (bo, _)) = (signed_in("admin"), invited("bo"))
    _ = worlds.secretly_either(
      owner: admin,
      outsiders: [bo, anonymous()],
      () => admin.post_call(Server.people.invite("Ann", "ann@example.com", :collector)),
      () => admin.post_call(Server.people.invite("Ann", "amy@example.com", :collector)),
    )
    for outsider in [bo, anonymous()] { _ = outsider.post_call(attaching(1)) }
  })
}

type Fate = waiting | declined | taken_back | accepted

// Brings Ann's report to this end.
fn meet(fate: Fate, ann: TestClient, cataloger: TestClient, id: Int = 1) {
  match fate {
    :waiting => {}
    :declined => cataloger.send(declining(cataloger, id, "It's a forgery."))
    :taken_back => ann.send(Server.reports.take_back(id))
    :accepted => _ = accept_report(cataloger, id)
  }
}

// What an outsider might do to find out about the first report, beyond what two_worlds makes up.
fn pry(outsider: TestClient) {
  _ = outsider.get("/scans/1")
  _ = outsider.post_call(attaching(1))
  _ = outsider.post_call(Server.scans.remove(1, ""))
  _ = outsider.post_call(Server.comparing.compare(specimen()))
  _ = outsider.post_call(Server.reports.send(specimen(), ""))
  _ = outsider.post_call(Server.reports.one(2))
  _ = outsider.post_call(attaching(2))
  _ = outsider.post_call(Server.records.of(1))
  for turn_count in 0..=1 {
    seen = Seen.of(RecordVersion { report_id: 1, turn_count })
    _ = outsider.post_call(Server.answers.answer(seen, "Yes"))
    _ = outsider.post_call(Server.answers.agree(seen, none))
    _ = outsider.post_call(Server.answers.say_no(seen, none))
  }
}

test "other collectors can't tell what a report says, unless it's accepted" with scenarios {
  set_time_limit(5m)
  fate = each(Fate.waiting, :declined, :taken_back)
  two_worlds.run(play, worlds => {
    (cat, ann, bo) = (signed_in("admin"), joined("ann"), invited("bo").0)
    _ = worlds.secretly_either(
      owner: ann,
      outsiders: [bo, anonymous()],
      () => ann.post_call(Server.reports.send(specimen(), "In my safe")),
      () => ann.post_call(Server.reports.send(specimen(design: "Schooner"), "At the bank")),
    )
    meet(fate, ann, cat)
    for outsider in [bo, anonymous()] { pry(outsider) }
  })
}

test "an entry's page doesn't tell others who has reported its stamp, unless that's accepted"
    with scenarios {
  set_time_limit(5m)
  fate = each(Fate.waiting, :declined, :taken_back)
  two_worlds.run(play, worlds => {
    (cat, ann, bo) = (signed_in("admin"), joined("ann"), invited("bo").0)
    withdraw_entry(cat, list_stamps([specimen()])[0])
    _ = worlds.secretly_either(
      owner: ann,
      outsiders: [bo, anonymous()],
      () => ann.post_call(Server.reports.send(specimen(), "")),
      () => ann.post_call(Server.reports.send(specimen(design: "Schooner"), "")),
    )
    meet(fate, ann, cat, id: 2)
    if fate is not :waiting { _ = accept_report(cat, send_report(bo, specimen())) }
    for outsider in [bo, anonymous()] {
      _ = outsider.post_call(Server.catalog.details("1"))
      pry(outsider)
    }
  })
}

test "an accepted report's note stays private" with scenarios {
  set_time_limit(5m)
  two_worlds.run(play, worlds => {
    (cat, ann, bo) = (signed_in("admin"), joined("ann"), invited("bo").0)
    _ = worlds.secretly_either(
      owner: ann,
      outsiders: [bo, anonymous()],
      () => ann.post_call(Server.reports.send(specimen(), "In my safe")),
      () => ann.post_call(Server.reports.send(specimen(), "")),
    )
    meet(:accepted, ann, cat)
    for outsider in [bo, anonymous()] { pry(outsider) }
  })
}

test "others can't tell that a report has a scan, whatever becomes of it" with scenarios {
  set_time_limit(5m)
  fate = each(Fate.waiting, :declined, :taken_back, :accepted)
  two_worlds.run(play, worlds => {
    (cat, ann, bo) = (signed_in("admin"), joined("ann"), invited("bo").0)
    id = send_report(ann, specimen())

    // A server's first upload is slower, which would shift the times in just one world.
    attach_scan(bo, send_report(bo, specimen(value: 10)))
    _ = worlds.secretly(
      owner: ann,
      outsiders: [bo, anonymous()],
      () => ann.post_call(attaching(id)),
    )
    meet(fate, ann, cat)
    for outsider in [bo, anonymous()] { pry(outsider) }
  })
}

test "others can't tell why a report was declined" with scenarios {
  set_time_limit(5m)
  two_worlds.run(play, worlds => {
    (cat, ann, bo) = (signed_in("admin"), joined("ann"), invited("bo").0)
    seen = seen_by(cat, send_report(ann, specimen()))
    _ = worlds.secretly_either(
      owner: ann,
      outsiders: [bo, anonymous()],
      () => cat.post_call(Server.desk.decline(seen, "It's a forgery.")),
      () => cat.post_call(Server.desk.decline(seen, "That paper is only stained.")),
    )
    for outsider in [bo, anonymous()] { pry(outsider) }
  })
}

test "others can't tell a report that was declined or taken back from one that's waiting"
    with scenarios {
  set_time_limit(5m)
  is_declined = each(true, false)
  two_worlds.run(play, worlds => {
    (cat, ann, bo) = (signed_in("admin"), joined("ann"), invited("bo").0)
    id = send_report(ann, specimen())
    decline = declining(cat, id, "No.")
    _ = worlds.secretly(owner: ann, outsiders: [bo, anonymous()], () => {
      if is_declined { return cat.post_call(decline) }
      ann.post_call(Server.reports.take_back(id))
    })

    for outsider in [bo, anonymous()] { pry(outsider) }
  })
}

test "others can't tell that a report has been queried, even if that holds up their own"
    with scenarios {
  set_time_limit(5m)
  corrected = each<Features?>(none, specimen())
  two_worlds.run(play, worlds => {
    (cat, ann, bo) = (signed_in("admin"), joined("ann"), invited("bo").0)
    id = send_report(ann, specimen(paper: :laid))
    asking = Server.queries.ask(seen_by(cat, id), corrected, "Is it the one in your safe?")
    _ = worlds.secretly(owner: ann, outsiders: [bo, anonymous()], () => cat.post_call(asking))
    for outsider in [bo, anonymous()] { pry(outsider) }
  })
}

test "others can't tell what a corrected report was first sent as, even once it's accepted"
    with scenarios {
  set_time_limit(5m)
  two_worlds.run(play, worlds => {
    (cat, ann, bo) = (signed_in("admin"), joined("ann"), invited("bo").0)
    _ = worlds.secretly_either(
      owner: ann,
      outsiders: [bo, anonymous()],
      () => ann.post_call(Server.reports.send(specimen(design: "Frigatbird"), "")),
      () => ann.post_call(Server.reports.send(specimen(value: 10, paper: :laid), "")),
    )
    _ = send_report(bo, specimen())
    propose_correction(cat, 1, specimen())
    agree_to(ann, 1)
    meet(:accepted, ann, cat)
    for outsider in [bo, anonymous()] { pry(outsider) }
  })
}

// List what a lower role may use after `except`, so that a route that's added later is refused too.
const only_for_admins = """
  /_calls/people/* except /_calls/people/list /_calls/people/invite
  /_calls/people/cancel_invitation /_calls/people/set_disabled /_calls/people/set_name
  /_calls/people/release_name
  """

// This is called for each of two users, on one server. If the test can't make an export work, it
// prints a line to add here, and a release waits for that.
fn set_up_users(name: Str) -> Customer {
  (user, signed_out, admin) = (joined(name), joined("old-{name}"), signed_in("admin"))
  expect signed_out.post("/_calls/sign_out", "").status() == 204
  ((clerk, _), (leaver, leaver_id)) =
    (invited("clerk-{name}", :cataloger), invited("left-{name}", :cataloger))
  design = DesignName.of(name) else panic("a user's name is short")
  id = send_report(user, specimen(design: design))
  attach_scan(user, id)
  labels = list_stamps([specimen(value: name.size), specimen(value: name.size, paper: :laid)])
  _ = send_report(joined("bad-{name}"), specimen(design: design))
  set_disabled(clerk, "bad-{name}", true)
  clerk.send(clearing_up(clerk, "bad-{name}", "Spam"))
  ask_about(clerk, id, "Is it mint?")
  answer_with(user, id, "Yes")
  propose_correction(clerk, id, specimen(design: design, paper: :laid))
  say_no_to(user, id)
  propose_correction(clerk, id, specimen(design: design, paper: :toned))
  agree_to(user, id)
  propose_correction(clerk, id, specimen(design: design, paper: :chalky))
  withdraw_entry(admin, labels[1], see: labels[0])
  Customer {
    people: [user],
    staff: [copy admin, copy clerk],  // They may see every user's data.
    staff_only: [
      "/_calls/clearing/*", "/_calls/desk/*", "/_calls/entries/*", "/_calls/inbox/*",
      "/_calls/people/*", "/_calls/queries/*",
    ],
    refused: [(signed_out, "/_calls/account/profile"), (clerk, only_for_admins)],
    leavers: [(leaver, admin.new_call(Server.people.set_disabled(leaver_id, true)))],
  }
}
