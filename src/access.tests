import server/access_test { Customer }
import server/scenarios { anonymous }
import server/two_worlds
import ../share/features { DesignName }
import ./account { joined, signed_in }
import ./corrections { withdraw_entry }
import ./desk { list_stamps, send_report }
import ./main { play }
import ./people { invited }
import ./reports
import ./scans { attach_scan }
import ./specimens { specimen }

// This fails if a user can see or change what's another's, or use what's only for catalogers. It
// finds each export by itself.
test "each route keeps users apart" with scenarios {
  set_time_limit(5m)
  access_test.run(play, set_up_users, [
    :shared("/_calls/account/join"),
    :shared("/_calls/reset/*"),
    :shared("/_calls/browsing/*"),
    :shared("/_calls/bulletin/*"),
    :shared("/_calls/catalog/*"),
    :shared("/_calls/comparing/*"),
  ])
}

// The test above lets a `:shared` route send anything. The next two play a scene twice, changing
// only a secret, and fail if any route then sends an outsider something different.
test "only staff can tell what a member's email address is" with scenarios {
  set_time_limit(5m)
  two_worlds.run(play, worlds => {
    (admin, (bo, _)) = (signed_in("admin"), invited("bo"))
    _ = worlds.secretly_either(
      owner: admin,
      outsiders: [bo, anonymous()],
      () => admin.post_call(Server.people.invite("Ann", "ann@example.com", :collector)),
      () => admin.post_call(Server.people.invite("Ann", "amy@example.com", :collector)),
    )
  })
}

test "other collectors can't tell what a waiting report says" with scenarios {
  set_time_limit(5m)
  two_worlds.run(play, worlds => {
    (ann, bo) = (joined("ann"), joined("bo"))
    _ = worlds.secretly_either(
      owner: ann,
      outsiders: [bo, anonymous()],
      () => ann.post_call(Server.reports.send(specimen(), "In my safe")),
      () => ann.post_call(Server.reports.send(specimen(design: "Schooner"), "At the bank")),
    )
    _ = bo.send(Server.reports.send(specimen(), ""))
  })
}

// List what a lower role may use after `except`, so that a route that's added later is refused too.
const only_for_admins = """
  /_calls/people/* except /_calls/people/list /_calls/people/invite /_calls/people/withdraw
  /_calls/people/set_disabled
  """

// This is called for each of two users, on one server. If the test can't make an export work, it
// prints a line to add here, and a release waits for that.
fn set_up_users(name: Str) -> Customer {
  (user, signed_out, admin) = (joined(name), joined("old-{name}"), signed_in("admin"))
  expect signed_out.post("/_calls/sign_out", "").status() == 204
  ((clerk, _), (leaver, leaver_id)) =
    (invited("clerk-{name}", :cataloger), invited("left-{name}", :cataloger))
  design = DesignName.of(name) else panic("a user's name is short")
  attach_scan(user, send_report(user, specimen(design: design)))
  labels = list_stamps([specimen(value: name.size), specimen(value: name.size, paper: :laid)])
  withdraw_entry(admin, labels[1], see: labels[0])
  Customer {
    people: [user],
    staff: [copy admin, copy clerk],  // They may see every user's data.
    staff_only: ["/_calls/corrections/*", "/_calls/desk/*", "/_calls/inbox/*", "/_calls/people/*"],
    refused: [(signed_out, "/_calls/account/profile"), (clerk, only_for_admins)],
    leavers: [(leaver, admin.new_call(Server.people.set_disabled(leaver_id, true)))],
  }
}
