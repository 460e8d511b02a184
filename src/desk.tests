import tasks
import extra/data_table { Query }
import server/scenarios { TestClient, anonymous, kill, start }
import ./browsing
import ./inbox
import ./helpers/accounts { invited, joined, signed_in }
import ./helpers/reporting { accept_report, acceptance, declining, send_report }
import ./helpers/scenes { play }
import ./helpers/specimens { numbered, specimen }

with scenarios

fn credits() -> List<Text> {
  listing = anonymous().send(Server.browsing.list(Query {}))
  listing.page.rows.map(stamp => "{stamp.number.label()} {stamp.finder}")
}

test "the earlier of two identical reports is credited, whichever is accepted" {
  play(() => {
    (cat, ann, bo) = (signed_in("admin"), joined("ann"), joined("bo"))
    (earlier, later) =
      (send_report(bo, specimen()), send_report(ann, specimen(design: "frigate bird")))
    other = send_report(ann, specimen(paper: :laid))
    expect accept_report(cat, each(earlier, later)) == "1"
    expect credits() == ["1 bo"]
    expect ann.send(Server.reports.mine()).map(it => it.status)
      == [:waiting, :accepted(numbered("1"))]
    expect accept_report(cat, other) == "1a"
  })
}

test "two catalogers accept identical reports at once, and there's one entry" {
  play(() => {
    simulate(only: [], () => {
      catalogers = [signed_in("admin"), invited("cat", :cataloger).0]
      ids = [send_report(joined("ann"), specimen()), send_report(joined("bo"), specimen())]
      presses = [acceptance(catalogers[0], ids[0]), acceptance(catalogers[1], ids[1])]
      given = tasks.map_index(2, i => catalogers[i].send(presses[i]).label())
      expect given == ["1", "1"] and credits() == ["1 ann"]
    })
  })
}

test "of different stamps that are accepted at once as No. 1, only one gets it" {
  play(() => {
    simulate(only: [], () => {
      (cat, ann) = (signed_in("admin"), joined("ann"))
      finds = [specimen(), specimen(value: 10), specimen(paper: :laid)]
      presses = finds.map(find => acceptance(cat, send_report(ann, find)))
      replies = tasks.map_index(3, i => cat.post_call(presses[i]))
      expect replies.count(reply => reply.contains("has changed since you saw it")) == 2
      expect credits() == ["1 ann"]
    })
  })
}

test "the credit passes on if the earlier report is declined or taken back" {
  play(() => {
    (cat, ann, bo) = (signed_in("admin"), joined("ann"), joined("bo"))
    (earlier, later) = (send_report(ann, specimen()), send_report(bo, specimen()))
    (accept_earlier, accept_later) = (acceptance(cat, earlier), acceptance(cat, later))
    fate = each("declined", "taken back")
    if fate == "declined" {
      cat.send(declining(cat, earlier, "It's a forgery."))
    } else {
      ann.send(Server.reports.take_back(earlier))
    }

    expect cat.send(accept_earlier) fails e and e.message.contains(fate)
    expect cat.send(accept_later) fails e and e.code == "changed_elsewhere"
    expect accept_report(cat, later) == "1" and credits() == ["1 bo"]
  })
}

test "accepting is refused for other features than the report's, even once it has been accepted" {
  play(() => {
    cat = signed_in("admin")
    id = send_report(joined("ann"), specimen())
    shown = cat.send(Server.inbox.review(id)).open_case?.preview else panic("it's waiting")
    expect shown.features == specimen()
    other = Server.desk.accept(Seen.of(Preview { ..shown, features: specimen(paper: :laid) }))
    expect cat.send(other) fails e and e.code == "changed_elsewhere"
    expect accept_report(cat, id) == "1"
    expect cat.send(other) fails e and e.message.contains("already been accepted, as No. 1.")
  })
}

test "an accepted report can't be declined, taken back or sent again" {
  play(() => {
    (cat, ann) = (signed_in("admin"), joined("ann"))
    id = send_report(ann, specimen())
    _ = accept_report(cat, id)
    too_late = "That report has already been accepted, as No. 1."
    expect cat.send(declining(cat, id, "No.")) fails e and e.message == too_late
    expect ann.send(Server.reports.take_back(id)) fails e and e.message == too_late
    expect send_report(ann, specimen()) fails e and e.message.contains("already listed, as No. 1.")
  })
}

test "a collector can't accept or decline, even their own report" {
  play(() => {
    ann = joined("ann")
    id = send_report(ann, specimen())
    expect ann.send(acceptance(signed_in("admin"), id)) fails e and e.kind is :forbidden
    expect ann.send(declining(ann, id, "No.")) fails e and e.kind is :forbidden
  })
}

test "numbers and places in line carry on after a restart" {
  play(() => {
    (cat, ann, bo) = (signed_in("admin"), joined("ann"), joined("bo"))
    _ = accept_report(cat, send_report(bo, specimen()))
    _ = send_report(ann, specimen(value: 10))
    kill()
    start([])
    _ = accept_report(cat, send_report(bo, specimen(value: 10)))
    expect credits() == ["1 bo", "2 ann"]
  })
}
