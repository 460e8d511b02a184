import test_tabs { css }
import server/scenarios { TestClient, anonymous, kill, start, wait }
import ./helpers/accounts { invited, joined, signed_in }
import ./helpers/reporting { accept_report, attach_scan, declining, gif, send_report }
import ./helpers/scenes { play }
import ./helpers/specimens { specimen }

with scenarios

test "a scan lasts, and only its collector and the catalogers can fetch it" {
  play(() => {
    (ann, bo) = (joined("ann"), joined("bo"))
    attach_scan(ann, send_report(ann, specimen()))
    kill()
    start([])
    wait(25h)
    expect ann.get("/scans/1").contains(gif) and signed_in("admin").get("/scans/1").contains(gif)
    expect bo.get("/scans/1").status() == 404 and anonymous().get("/scans/1").status() == 401
  })
}

test "a scan has to be a picture, for the sender's own report, while that's waiting" {
  play(() => {
    (cat, ann) = (signed_in("admin"), joined("ann"))
    id = send_report(ann, specimen())
    expect attach_scan(ann, id, "<script>") fails e and e.message.contains("Choose a JPEG")
    expect attach_scan(joined("bo"), id) fails e and e.kind is :not_found
    expect attach_scan(cat, id) fails e and e.kind is :forbidden
    _ = accept_report(cat, id)
    expect attach_scan(ann, id) fails e and e.message.contains("already been accepted")
  })
}

test "a screen that's behind can't remove a newer scan" {
  play(() => {
    ann = joined("ann")
    attach_scan(ann, send_report(ann, specimen()))
    first = ann.send(Server.reports.one(1)).scan_id else panic("it was just attached")
    attach_scan(ann, 1)
    expect ann.send(Server.scans.remove(1, first)) fails e and e.message.contains("replaced")
  })
}

test "a note stays as it was sent, through a scan and a decline" with test_tabs {
  play(() => {
    (edith, ann) = (invited("edith", :cataloger).0, joined("ann"))
    id = ann.send(Server.reports.send(specimen(), "On a postcard"))
    expect both_read(ann, edith, "On a postcard")
    attach_scan(ann, id)
    expect both_read(ann, edith, "On a postcard")
    edith.send(declining(edith, id, "A forgery"))
    expect both_read(ann, edith, "On a postcard")
  })
}

fn both_read(collector: TestClient, cataloger: TestClient, note: Str) -> Bool {
  collector.open_tab("/reports/1").is_visible(note)
    and cataloger.open_tab("/desk/1").is_visible(note)
}

test "the reason for a decline stays when the scan is removed" with test_tabs {
  play(() => {
    (edith, ann) = (invited("edith", :cataloger).0, joined("ann"))
    attach_scan(ann, send_report(ann, specimen()))
    edith.send(declining(edith, 1, "A forgery"))
    tab = ann.open_tab("/reports/1")
    tab.click("Remove it")
    expect not tab.is_visible("Your scan") and tab.texts(css(".outcome p")) == ["A forgery"]
  })
}

test "a collector adds a scan, the cataloger sees it, and the collector removes it" with test_tabs {
  play(() => {
    ann = joined("ann")
    tab = ann.open_tab("/reports/{send_report(ann, specimen())}")
    expect tab.is_visible(
      "The catalogers get the file as it is, with any location that the camera put in it."
    )
    tab.add_file("a.gif", "image/gif", gif)
    tab.type(css("input[type=file]"), "a.gif")
    cat = signed_in("admin")
    address = cat.open_tab("/desk/1").attribute(css(".line img"), "src") else panic("it has one")
    picture = cat.get(address)
    expect picture.contains(gif) and picture.header("content-type") == "image/gif"
    tab.click("Remove it")
    expect tab.is_visible("Add a scan") and ann.get("/scans/1").status() == 404
  })
}
