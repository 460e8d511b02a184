// What a report's page does with the pictures that are chosen on it.
import test_tabs { BrowserTab, css }
import server/scenarios { TestClient, wait }
import ./answers { laid, toned }
import ./desk { send_report }
import ./main { play }
import ./queries { open_bureau }

with scenarios, test_tabs

const png: [u8] = [0x89, 'P', 'N', 'G', 13, 10, 26, 10]
const unreachable = "The server can't be reached. Please try again."

// Ann's reports 2 and 3 are waiting, with no scans, and her tab shows the first.
fn open_report() -> (TestClient, BrowserTab) {
  (_, ann, _) = open_bureau()
  _ = (send_report(ann, laid), send_report(ann, toned))
  (ann, ann.open_tab("/reports/2"))
}

// Each picture has its own name inside it.
fn choose(tab: BrowserTab, name: Str) {
  tab.add_file(name, "image/png", concat([png, "<{name}>"]))
  tab.type(css("input[type=file]"), name)
}

// The name of the picture that a report has, or "" if it has none.
fn saved_on(collector: TestClient, id: Int) -> Text {
  reply = collector.get("/scans/{id}")
  if reply.status() == 404 { return "" }
  Text(reply.body.cut('<').1?.cut('>').0 else panic("it's one of these tests' pictures"))
}

fn fail_offline(tab: BrowserTab, name: Str) {
  tab.set_network(:offline)
  choose(tab, name)
  wait(1m)
  expect tab.has_text(css(".uploads"), name) and tab.has_text(css(".uploads"), unreachable)
  tab.set_network(:ok)
}

// This goes by links, since loading a page would end its uploads.
fn go_to(tab: BrowserTab, id: Int) {
  tab.click("My reports")
  tab.click(css("a[href='/reports/{id}']"))
}

test "one report's failed upload isn't on another's page, and doesn't hold up its scan" {
  play(() => {
    (ann, tab) = open_report()
    fail_offline(tab, "a.png")
    go_to(tab, 3)
    expect not tab.screen().contains("a.png") and not tab.screen().contains("Try again")
    choose(tab, "b.png")
    expect (saved_on(ann, 2), saved_on(ann, 3)) == ("", "b.png")
  })
}

test "a new picture is sent at once, in place of one that failed" {
  play(() => {
    (ann, tab) = open_report()
    fail_offline(tab, "a.png")
    choose(tab, "b.png")
    expect saved_on(ann, 2) == "b.png" and tab.is_visible("Your scan")
    expect not tab.screen().contains("a.png") and not tab.screen().contains(unreachable)

    wait(5m)
    tab.reload()
    expect saved_on(ann, 2) == "b.png" and tab.is_visible("Your scan")
    expect tab.browser_messages() == []
  })
}
