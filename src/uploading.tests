// What a report's page does with the pictures that are chosen on it.
import test_tabs { BrowserTab, css }
import server/scenarios { TestClient, wait }
import ./reports
import ./helpers/bureaus { open_bureau }
import ./helpers/reporting { attach_scan, gif, send_report }
import ./helpers/scenes { play }
import ./helpers/specimens { laid, specimen, toned }

with scenarios, test_tabs

const png: [u8] = [0x89, 'P', 'N', 'G', 13, 10, 26, 10]
const unreachable = "The server can't be reached. Please try again."

// Ann's reports 2 and 3 are waiting, with no scans, and her tab shows the first.
fn open_report() -> (TestClient, BrowserTab) {
  (_, ann, _) = open_bureau()
  _ = (send_report(ann, laid), send_report(ann, toned))
  (ann, ann.open_tab("/reports/2"))
}

// Each picture has its own name inside it.
fn picture(name: Str) -> List<u8> { concat([png, "<{name}>"]) }

fn choose(tab: BrowserTab, name: Str) {
  tab.add_file(name, "image/png", picture(name))
  tab.type(css("input[type=file]"), name)
}

// The name of the picture that a report has, or "" if it has none.
fn saved_on(collector: TestClient, id: Int) -> Text {
  reply = collector.get("/scans/{id}")
  if reply.status() == 404 { return "" }
  Text(reply.body.cut('<').1?.cut('>').0 else panic("it's one of these tests' pictures"))
}

fn fail_offline(tab: BrowserTab, name: Str) {
  tab.set_network(:offline)
  choose(tab, name)
  wait(1m)
  expect tab.has_text(css(".uploads"), name) and tab.has_text(css(".uploads"), unreachable)
  tab.set_network(:ok)
}

// This goes by links, since loading a page would end its uploads.
fn go_to(tab: BrowserTab, id: Int) {
  tab.click("My reports")
  tab.click(css("a[href='/reports/{id}']"))
}

test "one report's failed upload isn't on another's page, and doesn't hold up its scan" {
  play(() => {
    (ann, tab) = open_report()
    fail_offline(tab, "a.png")
    go_to(tab, 3)
    expect not tab.screen().contains("a.png") and not tab.screen().contains("Try again")
    choose(tab, "b.png")
    expect (saved_on(ann, 2), saved_on(ann, 3)) == ("", "b.png")
  })
}

test "a new picture is sent at once, in place of one that failed" {
  play(() => {
    (ann, tab) = open_report()
    fail_offline(tab, "a.png")
    choose(tab, "b.png")
    expect saved_on(ann, 2) == "b.png" and tab.is_visible("Your scan")
    expect not tab.screen().contains("a.png") and not tab.screen().contains(unreachable)

    wait(5m)
    tab.reload()
    expect saved_on(ann, 2) == "b.png" and tab.is_visible("Your scan")
    expect tab.browser_messages() == []
  })
}

test "however many reports have a failure, another's scan goes at once" {
  play(() => {
    (ann, tab) = open_report()
    for value in 10..14 {
      go_to(tab, send_report(ann, specimen(value: value)))
      fail_offline(tab, "a.png")
    }

    go_to(tab, 3)
    choose(tab, "b.png")
    expect List.filled_by(6, i => saved_on(ann, i + 2)) == ["", "b.png", "", "", "", ""]
  })
}

test "a picture that's chosen during a slow upload is shown, and is saved last unless it's canceled" {
  play(() => {
    (ann, tab) = open_report()
    tab.set_network(:late_request(10s), only: "scans/attach")
    for name in ["a.png", "b.png"] { choose(tab, name) }
    expect tab.texts(css(".uploads li")) == ["a.png Cancel", "b.png Cancel"]
    is_canceled = each(true, false)
    if is_canceled { tab.click(css(".uploads li:last-child button")) }
    wait(1m)
    expect saved_on(ann, 2) == if is_canceled { "a.png" } else { "b.png" }
  })
}

test "a picture that's canceled while it waits doesn't hide the failure of the one before" {
  play(() => {
    (ann, tab) = open_report()
    tab.set_network(:offline)
    for name in ["a.png", "b.png"] { choose(tab, name) }
    tab.click(css(".uploads li:last-child button"))
    wait(1m)
    expect tab.texts(css(".uploads li")) == ["a.png {unreachable} Try again Remove"]
    tab.set_network(:ok)
    tab.click("Try again")
    expect saved_on(ann, 2) == "a.png"
  })
}

test "a collector who has moved on is told which report's scan was refused" {
  play(() => {
    (ann, tab) = open_report()
    tab.set_network(:late_request(10s), only: "scans/attach")
    choose(tab, "a.png")
    go_to(tab, 3)
    expect not tab.screen().contains("a.png")
    ann.send(Server.reports.take_back(2))
    wait(20s)
    expect tab.screen()
      .contains("a.png: This was the scan for report 2. That report has been taken")
    expect not tab.has_text(css(".scan-drop"), "a.png")
  })
}

test "a collector who drops two files is told that only the first is sent" {
  play(() => {
    (ann, tab) = open_report()
    for name in ["a.png", "b.png"] { tab.add_file(name, "image/png", picture(name)) }
    tab.drop_files(css(".scan-drop"), ["a.png", "b.png"])
    expect saved_on(ann, 2) == "a.png"
    expect tab.is_visible("A report has one scan, so only the first file is sent.")
  })
}

test "a scan may have 8,000,000 bytes, and a larger one leaves it in place" {
  set_time_limit(2m)
  play(() => {
    (ann, tab) = open_report()

    // The page only offers to add a scan until one is saved.
    tab.set_network(:late_request(10s), only: "scans/attach")
    for (name, size) in [("a.png", 8_000_000), ("b.png", 8_000_001)] {
      var bytes = picture(name)
      bytes.grow_by(size - bytes.size, ' ')
      tab.add_file(name, "image/png", bytes)
      tab.type(css("input[type=file]"), name)
    }

    wait(1m)
    expect tab.has_text(css(".uploads"), "b.png is too large. A file can be up to 8 MB.")

    // The page refused that one before sending it, and the server has its own words.
    expect attach_scan(ann, 2, gif.pad_end(8_000_001)) fails e
      and e.message == "That file is too large."
    expect saved_on(ann, 2) == "a.png" and ann.get("/scans/2").header("content-length") == "8000000"
  })
}

// ## Any steps

// A slow upload is still running during the next steps, unless they wait for it.
type Connection = working | slow | offline

type Step =
  | choose(is_picture: Bool, connection: Connection)
  | switch_report
  | try_again
  | remove_scan

// What a report ends up with, once its uploads are over. `unsent` is the latest file, if it failed.
data Expected { scan: Text = "", unsent: Text = "", may_retry: Bool = false }

// Reports 2 and 3 are kept at 0 and 1, and each file's name begins with its report's id.
fn take_step(edit model: List<Expected>, edit id: Int, tab: BrowserTab, step: Step, name: Str) {
  edit expected = model[id - 2]
  match step {
    :choose(is_picture, connection) => {
      if connection is :offline { wait(1m) }
      if not tab.is_visible("Add a scan") { return }
      tab.add_file(name, "image/png", if is_picture { picture(name) } else { concat(["words"]) })
      match connection {
        :working => {}
        :slow => tab.set_network(:late_request(10s), only: "scans/attach", optional: true)
        :offline => tab.set_network(:offline)
      }

      tab.type(css("input[type=file]"), name)
      if connection is :offline {
        wait(1m)
        tab.set_network(:ok)
      }

      expected = if is_picture and connection is not :offline {
        Expected { scan: name }
      } else {
        Expected {
          scan: expected.scan,
          unsent: name,
          may_retry: is_picture and connection is :offline,
        }
      }
    }
    :switch_report => {
      id = 5 - id
      go_to(tab, id)
    }
    :try_again => if expected.may_retry {
      tab.click(css(".uploads button", text: "Try again"))
      expected = Expected { scan: expected.unsent }
    }
    :remove_scan => if expected.scan != "" {
      wait(1m)
      tab.click("Remove it")
      expected.scan = ""
    }
  }
}

test "after any steps, each file is saved on its own report, replaced, or shown there as unsent" (
  steps: [Step; 8],
) {
  set_time_limit(2m)
  play(() => {
    (ann, tab) = open_report()
    var model: List<Expected> = [Expected {}, Expected {}], id = 2
    for i, step in steps {
      take_step(edit model, edit id, tab, step, "{id}-{i}.png")
      expect tab.texts(css(".uploads li")).all(row => row.starts_with("{id}-"))
    }

    wait(2m)
    for i, expected in model {
      go_to(tab, i + 2)
      expect saved_on(ann, i + 2) == expected.scan
      expect tab.texts(css(".uploads li")).map(row => row.first_bytes(7)).join(" ")
        == expected.unsent
    }
  })
}
