// How the names of designs and people are shown, whatever is in them.
import test_tabs { css, open_tab }
import server/scenarios
import ./account { joined }
import ./answers { laid }
import ./desk { accept_report, send_report }
import ./main { play }
import ./people { renaming }
import ./queries { open_bureau }
import ./specimens { specimen }
import ./state { UserName }

with scenarios, test_tabs

// These are saved as they're typed, just as earlier releases saved them.
test "a name doesn't scramble the others who reported a stamp" {
  (bo_name, cy_name, line) = each<(UserName, UserName, Text)>(
    ("Bo\u{2069}\u{202e}", "Cy", "Bo, Cy and Dee"),
    ("שרה", "דן", "שרה, דן and Dee"),
    ("שרה\u{2029}ש", "דן\u{85}", "שרה ש, דן and Dee"),
  )
  play(() => {
    ((edith, ann, bo), cy) = (open_bureau(), joined("Cy"))
    for collector in [ann, bo, cy, joined("Dee")] { _ = send_report(collector, laid) }
    expect accept_report(edith, 2) == "1a"
    _ = (bo.send(renaming(bo, bo_name)), cy.send(renaming(cy, cy_name)))

    tab = open_tab("/no/1a")
    [first, second, third] = tab.bounding_boxes(css("hgroup bdi")) else panic("there are three")
    expect first.x + first.width < second.x and second.x + second.width < third.x
    expect tab.texts(css("hgroup p"))[1] == "Also reported by {line}"
    expect tab.count(css("hgroup bdi:dir(rtl)")) == if cy_name == "Cy" { 0 } else { 2 }
  })
}

test "a design can't pass for another by being written backward" {
  play(() => {
    (edith, ann, _) = open_bureau()
    id = send_report(ann, specimen(design: "\u{202e}dribetagirF"))
    for tab in [ann.open_tab("/reports/{id}"), edith.open_tab("/desk/{id}")] {
      expect tab.texts(css("h1")) == ["5c dribetagirF"] and tab.is_visible("A new stamp")
      expect tab.texts(css(".features dd"))[0] == "dribetagirF"
    }

    expect accept_report(edith, id) == "2"
    tab = open_tab("/")
    expect tab.texts(css(".album h3")) == ["1 5c Frigatebird", "2 5c dribetagirF"]
    tab.visit("/no/2")
    expect tab.texts(css("h1")) == ["No. 2 5c dribetagirF"]
    expect tab.texts(css(".caption")) == ["dribetagirF"]
  })
}
