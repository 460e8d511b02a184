// The links on the screens.
import test_tabs { BrowserTab, css, open_tab }
import server/scenarios
import ./corrections { restore_entry, withdraw_entry }
import ./queries { open_bureau }
import ./showcase { fill_catalog }
import ./helpers/accounts { signed_in }
import ./helpers/scenes { play }

with scenarios, test_tabs

test "the header's link opens the catalog, for everyone" {
  play(() => {
    (edith, ann, _) = open_bureau()
    address = each("/bulletin", "/identify", "/no/1")
    for tab in [open_tab(address), ann.open_tab(address), edith.open_tab(address)] {
      tab.click("Catalog")
      expect tab.address() == "/" and tab.texts(css(".album h3")) == ["1 5c Frigatebird"]
      expect tab.texts(css("header [aria-current=page]")) == ["Catalog"]
    }
  })
}

// A selector for each link inside this element, since a step's target has to match just one.
fn links_in(tab: BrowserTab, element: Str) -> List<Text> {
  if tab.count(css("{element} a")) == 0 { return [] }
  children = List.filled_by(tab.count(css("{element} > *")), i => "{element} > :nth-child({i + 1})")
  children.flat_map(child => if tab.count(css("a:is({child})")) == 1 {
    [copy child]
  } else {
    links_in(tab, child)
  })
}

// Opens these addresses, and each that a link leads to from there, and calls `look` on every
// screen. It fails at a link that has no address, or that doesn't open a screen at its address.
pub fn tour(tab: BrowserTab, starts: [Text], look: fn()) -> List<Text> {
  var addresses = starts.list(), done = 0
  while done < addresses.size {
    here = copy addresses[done]
    tab.visit(here)
    look()
    expect tab.texts(css("a:not([href])")) == []
    for link in links_in(tab, "body") {
      to = tab.attribute(css(link), "href") else panic("each has an address")
      if addresses.has(to) { continue }
      tab.click(css(link))
      expect tab.address().cut('?').0 == to.cut('?').0 and not tab.is_visible("Go to the catalog")
      addresses.push(to)
      tab.visit(here)
    }

    done += 1
  }

  addresses
}

test "every link on every screen leads to a screen" {
  set_time_limit(5m)
  (reader, furthest) = each(("visitor", "/no/3c"), ("Tomas", "/reports/14"), ("Edith", "/people"))
  play(() => {
    fill_catalog()

    // The bulletin then has a second page.
    for _ in 0..4 {
      withdraw_entry(signed_in("Edith"), "9")
      restore_entry(signed_in("Edith"), "9")
    }

    tab = if reader == "visitor" { open_tab("/") } else { signed_in(reader).open_tab("/") }
    unlinked: List<Text> = ["/nowhere", "/?as_table=true", "/reset", "/reports"]
    reached = tour(tab, unlinked, () => {})
    expect reached.has(furthest) and reached.any(it => it.starts_with("/bulletin?before="))
  })
}
