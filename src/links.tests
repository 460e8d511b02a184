// The links on the screens.
import test_tabs { BrowserTab, css, open_tab }
import server/scenarios
import ./helpers/accounts { signed_in }
import ./helpers/bureaus { fill_catalog, open_bureau }
import ./helpers/scenes { play }
import ./helpers/touring { tour }
import ./helpers/withdrawing { restore_entry, withdraw_entry }

with scenarios, test_tabs

test "the header's link opens the catalog, for everyone" {
  play(() => {
    (edith, ann, _) = open_bureau()
    address = each("/bulletin", "/identify", "/no/1")
    for tab in [open_tab(address), ann.open_tab(address), edith.open_tab(address)] {
      tab.click("Catalog")
      expect tab.address() == "/" and tab.texts(css(".album h3")) == ["1 5c Frigatebird"]
      expect tab.texts(css("header [aria-current=page]")) == ["Catalog"]
    }
  })
}

test "every link on every screen leads to a screen" {
  set_time_limit(5m)
  (reader, furthest) = each(("visitor", "/no/3c"), ("Tomas", "/reports/14"), ("Edith", "/people"))
  play(() => {
    fill_catalog()

    // The bulletin then has a second page.
    for _ in 0..4 {
      withdraw_entry(signed_in("Edith"), "9")
      restore_entry(signed_in("Edith"), "9")
    }

    tab = if reader == "visitor" { open_tab("/") } else { signed_in(reader).open_tab("/") }
    unlinked: List<Text> = ["/nowhere", "/?as_table=true", "/reset", "/reports"]
    reached = tour(tab, unlinked, () => {})
    expect reached.has(furthest) and reached.any(it => it.starts_with("/bulletin?before="))
  })
}
