// The links on the screens.
import test_tabs { css, open_tab }
import server/scenarios
import ./main { play }
import ./queries { open_bureau }

with scenarios, test_tabs

test "the header's link opens the catalog, for everyone" {
  play(() => {
    (edith, ann, _) = open_bureau()
    address = each("/bulletin", "/identify", "/no/1")
    for tab in [open_tab(address), ann.open_tab(address), edith.open_tab(address)] {
      tab.click("Catalog")
      expect tab.address() == "/" and tab.texts(css(".album h3")) == ["1 5c Frigatebird"]
      expect tab.texts(css("nav [aria-current=page]")) == ["Catalog"]
    }
  })
}
