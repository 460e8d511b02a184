// Visiting every screen that can be reached by links.
import test_tabs { BrowserTab, css }

// Opens these addresses, and each that a link leads to from there, and calls `look` on every
// screen. It fails at a link that has no address, or that doesn't open a screen at its address.
pub fn tour(tab: BrowserTab, starts: [Text], look: fn()) -> List<Text> {
  var addresses = starts.list(), done = 0
  while done < addresses.size {
    here = copy addresses[done]
    tab.visit(here)
    look()
    expect tab.texts(css("a:not([href])")) == []
    for link in links_in(tab, "body") {
      to = tab.attribute(css(link), "href") else panic("each has an address")
      if addresses.has(to) { continue }
      tab.click(css(link))
      expect tab.address().cut('?').0 == to.cut('?').0 and not tab.is_visible("Go to the catalog")
      addresses.push(to)
      tab.visit(here)
    }

    done += 1
  }

  addresses
}

// A selector for each link inside this element, since a step's target has to match just one.
fn links_in(tab: BrowserTab, element: Str) -> List<Text> {
  if tab.count(css("{element} a")) == 0 { return [] }
  children = List.filled_by(tab.count(css("{element} > *")), i => "{element} > :nth-child({i + 1})")
  children.flat_map(child => if tab.count(css("a:is({child})")) == 1 {
    [copy child]
  } else {
    links_in(tab, child)
  })
}
