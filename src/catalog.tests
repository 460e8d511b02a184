import test_tabs { open_tab }
import server/scenarios
import ./main { play }

test "a visitor is told that a new catalog is empty" with scenarios, test_tabs {
  play(() => { expect open_tab("/").is_visible("No stamps are listed yet.") })
}
