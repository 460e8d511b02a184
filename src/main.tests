import test_tabs { css }
import server/scenarios { kill, start }
import ./helpers/accounts { signed_in }
import ./helpers/bureaus { fill_catalog }
import ./helpers/scenes

// `stet eval src/main.stet` only finds this if it's declared here.
fn play(scene: fn()) { scenes.play(scene) }

test "a lifelike catalog is the same after a crash" with scenarios, test_tabs {
  play(() => {
    fill_catalog()
    kill()
    start([])
    tab = signed_in("Tomas").open_tab("/")
    expect tab.texts(css(".catalog-number")).join(" ") == "1 2 3 3a 3b 3c 4 4a 5 6 7 8 9"
    expect tab.texts(css(".is-withdrawn .catalog-number")) == ["3c"]
  })
}
