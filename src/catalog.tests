import test_tabs { css, open_tab }
import server/scenarios { wait }
import ../share/features { Paper, Watermark }
import ./helpers/accounts { joined, signed_in }
import ./helpers/reporting { accept_report, list_stamps, send_report }
import ./helpers/scenes { play }
import ./helpers/specimens { specimen }
import ./helpers/withdrawing { withdraw_entry }

with scenarios

test "a number's page has its features, its finder and its varieties" with test_tabs {
  play(() => {
    _ = list_stamps([specimen(), specimen(value: 10)])
    find = specimen(design: "frigate bird", paper: :laid, watermark: :anchor_inverted, across: 25)
    _ = accept_report(signed_in("admin"), send_report(joined("ann"), find))

    tab = open_tab("/no/1a")
    expect tab.texts(css("h1")) == ["No. 1a 5c Frigatebird"]
      and tab.is_visible("First reported by ann")
    expect tab.texts(css(".features dd"))
      == ["Frigatebird", "5c", "Laid", "Anchor inverted", "12½ × 14"]
    expect tab.texts(css(".album h3")) == ["1 5c Frigatebird", "1a 5c Frigatebird"]
    expect tab.texts(css(".album small"))
      == ["Wove paper, crown, perf 14", "Laid paper, anchor inverted, perf 12½ × 14"]
  })
}

test "a sketch has the stamp's paper, watermark and spacing of holes" with test_tabs {
  play(() => {
    _ = list_stamps([specimen(value: 250, paper: :laid, watermark: :star, across: 25, down: none)])
    tab = open_tab("/no/1")
    expect tab.count(css(".paper-laid")) == 2 and tab.count(css(".mark-star")) == 1
    expect tab.texts(css(".print .value")) == ["$2.50"]

    // With 12½ holes in 2 cm, they're 1.6 mm apart.
    expect tab.attribute(css(".stamp:first-child .across"), "stroke-dasharray") == "0 8"
    expect tab.count(css(".down")) == 0
  })
}

test "a withdrawn number's page explains why, and leads on" with test_tabs {
  play(() => {
    _ = list_stamps([specimen(), specimen(paper: :laid)])
    wait(24h)
    withdraw_entry(signed_in("admin"), "1a", see: "1")

    tab = open_tab("/no/1a")
    expect tab.has_text(css(".callout"), "A fake.")
    expect tab.has_text(css(".history"), "Listed on Mar 1, 2027")
    expect tab.has_text(css(".history"), "Withdrawn on Mar 2, 2027")
    tab.click("No. 1")
    expect tab.address() == "/no/1" and tab.count(css(".callout")) == 0
    tab.visit("/no/2")
    expect tab.is_visible("No. 2 has never been published.")
  })
}

test "the variety after 1z is 1aa, whose page opens in either case" with test_tabs {
  set_time_limit(2m)
  play(() => {
    _ = list_stamps([specimen()])
    varieties = List.filled_by(27, i => {
      specimen(paper: Paper.all[1 + i / 8], watermark: Watermark.all[i % 8])
    })

    expect list_stamps(varieties)[24..] == ["1y", "1z", "1aa"]
    tab = open_tab("/no/1AA")
    expect tab.texts(css("h1")) == ["No. 1aa 5c Frigatebird"]
    expect tab.texts(css(".features dd"))[2..4] == ["Pelure", "Crown inverted"]
  })
}
