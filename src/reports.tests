import server/scenarios { anonymous, kill, start }
import ./account { joined, signed_in }
import ./main { play }
import ./specimens { specimen }

with scenarios

test "a collector sees their own reports, newest first, and nobody else's" {
  play(() => {
    (ann, bo) = (joined("ann"), joined("bo"))
    _ = ann.send(Server.reports.send(specimen(), "On a postcard"))
    _ = bo.send(Server.reports.send(specimen(), "In an album"))
    _ = ann.send(Server.reports.send(specimen(value: 10), ""))
    listed = ann.send(Server.reports.mine()).map(it => "{it.id} {it.features.title()} {it.note}")
    expect listed == ["3 10c Frigatebird ", "1 5c Frigatebird On a postcard"]
    expect anonymous().send(Server.reports.send(specimen(), "")) fails e and e.kind is :signed_out
  })
}

test "a report that's sent again after a crash is saved once" {
  play(() => {
    ann = joined("ann")
    same_call = ann.with_header("idempotency-key", "k1")
    expect same_call.send(Server.reports.send(specimen(), "")) == 1
    kill()
    start([])
    expect same_call.send(Server.reports.send(specimen(), "")) == 1
    expect ann.send(Server.reports.mine()).size == 1
  })
}

test "a collector can't have two reports of one stamp waiting" {
  play(() => {
    ann = joined("ann")
    first = ann.send(Server.reports.send(specimen(), ""))
    again = Server.reports.send(specimen(design: "frigate-bird"), "")
    expect ann.send(again) fails e and e.message.contains("already reported")
    ann.send(Server.reports.take_back(first))
    expect ann.send(again) == 2
  })
}

test "a design needs a letter or a digit in its name" {
  play(() => {
    expect joined("ann").send(Server.reports.send(specimen(design: "?!"), "")) fails e
      and e.message == "Name the design in words."
  })
}

test "each collector may have 50 reports waiting" {
  play(() => {
    (ann, one_more) = (joined("ann"), Server.reports.send(specimen(value: 51), ""))
    for value in 1..=50 {
      _ = ann.send(Server.reports.send(specimen(value: value), ""))
    }

    expect ann.send(one_more) fails e and e.message.contains("50 reports waiting")
    expect joined("bo").send(one_more) == 51
    ann.send(Server.reports.take_back(1))
    expect ann.send(one_more) == 52
  })
}

test "only its collector can take a report back" {
  play(() => {
    ann = joined("ann")
    take_back = Server.reports.take_back(ann.send(Server.reports.send(specimen(), "")))
    expect joined("bo").send(take_back) fails e and e.kind is :not_found
    expect signed_in("admin").send(take_back) fails e and e.kind is :forbidden
    ann.send(take_back)
    expect ann.send(Server.reports.mine())[0].status is :taken_back
  })
}
