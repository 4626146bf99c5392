import test_tabs { css }
import server/scenarios { wait }
import ../account { signed_in }
import ../main { play }
import ../people { invited }
import ./counting { busy_weekend }

with scenarios, test_tabs

test "a walker isn't offered the ranger's screens, and is sent nothing if they go there" {
  play(() => {
    _ = busy_weekend()
    tab = signed_in("ann").open_tab("/my-reports")
    expect tab.texts(css("nav a")) == ["New report", "My reports"]
    for address in [
      "/survey", "/reports", "/reports/1", "/reports/3", "/reports/99", "/snowfalls",
    ] {
      tab.visit(address)
      expect tab.is_visible("This screen is only for rangers.")
    }

    // Ann was at Black Bog, but only Bo was at Frozen Tarn.
    expect tab.received_text().contains("black_bog")
    expect not tab.received_text().contains("frozen_tarn")
  })
}

test "a ranger who is made a walker loses the survey that she has open" {
  play(() => {
    (admin, (ingrid, id)) = (busy_weekend(), invited("ingrid", :ranger))
    tab = ingrid.open_tab("/survey")
    expect tab.count(css(".pin")) == 5
    admin.send(Server.people.set_role(id, :walker))
    wait(30s)
    expect tab.count(css(".pin")) == 0
  })
}
