// The ranger's main screen. Every figure here was worked out by hand from `busy_weekend`.
import test_tabs { BrowserTab, css }
import server/scenarios { TestClient, wait }
import ../account { joined, signed_in }
import ../main { play }
import ../reports { report }
import ../snowfalls { snowed }
import ../trails { counted, join_reports }

with scenarios, test_tabs

// Returns the ranger. It snowed on February 28, and reports 4 and 5 are of prints from before that.
pub fn busy_weekend() -> TestClient {
  (ranger, ann, bo) = (signed_in("admin"), joined("ann"), joined("bo"))
  snowed(ranger, 20)
  report(ann, :lynx, :stone_bridge, :east)
  report(bo, :lynx, :old_mill, :east)
  report(bo, :lynx, :frozen_tarn, :northeast)
  report(ann, :lynx, :old_mill, :east, prints: :snowed_in)
  report(ann, :fox, :black_bog, :west, hours_ago: 30)
  report(bo, :unknown, :windy_gap, :south)
  report(bo, :wolf, :eagle_pass, :south)
  bo.send(Server.reports.withdraw(3))
  ranger
}

pub fn estimate(tab: BrowserTab) -> Text { tab.texts(css(".estimate")).join("") }

fn join_by_hand(tab: BrowserTab, names: [Str]) {
  for name in names { tab.click("Choose {name}") }
  tab.click("Join the chosen")
}

test "a ranger starts at the survey, which is empty at first" {
  play(() => {
    tab = signed_in("admin").open_tab("/")
    expect tab.is_visible("Rime Valley, Winter 2026–27")
    expect estimate(tab) == "0 animals estimated from 0 reports"
  })
}

test "the count is split by species and by spell, and leaves out what isn't counted" {
  play(() => {
    tab = busy_weekend().open_tab("/survey?pile=single")
    expect estimate(tab) == "5 animals estimated from 5 reports"
    expect tab.texts(css(".tallies b")) == ["4", "0", "1", "0", "0", "0"]
    expect tab.texts(css(".snow-clock b")) == ["5", "3", "2"]
    expect tab.texts(css(".alert a")) == ["report 6 at Windy Gap"]

    tab.click("Before Feb 28: 2")
    expect tab.texts(css(".tallies b")) == ["1", "0", "1", "0", "0", "0"]
    tab.click("Lynx: 1")
    expect estimate(tab) == "1 animal estimated from 1 report"
    expect tab.texts(css(".snow-clock b")) == ["4", "3", "1"]
    expect tab.texts(css(".tracks-card h2")) == ["Lynx, report 4"]
  })
}

test "the ranger joins, separates and breaks up, and the count follows" {
  play(() => {
    tab = busy_weekend().open_tab("/survey?pile=single")
    join_by_hand(tab, ["Lynx, report 1", "Lynx, report 2", "Lynx, report 4"])
    expect estimate(tab) == "3 animals estimated from 5 reports"
    expect tab.is_visible("Joined as Lynx trail 1. The count is down by 2.")
    expect tab.texts(css(".snow-clock b")) == ["3", "2", "2"]

    tab.click("Trails (1)")
    tab.click("Separate report 4")
    expect estimate(tab) == "4 animals estimated from 5 reports"
    tab.click("Break up Lynx trail 1")
    tab.click("Break it up")
    expect estimate(tab) == "5 animals estimated from 5 reports"
    expect tab.is_visible("No reports have been joined here yet.")
  })
}

test "a lynx can't be joined to a fox, and the screen says why" {
  play(() => {
    tab = busy_weekend().open_tab("/survey?pile=single")
    tab.click("Choose Lynx, report 4")
    tab.click("Choose Fox, report 5")
    expect tab.is_disabled("Join the chosen") and tab.has_text(css(".join-bar"), "one species")
  })
}

test "a join is stopped once if another ranger has changed what was chosen" {
  play(() => {
    ranger = busy_weekend()
    tab = ranger.open_tab("/survey?pile=single")
    tab.click("Choose Lynx, report 1")
    tab.click("Choose Lynx, report 2")
    join_reports(ranger, [2, 4])
    wait(5s)
    tab.click("Join the chosen")
    expect tab.has_text(css("body"), "changed since") and counted(ranger).size == 4
    tab.click("Join the chosen")
    expect counted(ranger) == [[1, 2, 4], [3], [5]]
  })
}

test "snowed-in prints remind the ranger of a snowfall that she hasn't recorded" {
  play(() => {
    ranger = signed_in("admin")
    report(ranger, :hare, :black_bog, :north, prints: :snowed_in)
    tab = ranger.open_tab("/survey")
    expect tab.has_text(css(".alert"), "1 report of snowed-in prints can't be dated")
    snowed(ranger, 2)
    wait(5s)
    expect tab.count(css(".alert")) == 0
  })
}

test "a report of an unknown animal counts once the ranger has named it" {
  play(() => {
    ranger = signed_in("admin")
    for hours in 0..6 {
      report(ranger, :unknown, :black_bog, :north, hours_ago: hours)
    }

    tab = ranger.open_tab("/survey")
    expect tab.count(css(".alert a")) == 4 and tab.has_text(css(".alert"), "and 2 more")
    tab.click("report 1 at Black Bog")
    tab.type("Species", "Moose")
    tab.click("Save correction")
    tab.back()
    expect tab.texts(css(".tallies b")) == ["0", "0", "0", "0", "0", "1"]
  })
}
