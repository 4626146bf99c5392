import test_tabs { css }
import server/scenarios { wait }
import ../main { play }
import ../reports { report }
import ../trails { counted }
import ./counting { busy_weekend, estimate }

with scenarios, test_tabs

test "matching reports are offered in the order of travel, and count as one once they're joined" {
  play(() => {
    tab = busy_weekend().open_tab("/survey")
    expect tab.texts(css(".tracks-card h2")) == ["3 reports, one lynx?"]
    expect tab.texts(css(".tracks-card li b")) == ["6 Old Mill", "7 Stone Bridge", "8 Frozen Tarn"]
    expect tab.attribute(css(".tracks-card li:last-child .heading"), "style") == "rotate: 45deg;"
    expect estimate(tab) == "5 animals estimated from 5 reports"

    tab.set_network(each(:ok, :lost_reply(1)))
    tab.click("Join reports 1, 2, and 3")
    wait(45s)
    expect estimate(tab) == "3 animals estimated from 5 reports"
    expect tab.texts(css("[role=tab]")) == ["Suggested (0)", "Trails (1)", "Single (2)"]
  })
}

test "a new report is offered to the trail that it fits" {
  play(() => {
    ranger = busy_weekend()
    tab = ranger.open_tab("/survey")
    tab.click("Join reports 1, 2, and 3")
    report(ranger, :lynx, :trailhead, :east)
    wait(5s)
    expect tab.count(css(".badge", text: "Lynx trail 1")) == 3
    tab.click("Join reports 1, 2, 3, and 8")
    expect counted(ranger) == [[1, 2, 3, 8], [4], [5]]
  })
}

test "a match that's turned down isn't offered again until the ranger asks" {
  play(() => {
    tab = busy_weekend().open_tab("/survey")
    tab.click("Keep apart reports 1, 2, and 3")
    expect tab.is_visible("Suggested (0)") and estimate(tab) == "5 animals estimated from 5 reports"
    tab.click("Kept apart (1)")
    tab.click("Offer again reports 1, 2, and 3")
    expect tab.is_visible("Suggested (1)")
  })
}

test "what the ranger has separated isn't offered straight back" {
  play(() => {
    tab = busy_weekend().open_tab("/survey")
    tab.click("Join reports 1, 2, and 3")
    tab.click("Trails (1)")
    if each(true, false) {
      tab.click("Separate report 3")
    } else {
      tab.click("Break up Lynx trail 1")
      tab.click("Break it up")
    }

    expect tab.is_visible("Suggested (0)")
  })
}

test "the ranger is warned when she joins prints of different ages" {
  play(() => {
    tab = busy_weekend().open_tab("/survey?pile=single")
    tab.click("Choose Lynx, report 2")
    tab.click("Choose Lynx, report 4")
    expect tab.has_text(css(".join-bar"), "aren't all the same age")
      and tab.is_enabled("Join the chosen")
  })
}

test "the filters narrow the suggestions too" {
  play(() => {
    tab = busy_weekend().open_tab("/survey")
    (filter, count) =
      each(("Lynx: 4", 1), ("Fox: 1", 0), ("Since Feb 28: 3", 1), ("Before Feb 28: 2", 0))
    tab.click(filter)
    expect tab.count(css(".tracks-card")) == count and tab.count(css(".route.offer")) == count
  })
}
