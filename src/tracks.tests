import test_tabs { BrowserTab, css }
import server/scenarios { wait }
import ./account { joined, signed_in }
import ./main { play }
import ./reports { report }
import ./snowfalls { snowed }

with scenarios, test_tabs

fn column(tab: BrowserTab, position: Int) -> List<Text> {
  tab.texts(css("tbody tr > :nth-child({position})"))
}

test "the ranger reads everyone's reports as they come in" {
  play(() => {
    (ann, bo, tab) = (joined("ann"), joined("bo"), signed_in("admin").open_tab("/reports"))
    expect tab.is_visible("Nobody has reported a track yet.")
    report(ann, :fox, :trailhead, :south)
    ann.send(Server.reports.withdraw(0))
    report(ann, :unknown, :black_bog, :north)
    report(bo, :lynx, :old_mill, :east, hours_ago: 2)
    wait(5s)
    expect tab.texts(css("tbody tr:first-child > *")) == [
      "3",
      "Lynx",
      "6 Old Mill",
      "East",
      "Clean",
      "Before any recorded snow",
      "Mar 1, 2027, 7:00 AM",
      "bo",
      "Counted alone",
    ]
    expect column(tab, 9) == ["Counted alone", "Needs a species", "Taken back"]
  })
}

test "recording a snowfall dates the reports again, but last winter's doesn't" {
  play(() => {
    (ann, ranger) = (joined("ann"), signed_in("admin"))
    report(ann, :lynx, :old_mill, :east, hours_ago: 30)
    report(ann, :lynx, :old_mill, :east, prints: :snowed_in)
    report(ann, :lynx, :old_mill, :east)
    snowed(ranger, 365 * 24)
    tab = ranger.open_tab("/reports")
    expect column(tab, 6) == ["Before any recorded snow", "Age unknown", "Before any recorded snow"]
    snowed(ranger, 20)
    wait(5s)
    expect column(tab, 6) == ["Since Feb 28", "Before Feb 28", "Before Feb 28"]
    snowed(ranger, 96)
    wait(5s)
    expect column(tab, 6) == ["Since Feb 28", "Feb 25 to Feb 28", "Feb 25 to Feb 28"]
  })
}

test "the ranger downloads the reports as a spreadsheet" {
  play(() => {
    ranger = signed_in("admin")
    snowed(ranger, 20)
    report(joined("ann"), :lynx, :old_mill, :east)
    tab = ranger.open_tab("/reports")
    tab.click("Download all")
    text = tab.downloads()[0].text()
    lines = text.lines()
    expect lines.size == 2 and lines[0].contains("Prints,Made after,Made before,Seen,By")
    expect lines[1]
      == "1,Lynx,6 Old Mill,East,Clean,2027-02-28 13:00,,2027-03-01 09:00,ann,Counted alone,no"
  })
}
