import test_tabs { BrowserTab, css, open_blank_tab }
import time
import server/scenarios { TestClient }
import ./account { sign_in_by_form, signed_in }
import ./main { play }

with scenarios, test_tabs

// A scene starts at 09:00 on March 1.
pub fn hours_before_start(hours: Int) -> Moment {
  (time.parse("2027-03-01T09:00:00Z") else panic("that's a time")) - 1h * hours
}

// Records three hours of snow.
pub fn snowed(ranger: TestClient, hours_ago: Int) {
  ranger.send(
    Server.snowfalls.record(hours_before_start(hours_ago + 3), hours_before_start(hours_ago))
  )
}

fn record_by_form(tab: BrowserTab, began: Str, stopped: Str) {
  tab.type("It began", began)
  tab.type("It stopped", stopped)
  tab.click("Record snowfall")
}

test "a ranger records snowfalls in her own time zone, and deletes one" {
  play(() => {
    ranger = signed_in("admin")
    tab = open_blank_tab()
    tab.set_time_zone("Europe/Oslo")
    tab.visit("/snowfalls")
    sign_in_by_form(tab, "admin", "a-password")
    record_by_form(tab, "2027-02-28T22:00", "2027-03-01T04:30")
    record_by_form(tab, "2027-02-20T10:00", "2027-02-20T12:00")
    expect tab.texts(css(".list b")) == ["Stopped Mar 1, 4:30 AM", "Stopped Feb 20, 12:00 PM"]
    expect tab.is_visible("Began Feb 28, 2027, 10:00 PM, and fell for 6h 30m")
    expect ranger.send(Server.snowfalls.list())[0].began == hours_before_start(12)

    tab.click("Delete the snowfall of Mar 1, 4:30 AM")
    tab.click("Delete it")
    expect tab.texts(css(".list b")) == ["Stopped Feb 20, 12:00 PM"]
  })
}

test "a snowfall that can't be right is refused, with the reason" {
  play(() => {
    ranger = signed_in("admin")
    snowed(ranger, 2)
    tab = ranger.open_tab("/snowfalls")
    for (began, stopped, reason) in [
      ("2027-02-28T10:00", "2027-02-28T10:00", "has to stop after it begins"),
      ("2027-03-01T08:00", "2027-03-01T09:30", "still to come"),
      ("2026-02-28T10:00", "2027-02-28T12:00", "over two weeks"),
      ("2027-03-01T06:00", "2027-03-01T08:00", "overlaps"),
      ("2027-03-01T01:00", "2027-03-01T08:00", "overlaps"),
    ] {
      record_by_form(tab, began, stopped)
      expect tab.has_text(css("form"), reason)
    }

    expect ranger.send(Server.snowfalls.list()).size == 1
  })
}

test "a screen that's behind can't delete a snowfall that has been put right" {
  play(() => {
    ranger = signed_in("admin")
    snowed(ranger, 2)
    seen = copy ranger.send(Server.snowfalls.list())[0]
    ranger.send(Server.snowfalls.delete(seen.began, seen.stopped))
    ranger.send(Server.snowfalls.record(seen.began, seen.stopped + 1h))
    expect ranger.send(Server.snowfalls.delete(seen.began, seen.stopped)) fails e
      and e.kind is :not_found
  })
}
