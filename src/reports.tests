import tasks
import test_tabs { css }
import server/scenarios { TestClient, anonymous, kill, start, wait }
import ../share/answers { Heading, Prints, Species }
import ../share/valley { Marker }
import ./account { joined }
import ./main { play }

pub const lynx_at_mill = Answers {
  marker: :old_mill,
  species: :lynx,
  heading: :east,
  prints: :clean,
}

pub fn report(
  walker: TestClient,
  species: Species,
  marker: Marker,
  heading: Heading,
  prints: Prints = :clean,
  hours_ago: Int = 0,
) {
  walker.send(Server.reports.send(Answers { marker, species, heading, prints }, hours_ago * 60))
}

test "a walker sees their own reports, newest first, and nobody else's" with scenarios, test_tabs {
  play(() => {
    (ann, bo) = (joined("ann"), joined("bo"))
    report(ann, :lynx, :old_mill, :east, hours_ago: 2)
    report(bo, :wolf, :black_bog, :north)
    report(ann, :unknown, :windy_gap, :unknown, prints: :snowed_in)
    tab = ann.open_tab("/my-reports")
    expect tab.texts(css(".own-report h2"))
      == ["Unknown animal at 1 Windy Gap", "Lynx at 6 Old Mill"]
    expect tab.count(css(".own-report .footprint.species-lynx")) == 1
    expect tab.texts(css(".own-report p"))
      == ["Heading unknown, snowed in", "Heading east, clean prints"]
    expect tab.texts(css(".own-report small"))
      == ["Seen Mar 1, 2027, 9:00 AM", "Seen Mar 1, 2027, 7:00 AM"]
  })
}

test "a visitor can't send or read reports" with scenarios {
  play(() => {
    expect anonymous().send(Server.reports.send(lynx_at_mill, 0)) fails e and e.kind is :signed_out
    expect anonymous().send(Server.reports.mine()) fails e and e.kind is :signed_out
  })
}

test "a report that's sent again an hour later, after a restart, is saved once" with scenarios {
  play(() => {
    ann = joined("ann")
    ann.send(Server.reports.send(lynx_at_mill, 0))
    kill()
    start([])
    wait(1h)
    ann.send(Server.reports.send(lynx_at_mill, 60))
    expect ann.send(Server.reports.mine()).size == 1
    ann.send(Server.reports.send(lynx_at_mill, 0))
    expect ann.send(Server.reports.mine()).size == 2
  })
}

test "five skiers report the same lynx at once, and each report is kept" with scenarios {
  play(() => {
    skiers = ["ann", "bo", "cy", "di", "ed"].map(name => joined(name))
    _ = tasks.map_index(skiers.size, i => skiers[i].post_call(Server.reports.send(lynx_at_mill, 0)))
    for skier in skiers { expect skier.send(Server.reports.mine()).size == 1 }
  })
}

test "a walker's 61st report in a day has to wait" with scenarios {
  play(() => {
    ann = joined("ann")
    for hours in 1..=60 { report(ann, :hare, :old_mill, :east, hours_ago: hours) }
    expect ann.send(Server.reports.send(lynx_at_mill, 0)) fails e and e.message.contains("tomorrow")
    joined("bo").send(Server.reports.send(lynx_at_mill, 0))
    wait(24h)
    ann.send(Server.reports.send(lynx_at_mill, 0))
  })
}

test "a walker takes a report back, and can send it again" with scenarios, test_tabs {
  play(() => {
    (ann, bo) = (joined("ann"), joined("bo"))
    bo.send(Server.reports.send(lynx_at_mill, 0))
    ann.send(Server.reports.send(lynx_at_mill, 0))
    tab = ann.open_tab("/my-reports")
    tab.click("Take back Lynx at 6 Old Mill")
    tab.click("Keep it")
    expect not tab.is_visible("Taken back")
    tab.click("Take back Lynx at 6 Old Mill")
    tab.click("Take it back")
    expect tab.is_visible("Taken back")
    expect not bo.send(Server.reports.mine())[0].is_withdrawn
    expect ann.send(Server.reports.withdraw(1)) fails e and e.kind is :not_found

    ann.send(Server.reports.send(lynx_at_mill, 0))
    expect ann.send(Server.reports.mine()).map(it => it.is_withdrawn) == [false, true]
  })
}
