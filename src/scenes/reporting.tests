import test_tabs { BrowserTab, css }
import server/scenarios { wait }
import ../../share/answers { Answers }
import ../account { joined, sign_in_by_form }
import ../main { play }
import ../reports { lynx_at_mill }

with scenarios, test_tabs

fn choose(tab: BrowserTab, labels: [Str]) {
  for label in labels {
    tab.click(label)
    wait(1s)
  }
}

fn describe_lynx(tab: BrowserTab) { choose(tab, ["6 Old Mill", "Lynx", "East", "Clean"]) }

test "a track is reported in five presses, and the next report starts blank" {
  play(() => {
    ann = joined("ann")
    tab = ann.open_tab("/")
    choose(tab, ["11 Black Bog on the map", "Wolf", "Southwest", "Snowed in", "Send report"])
    expect tab.is_visible("Thank you")
    expect ann.send(Server.reports.mine()).map(it => it.answers)
      == [Answers { marker: :black_bog, species: :wolf, heading: :southwest, prints: :snowed_in }]
    tab.click("Report another track")
    expect tab.texts(css(".progress b")) == ["–", "–", "–", "–"]
  })
}

test "a glove's second tap stays on the same question" {
  play(() => {
    tab = joined("ann").open_tab("/report")
    tab.click("6 Old Mill")
    wait(200ms)
    choose(tab, ["6 Old Mill"])
    expect tab.is_visible("Which footprint matches?")
    expect tab.texts(css(".progress b")) == ["No. 6", "–", "–", "–"]
  })
}

test "an answer and the time can be changed before sending" {
  play(() => {
    tab = joined("ann").open_tab("/report")
    describe_lynx(tab)
    expect tab.is_disabled("An hour later")
    choose(tab, ["An hour earlier", "An hour earlier", "An hour earlier", "An hour later"])
    choose(tab, ["Print: Lynx", "Fox"])
    expect tab.is_visible("Fox at 6 Old Mill") and tab.is_visible("7:00 AM")
    choose(tab, ["Send report", "See my reports"])
    expect tab.is_visible("Fox at 6 Old Mill") and tab.is_visible("Seen Mar 1, 2027, 7:00 AM")
  })
}

test "with no signal, a report keeps its answers and its time until it can be sent" {
  play(() => {
    tab = joined("ann").open_tab("/report")
    tab.set_network(:offline)
    describe_lynx(tab)
    tab.click("Send report")
    wait(2h)
    expect tab.has_text(css("main"), "There's no signal.")
    tab.set_network(:ok)
    tab.reload()
    choose(tab, ["Send report", "See my reports"])
    expect tab.texts(css(".own-report small")) == ["Seen Mar 1, 2027, 9:00 AM"]
  })
}

test "a report is saved once, whatever the network does" {
  play(() => {
    ann = joined("ann")
    tab = ann.open_tab("/report")
    describe_lynx(tab)
    tab.set_network(each(:lost_request(1), :lost_reply(1), :repeat(5s)))
    tab.click("Send report")
    wait(45s)
    expect tab.is_visible("Thank you")
    expect ann.send(Server.reports.mine()).map(it => it.answers) == [lynx_at_mill]
  })
}

test "a report that was left for over a week is refused, and can be thrown away" {
  play(() => {
    tab = joined("ann").open_tab("/report")
    describe_lynx(tab)
    wait(169h)
    tab.click("Send report")
    expect tab.has_text(css("main"), "That was over a week ago")
    tab.click("Start over")
    expect tab.is_visible("Which marker is nearest?")
  })
}

test "an unsent report isn't shown to the next person who signs in on that phone" {
  play(() => {
    (tab, _) = (joined("ann").open_tab("/report"), joined("bo"))
    describe_lynx(tab)
    choose(tab, ["Account", "Sign out"])
    sign_in_by_form(tab, "bo", "a-password")
    expect tab.texts(css(".progress b")) == ["–", "–", "–", "–"]
  })
}

test "two tracks side by side are two reports" {
  play(() => {
    ann = joined("ann")
    tab = ann.open_tab("/report")
    for _ in 0..2 {
      describe_lynx(tab)
      choose(tab, ["Send report", "Report another track"])
    }

    expect ann.send(Server.reports.mine()).size == 2
  })
}

test "a report whose reply never came is saved once, though it's sent again hours later" {
  play(() => {
    ann = joined("ann")
    tab = ann.open_tab("/report")
    describe_lynx(tab)
    tab.set_network(:lost_reply(99))
    tab.click("Send report")
    wait(2h)
    expect ann.send(Server.reports.mine()).size == 1
    tab.set_network(:ok)
    tab.reload()
    tab.click("Send report")
    expect tab.is_visible("Thank you") and ann.send(Server.reports.mine()).size == 1
  })
}

test "a marker's button is at its place on the map, and each arrow points its own way" {
  play(() => {
    tab = joined("ann").open_tab("/report")
    place = tab.attribute("11 Black Bog on the map", "style") else ""
    expect place.contains("left: 65%") and place.contains("top: 86%")

    choose(tab, ["11 Black Bog", "Lynx"])
    expect tab.texts(css(".compass button")).join(" ")
      == "Northwest North Northeast West Can't tell East Southwest South Southeast"
    for (position, degrees) in [
      (1, 315), (2, 0), (3, 45), (4, 270), (6, 90), (7, 225), (8, 180), (9, 135),
    ] {
      arrow = css(".compass button:nth-of-type({position}) .arrow")
      expect tab.attribute(arrow, "style") == "rotate: {degrees}deg;"
    }
  })
}
