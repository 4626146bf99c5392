import test_tabs { css }
import server/scenarios { TestClient, kill, start }
import ../share/answers { Species }
import ./account { joined, signed_in }
import ./main { play }
import ./people { invited }
import ./reports { lynx_at_mill }

with scenarios, test_tabs

pub fn correct(ranger: TestClient, number: Int, species: Species, is_set_aside: Bool = false) {
  seen = ranger.send(Server.corrections.compare(number)).reading
  corrected = Reading { answers: Answers { ..seen.answers, species }, is_set_aside, note: "" }
  _ = ranger.send(Server.corrections.save(number, Edit.of(seen, corrected)))
}

test "a ranger corrects every answer, and the walker's stay as they were" {
  play(() => {
    (ann, ranger) = (joined("ann"), signed_in("admin"))
    ann.send(Server.reports.send(lynx_at_mill, 0))
    tab = ranger.open_tab("/reports")
    tab.click("Report 1")
    tab.type("Species", "Wolf")
    tab.type("Marker", "7 Stone Bridge")
    tab.type("Heading", "West")
    tab.type("Prints", "Snowed in")
    tab.type("Note for rangers", "I went to look.")
    tab.click("Save correction")

    kill()
    start([])
    tab.reload()
    expect tab.is_visible("Report 1: Wolf at 7 Stone Bridge") and tab.is_visible("Age unknown")
    expect tab.value("Note for rangers") == "I went to look."
    expect tab.texts(css("dd")) == ["Lynx", "6 Old Mill", "East", "Clean"]
    expect ann.send(Server.reports.mine())[0].answers == lynx_at_mill
    expect ranger.send(Server.tracks.list())[0].is_corrected

    tab.click("Use the walker's answers")
    tab.click("Save correction")
    expect tab.is_visible("Report 1: Lynx at 6 Old Mill")
    expect not ranger.send(Server.tracks.list())[0].is_corrected
  })
}

test "a report that's set aside can be brought back" {
  play(() => {
    joined("ann").send(Server.reports.send(lynx_at_mill, 0))
    tab = signed_in("admin").open_tab("/reports/1")
    for standing in ["Set aside", "Counted alone"] {
      tab.click("Set it aside, so that it isn't counted")
      tab.click("Save correction")
      expect tab.is_visible(standing)
    }
  })
}

test "one ranger's correction doesn't overwrite another's unseen" {
  play(() => {
    (ranger, (other, _)) = (signed_in("admin"), invited("ingrid", :ranger))
    joined("ann").send(Server.reports.send(lynx_at_mill, 0))
    seen = ranger.send(Server.corrections.compare(1)).reading
    correct(other, 1, :fox)
    late = Edit.of(seen, Reading { ..seen, note: "A lynx for sure." })
    expect ranger.send(Server.corrections.save(1, late)) fails e and e.code == "changed_elsewhere"
    expect ranger.send(Server.corrections.save(2, late)) fails e and e.kind is :not_found
  })
}
