import test_tabs { css }
import server/scenarios
import ../account { signed_in }
import ../main { play }
import ../reports { report }
import ./counting { busy_weekend }

with scenarios, test_tabs

test "the map has a pin for each animal, and a suggestion's line turns solid when it's joined" {
  play(() => {
    tab = busy_weekend().open_tab("/survey")
    expect tab.count(css(".pin")) == 5

    // The fox is just above Black Bog, and points west.
    expect tab.attribute(css(".pin.species-fox"), "transform") == "translate(520 517)"
    expect tab.attribute(css(".pin.species-fox .pointer"), "transform") == "rotate(270)"

    // The newer report at Old Mill has the slot above it, so the line starts on its left.
    mill_to_tarn = "243,323 475,312 670,272"
    expect tab.attribute(css(".route.offer"), "points") == mill_to_tarn
    tab.hover(css(".tracks-card h2"))
    expect tab.count(css(".pin.lit")) == 3
    tab.click("Join reports 1, 2, and 3")
    expect tab.count(css(".route.offer")) == 0
      and tab.attribute(css(".route"), "points") == mill_to_tarn
    expect tab.texts(css("figcaption b")) == ["3 animals"]

    tab.click("Fox: 1")
    expect tab.count(css(".pin")) == 1 and tab.count(css(".route")) == 0
    tab.click("Fox: 1")
    expect tab.count(css(".lit")) == 0
  })
}

test "a crowded marker says how many more there are, and joining them leaves one pin" {
  play(() => {
    ranger = signed_in("admin")
    for hours in 0..8 { report(ranger, :lynx, :old_mill, :east, hours_ago: hours) }
    tab = ranger.open_tab("/survey")
    expect tab.count(css(".pin")) == 6 and tab.texts(css(".more")) == ["+2 more"]
    tab.click(css("button", text: "Join"))
    expect tab.count(css(".pin")) == 1 and tab.count(css(".more")) == 0
  })
}
