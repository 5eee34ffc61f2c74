import test_tabs { css }
import server/scenarios
import ./gearbox { gearbox_review }
import ./main { play }
import ./review { convene }

with scenarios, test_tabs

test "an inspection that's set aside isn't recommended until it's brought back" {
  play(() => {
    tab = gearbox_review().open(0, "/inspections/2")
    tab.click(css("button", text: "Set aside"))
    tab.type("Why it won't be made", "The fracture face is smeared.")
    tab.click("Set it aside")
    expect tab.has_text(css(".alert"), "The fracture face is smeared.")
    expect not tab.is_visible("Positive, C1 for I2") and not tab.is_visible("Enter finding")
    tab.click("Overview")
    expect tab.texts(css(".recommendation h3 .tag")) == ["I1"]
    expect tab.texts(css(".dispute .tag")) == ["C4", "I1", "C5", "I3"]
    expect tab.has_text(css(".blind-spots"), "C1 from C4, C2 from C5, C3 from C5, or C4 from C5.")

    tab.back()
    tab.click("Bring back")
    tab.click("Overview")
    expect tab.texts(css(".recommendation h3 .tag")) == ["I2"]
  })
}

test "only the chair sets an inspection aside, and then it takes no vote or finding" {
  play(() => {
    review = convene(["ann", "bo"])
    (id, bo) = (review.id, review.members[1])
    review.list(:cause, ["Oil loss"])
    review.list(:inspection, ["Flow test"])
    setting_aside = Server.set_aside.add(id, review.seen(:inspection, 1), "No rig")
    expect bo.send(setting_aside) fails e and e.kind is :forbidden
    review.chair().send(setting_aside)
    expect bo.send(Server.set_aside.bring_back(id, 1)) fails e and e.kind is :forbidden
    expect review.vote(1, 1, ".+") fails e and e.message == "This inspection has been set aside."
    expect review.find(1, :positive) fails e
      and e.message == "Bring this inspection back before entering its finding."

    review.chair().send(Server.set_aside.bring_back(id, 1))
    review.find(1, :positive)
    expect review.chair().send(setting_aside) fails e
      and e.message == "This inspection's finding is already in."
  })
}
