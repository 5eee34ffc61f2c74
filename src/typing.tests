// What someone has typed in a dialog is only thrown away when they say so.
import test_tabs { BrowserTab, css, role }
import server/scenarios
import ./main { play }
import ./review { blank_review, convene }

with scenarios, test_tabs

// Each dialog that has a form, with its screen and the presses that open it.
table Form      | screen: Str      | presses: [Str] {
  investigation | ""               | ["Investigations", "New investigation"]
  description   | ""               | ["Edit description"]
  conclusion    | ""               | ["Conclude the investigation"]
  new_cause     | "/causes"        | ["Add cause"]
  rewording     | "/causes"        | ["Change C2", "Reword"]
  reason        | "/inspections/1" | ["See the votes on C1"]
  setting_aside | "/inspections/1" | ["Set aside"]
  finding       | "/inspections/1" | ["Enter finding"]
  correction    | "/inspections/2" | ["Correct finding"]
}

fn open(form: Form) -> BrowserTab {
  review = convene(["ann"])
  review.list(:cause, ["Oil loss", "Fatigue"])
  review.list(:inspection, ["Flow test", "Hardness"])
  review.vote(1, 1, "+")
  review.find(2, :positive)
  tab = review.open(0, form.screen)
  for target in form.presses { tab.click(target) }
  tab
}

test "a dialog that has typing in it asks before it closes" {
  play(() => {
    tab = open(Form.all[each(0..Form.all.size)])
    tab.type(css("textarea"), "An hour's work")
    tab.press("escape")
    tab.click("Keep editing")
    expect tab.value(css("textarea")) == "An hour's work"

    tab.press("escape")
    tab.click("Discard")
    expect tab.count(css("dialog")) == 0
  })
}

test "a dialog that has no typing in it just closes" {
  play(() => {
    tab = open(Form.all[each(0..Form.all.size)])
    tab.press("escape")
    expect tab.count(css("dialog")) == 0
  })
}

test "the sheet's Close asks about a reason until that's saved" {
  play(() => {
    tab = open(:reason)
    tab.type("Your reason", "The jets were dry.")
    tab.click("Close")
    tab.click("Keep editing")
    tab.click("Save reason")
    tab.click("Close")
    expect tab.count(css("dialog")) == 0
  })
}

test "taking a vote back doesn't ask about a typed reason, but quotes it in a notice" {
  play(() => {
    review = blank_review()
    review.vote(1, 1, ".+.")
    tab = review.open(1, "/inspections/1")
    tab.click("See the votes on C1")
    tab.type("Your reason", "The jets were dry.")
    tab.click("Take back my vote")
    expect review.ballots(1, 1)[1].prediction is none
    expect tab.has_text(role(:alert), "The jets were dry.")
    expect review.last_entry() == "Bo: Took back their vote of positive on C1 for I1."
  })
}
