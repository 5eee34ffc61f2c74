// README.md's example, step by step.
import test_tabs { css, open_tab }
import server/scenarios
import ./account { sign_in_by_form }
import ./main { play }

with scenarios, test_tabs

test "the example goes from an empty server to a recommendation, and a cause ruled out" {
  play(() => {
    tab = open_tab("/")
    sign_in_by_form(tab, "admin", "a-password")
    tab.click("New investigation")
    tab.type("What failed", "Gearbox 0417")
    tab.click("Open it")

    tab.click("Causes")
    for title in ["Oil starvation", "Fatigue crack", "Misaligned shaft"] {
      tab.click("Add cause")
      tab.type("Possible cause", title)
      tab.click("Add to the list")
    }

    tab.click("Inspections")
    for title in ["Blocked oil jet", "Beach marks"] {
      tab.click("Add inspection")
      tab.type(css("input[name=title]"), title)
      tab.click("Add to the list")
    }

    tab.click(css("a[href$='/inspections/1']"))
    for vote in ["Positive, C1", "Negative, C2", "Negative, C3"] { tab.click("{vote} for I1") }
    tab.click("Inspections")
    tab.click(css("a[href$='/inspections/2']"))
    for vote in ["Positive, C2", "Negative, C3"] { tab.click("{vote} for I2") }
    tab.click("Neither on the rest (1 vote) for I2")

    tab.click("Overview")
    expect tab.texts(css(".recommendation h3 .tag, .pairs")) == ["I1", "Separates 2 of 3 pairs"]

    tab.click("Blocked oil jet")
    for press in ["Begin", "Begin it and lock the votes", "Enter finding", "Negative", "Enter it"] {
      tab.click(press)
    }

    tab.click("Overview")
    expect tab.texts(css(".ruled-out .tag, .causes small")) == ["C1", "Ruled out by I1"]
    expect tab.texts(css(".recommendation h3 .tag, .pairs")) == ["I2", "Separates 1 of 1 pair"]
  })
}
