import test_tabs { css, open_tab }
import server/scenarios
import ./account { join_by_form, joined, signed_in }
import ./main { play }
import ./people { invited }

with scenarios, test_tabs

test "staff open an investigation, which only they and admins can see" {
  play(() => {
    tab = invited("ann", :staff).0.open_tab("/")
    tab.click("New investigation")
    tab.type("What failed", " ")
    tab.click("Open it")
    expect tab.is_visible("Enter a title of up to 120 characters.")
    tab.type("What failed", "Tail gearbox 88")
    tab.click("Open it")
    expect tab.texts(css(".card h2")) == ["Tail gearbox 88"]
    expect tab.is_visible("Opened Mar 1, 2027 · Chaired by ann · Board of 1")

    expect signed_in("admin").send(Server.investigations.list()).size == 1
    expect invited("bo", :staff).0.send(Server.investigations.list()).is_empty()
  })
}

test "a newcomer is told to wait for a seat, and can't open an investigation" {
  play(() => {
    tab = open_tab("/")
    join_by_form(tab, "ann")
    expect tab.has_text(css(".empty"), "You aren't on a review board yet.")
    expect not tab.is_visible("New investigation")
    opening = Server.investigations.open(Wording { title: "Mine" })
    expect joined("bo").send(opening) fails e and e.kind is :forbidden

    tab.click("Account menu")
    tab.click("Sign out")
    expect tab.is_visible("Sign in")
  })
}
