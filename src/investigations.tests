import calls { Seen }
import test_tabs { css, open_tab }
import server/scenarios { wait }
import ./account { join_by_form, joined, signed_in }
import ./gearbox { gearbox_review }
import ./main { play }
import ./people { invited }
import ./review { Review, blank_review }
import ./conclusions

with scenarios, test_tabs

test "staff open an investigation, which only they and admins can see" {
  play(() => {
    tab = invited("ann", :staff).0.open_tab("/")
    tab.click("New investigation")
    tab.type("What failed", " ")
    tab.click("Open it")
    expect tab.is_visible("Enter a title of up to 120 characters.")
    tab.type("What failed", "Tail gearbox 88")
    tab.click("Open it")
    expect tab.texts(css("h1")) == ["Tail gearbox 88"]
    tab.click("Investigations")
    expect tab.texts(css(".card h2")) == ["Tail gearbox 88"]
    expect tab.is_visible("Opened Mar 1, 2027 · Chaired by ann · Board of 1")

    expect signed_in("admin").send(Server.investigations.list()).size == 1
    expect invited("bo", :staff).0.send(Server.investigations.list()).is_empty()
  })
}

test "a newcomer is told to wait for a seat, and can't open an investigation" {
  play(() => {
    tab = open_tab("/")
    join_by_form(tab, "ann")
    expect tab.has_text(css(".empty"), "You aren't on a review board yet.")
    expect not tab.is_visible("New investigation")
    opening = Server.investigations.open(Wording { title: "Mine" })
    expect joined("bo").send(opening) fails e and e.kind is :forbidden

    tab.click("Account menu")
    tab.click("Sign out")
    expect tab.is_visible("Sign in")
  })
}

test "the chair edits the description, and that goes on the record" {
  play(() => {
    (ann, _) = invited("ann", :staff)
    id = ann.send(Server.investigations.open(Wording { title: "Gearbox" }))
    tab = ann.open_tab("/investigations/{id}")
    tab.click("Edit description")
    tab.type("What failed", "Gearbox 88")
    tab.type("What's known so far", "It seized at 212 hours.")
    tab.click("Save")
    expect tab.texts(css("h1")) == ["Gearbox 88"] and tab.is_visible("It seized at 212 hours.")

    tab.click("Record")
    expect tab.texts(css(".entry")) == [
      "Edited the description of “Gearbox 88”. The title had been “Gearbox”.",
      "Opened “Gearbox”.",
    ]
  })
}

test "the record quotes the whole of a title or a description that's replaced or cleared" {
  play(() => {
    review = blank_review()
    review.describe(Wording { title: "Gearbox", detail: "Chip light at 212 hours" })
    expect review.last_entry() == "Ann: Edited the description of “Gearbox”."
    review.find(1, :positive)
    review.describe(Wording { title: "Gearbox", detail: "Seized at 90 hours" })
    expect review.last_entry()
      == "Ann: Edited the description of “Gearbox”. The description had been: Chip light at 212 hours"
    review.describe(Wording { title: "Tail gearbox" })
    expect review.last_entry()
      == "Ann: Edited the description of “Tail gearbox”. The title had been “Gearbox”. The description had been: Seized at 90 hours"

    longest = "“é”.".repeat(1_000)
    review.describe(Wording { title: "Tail gearbox", detail: longest })
    for _ in 0..2 {
      review.describe(Wording { title: "Tail gearbox", detail: " " })
    }

    review.describe(Wording { title: "Tail gearbox" })
    expect review.open(1, "/record").texts(css(".entry"))[..3] == [
      "Edited the description of “Tail gearbox”.",
      "Edited the description of “Tail gearbox”. The description had been: {longest}",
      "Edited the description of “Tail gearbox”.",
    ]
  })
}

test "an admin can read an investigation but not edit it, and a stranger can't find it" {
  play(() => {
    wording = Wording { title: "Gearbox" }
    id = invited("ann", :staff).0.send(Server.investigations.open(wording))
    editing = Server.investigations.describe(id, Edit.of(wording, Wording { title: "Mine" }))

    admin = signed_in("admin")
    tab = admin.open_tab("/investigations/{id}")
    expect tab.is_visible("Gearbox") and not tab.is_visible("Edit description")
    expect admin.send(editing) fails e and e.message == "Only the chair can do that."

    stranger = joined("mal")
    expect stranger.send(editing) fails e and e.kind is :not_found
    expect stranger.open_tab("/investigations/{id}/record").texts(css("h1"))
      == ["There's no such investigation, or you aren't on its board."]
  })
}

test "the list says how far each investigation has got, and how many votes are owed" {
  play(() => {
    review = gearbox_review()
    review.find(2, :positive)
    tab = review.members[4].open_tab("/")
    expect tab.texts(css(".progress"))
      == ["Causes surviving: 3 of 5", "Next: Check the tooth contact pattern"]
    expect tab.count(css(".causes i")) == 5 and tab.count(css(".survives")) == 3
    expect tab.texts(css(".card .badge")) == ["2 votes to cast"]
    expect signed_in("admin").open_tab("/").count(css(".card .badge")) == 0

    survivors = Seen.of([2, 3, 4].map(cause => review.item(:cause, cause)))
    review.chair().send(Server.conclusions.conclude(review.id, survivors, "Enough."))
    tab.reload()
    expect tab.texts(css(".card .badge, .progress")) == ["Concluded", "Causes surviving: 3 of 5"]
  })
}

test "the list has the open investigations first, and the newest first among each" {
  play(() => {
    review = blank_review()
    review.conclude()
    for title in ["Tail rotor", "Mast", "Pump"] {
      wait(1m)
      id = review.chair().send(Server.investigations.open(Wording { title }))
      if title == "Pump" { Review { ..review, id }.conclude() }
    }

    expect review.chair().open_tab("/").texts(css(".card h2"))
      == ["Mast", "Tail rotor", "Pump", "Gearbox"]
  })
}
