import test_tabs { css, role }
import server/scenarios { becomes_true }
import ./account { signed_in }
import ./gearbox { gearbox_review }
import ./main { play }
import ./people { id_of, invited, yet_to_accept }
import ./review { convene, one_cell_review }
import ./findings

with scenarios, test_tabs

test "the chair seats someone, whose list then has the investigation" {
  play(() => {
    review = convene(["ann"])
    (bo, _) = (invited("bo").0.open_tab("/"), invited("cy"))
    tab = review.open(0, "/board")
    tab.type("People to seat", "bo@")
    expect tab.texts(role(:option)) == ["bo (bo@example.com)"]
    tab.click(role(:option))
    tab.click("Seat them")
    expect tab.texts(css(".name")) == ["ann", "bo"]
    expect review.last_entry() == "ann: Seated bo."
    expect becomes_true(15s, () => bo.is_visible("Gearbox"))
  })
}

test "someone who can't sign in isn't offered, seated or made chair" {
  play(() => {
    (review, admin, (_, cy)) = (convene(["ann", "bo"]), signed_in("admin"), invited("cy"))
    (di, _) = yet_to_accept("di")
    for leaver in [cy, review.ids[1]] { admin.send(Server.people.set_disabled(leaver, true)) }

    chair = review.chair()
    expect chair.send(Server.board.candidates(review.id)).map(it => it.name) == ["Admin"]
    refusal = "That person has no account that they can sign in to."
    for person in [cy, di, "nobody"] {
      expect chair.send(Server.board.seat(review.id, [person])) fails e and e.message == refusal
    }

    expect chair.send(Server.board.hand_over(review.id, review.ids[1])) fails e
      and e.message == refusal
  })
}

test "a member can step down, but can't otherwise change the board" {
  play(() => {
    review = convene(["ann", "bo", "cy"])
    (id, bo) = (review.id, review.members[1])
    expect bo.send(Server.board.candidates(id)) fails e and e.kind is :forbidden
    expect bo.send(Server.board.seat(id, [invited("di").1])) fails e and e.kind is :forbidden
    expect bo.send(Server.board.unseat(id, review.ids[2])) fails e and e.kind is :forbidden
    expect bo.send(Server.board.hand_over(id, review.ids[1])) fails e and e.kind is :forbidden

    tab = review.open(1, "/board")
    expect tab.texts(css("main button")) == ["Step down"]
    tab.click("Step down")
    tab.click("Yes")
    expect tab.address() == "/" and not tab.is_visible("Gearbox")
    expect bo.send(Server.record.lines(id)) fails e and e.kind is :not_found
    expect review.last_entry() == "bo: Stepped down."
  })
}

test "the chair has to hand over before leaving" {
  play(() => {
    review = convene(["ann", "bo"])
    expect review.chair().send(Server.board.unseat(review.id, review.ids[0])) fails e
      and e.message == "The chair has to hand over before leaving the board."
    expect review.chair().send(Server.board.hand_over(review.id, invited("cy").1)) fails e
      and e.message == "The chair has to be on the board."

    tab = review.open(0, "/board")
    tab.click("Make bo chair")
    tab.click("Hand over")
    expect tab.texts(css(".name")) == ["bo", "ann"]
    expect tab.texts(css("main button")) == ["Step down"]
  })
}

test "an admin replaces a chair who has left" {
  play(() => {
    review = convene(["ann", "bo"])
    tab = signed_in("admin").open_tab("/investigations/{review.id}/board")
    tab.click("Make bo chair")
    tab.click("Hand over")
    tab.click("Remove ann")
    tab.click("Yes")
    expect tab.texts(css(".name")) == ["bo"]
  })
}

test "the board's screen shows who has votes to cast, and how many it takes to agree" {
  play(() => {
    tab = gearbox_review().open(1, "/board")
    expect tab.is_visible("A prediction is agreed once it has 4 votes.")
    expect tab.texts(css(".owed")) == [
      "2 votes to cast", "1 vote to cast", "No votes to cast", "2 votes to cast", "5 votes to cast",
    ]
  })
}

// ## Nobody overrules the board by changing it

test "a chair can't rule a cause out alone by taking the others off" {
  play(() => {
    review = one_cell_review(["Ann", "Bo", "Cy", "Di", "Ed"])
    review.vote(1, 1, "+....")
    for other in review.ids[1..] {
      _ = review.chair().post_call(Server.board.unseat(review.id, other))
    }

    review.find(1, :negative)
    expect review.surviving() == "C1"
  })
}

test "a chair who is outvoted can't keep a cause by seating someone" {
  play(() => {
    review = one_cell_review(["Ann", "Bo", "Cy"])
    review.vote(1, 1, "-++")
    _ = review.chair().post_call(Server.board.seat(review.id, [invited("Di").1]))
    review.find(1, :negative)
    expect review.surviving() == ""
  })
}

test "an admin can't take the chair and remove a unanimous board" {
  play(() => {
    (review, admin) = (one_cell_review(["Ann", "Bo", "Cy"]), signed_in("admin"))
    (id, admin_id) = (review.id, id_of(admin, "admin"))
    review.vote(1, 1, "+++")
    entering = Server.findings.enter(id, review.seen(:inspection, 1), :negative, "")
    _ = admin.post_call(Server.board.seat(id, [admin_id]))
    _ = admin.post_call(Server.board.hand_over(id, admin_id))
    for member in review.ids { _ = admin.post_call(Server.board.unseat(id, member)) }

    // Whichever of them has the chair enters the finding.
    for person in [copy admin, review.chair()] { _ = person.post_call(entering) }
    expect admin.send(Server.matrix.get(id)).causes.map(it => it.survives) == [false]
  })
}
