import test_tabs { css, role }
import server/scenarios { becomes_true, kill, start, wait }
import ./account { signed_in }
import ./main { play }
import ./people { id_of, invited }
import ./races { race }
import ./review { Review, convene, one_cell_review }
import ./board
import ./conclusions
import ./investigations
import ./people
import ./matrix

with scenarios, test_tabs

const three: [Str] = ["Ann", "Bo", "Cy"]
const five: [Str] = ["Ann", "Bo", "Cy", "Di", "Ed"]
const not_waiting = "That request is no longer waiting. The record says how it ended."

fn board_of(review: Review) -> Text {
  signed_in("admin").send(Server.board.seats(review.id)).seats.map(it => it.name).join(" ")
}

// As in "1 of 2".
fn progress(review: Review) -> Text {
  request = review.waiting() else return "nothing is waiting"
  "{request.approving} of {request.needed}"
}

fn disable(people: [Text], is_disabled: Bool = true) {
  for person in people {
    signed_in("admin").send(Server.people.set_disabled(person, is_disabled))
  }
}

test "a waiting request refuses a second one, and holds up no finding" {
  play(() => {
    review = one_cell_review(five)
    review.vote(1, 1, "+....")
    review.chair().send(Server.board.unseat(review.id, review.ids[1]))
    expect progress(review) == "1 of 4"
    expect review.last_entry() == "Ann: Asked to take Bo off the board."
    expect review.chair().send(Server.board.unseat(review.id, review.ids[2])) fails e
      and e.message == "Another request is still waiting for the board's approval."

    review.find(1, :negative)
    expect review.matrix().inspections[0].cells[0].tally.board_size == 5
    expect review.surviving() == "C1"
  })
}

test "a request outlasts a restart, and shows its newcomer nothing until it takes effect" {
  play(() => {
    (review, (di, di_id)) = (one_cell_review(three), invited("Di"))
    review.vote(1, 1, "-++")
    review.chair().send(Server.board.seat(review.id, [di_id]))
    expect progress(review) == "1 of 2"
    expect di.send(Server.investigations.list()).is_empty()
    expect di.send(Server.matrix.get(review.id)) fails e and e.kind is :not_found
    expect di.send(Server.board_changes.waiting(review.id)) fails e and e.kind is :not_found
    review.find(1, :negative)
    expect review.surviving() == ""

    kill()
    start([])
    expect progress(review) == "1 of 2"
    review.approve([1])
    expect board_of(review) == "Ann Bo Cy Di" and review.surviving() == ""
    expect review.last_entry()
      == "Bo: Ann's request to seat Di took effect. Approved: Ann, Bo. Couldn't sign in: nobody."
  })
}

test "only members approve, each once, and a request lapses when one steps down" {
  play(() => {
    (review, admin) = (one_cell_review(three), signed_in("admin"))
    admin.send(Server.board.seat(review.id, [id_of(admin, "admin")]))
    expect progress(review) == "0 of 2"
    approving = Server.board_changes.approve(review.id, review.seen_request())
    expect admin.send(approving) fails e and e.message == "Only the board's members can do that."
    review.approve([0, 0])
    expect progress(review) == "1 of 2"

    review.members[2].send(Server.board.unseat(review.id, review.ids[2]))
    expect review.last_entries(2)
      == ["Cy: Stepped down.", "Cy: Admin's request to seat Admin lapsed."]
    expect review.members[1].send(approving) fails e and e.message == not_waiting
    expect board_of(review) == "Ann Bo"
  })
}

test "an approval or a withdrawal is only for the request that was on screen" {
  play(() => {
    (review, (_, di), (_, ed)) = (one_cell_review(three), invited("Di"), invited("Ed"))
    (id, ann, bo) = (review.id, review.chair(), review.members[1])
    ann.send(Server.board.seat(id, [di]))
    first = review.seen_request()
    expect bo.send(Server.board_changes.withdraw(id, first)) fails e and e.kind is :forbidden
    ann.send(Server.board_changes.withdraw(id, first))
    expect review.last_entry() == "Ann: Withdrew Ann's request to seat Di."

    ann.send(Server.board.seat(id, [each(ed, di)]))
    expect bo.send(Server.board_changes.approve(id, first)) fails e and e.message == not_waiting
    expect ann.send(Server.board_changes.withdraw(id, first)) fails e and e.message == not_waiting
    expect board_of(review) == "Ann Bo Cy" and progress(review) == "1 of 2"
  })
}

// Cy's approval is refused for this reason, which the screens give too.
fn expect_blocked(review: Review, reason: Str) {
  expect review.approve([2]) fails e and e.message == reason
  shown = review.members[2].send(Server.board_changes.waiting(review.id)) else never
  expect shown.refusal == reason and not shown.may_approve
}

test "the chair's request to take someone off isn't approved once they've voted" {
  play(() => {
    review = one_cell_review(three)
    review.chair().send(Server.board.unseat(review.id, review.ids[1]))
    review.vote(1, 1, ".+.")
    expect_blocked(
      review,
      "Ann could no longer ask for this. Someone who has voted can only step down, or be removed by an admin.",
    )
    expect board_of(review) == "Ann Bo Cy"
  })
}

type Upset = chair_hands_over | asker_demoted | asker_disabled | newcomer_disabled | leaver_is_chair

test "nor is any request that its asker could no longer make" {
  play(() => {
    (review, (_, di), (root, root_id)) =
      (one_cell_review(three), invited("Di"), invited("Root", :admin))
    (id, ann, bo_id, upset) = (review.id, review.chair(), review.ids[1], each(0..Upset.all.size))
    only_chair = "Only the chair or an admin can change the board."
    (asker, reason): (Str, Str) = match Upset.all[upset] {
      :chair_hands_over => {
        ann.send(Server.board.seat(id, [di]))
        ann.send(Server.board.hand_over(id, bo_id))
        ("Ann", only_chair)
      }
      :asker_demoted => {
        root.send(Server.board.seat(id, [di]))
        signed_in("admin").send(Server.people.set_role(root_id, :staff))
        ("Root", only_chair)
      }
      :asker_disabled => {
        root.send(Server.board.seat(id, [di]))
        disable([root_id])
        ("Root", "Their account is disabled.")
      }
      :newcomer_disabled => {
        ann.send(Server.board.seat(id, [di]))
        disable([di])
        ("Ann", "Only someone who can sign in is seated.")
      }
      :leaver_is_chair => {
        root.send(Server.board.unseat(id, bo_id))
        ann.send(Server.board.hand_over(id, bo_id))
        ("Root", "The chair has to hand over before leaving the board.")
      }
    }

    expect_blocked(review, "{asker} could no longer ask for this. {reason}")
  })
}

test "only those who can sign in are counted, and an admin acts alone if nobody can" {
  play(() => {
    (review, (_, flo), admin) = (one_cell_review(five), invited("Flo"), signed_in("admin"))
    disable(review.ids[3..])
    review.chair().send(Server.board.unseat(review.id, review.ids[4]))
    expect progress(review) == "1 of 2"
    review.approve([1])
    expect review.last_entry()
      == "Bo: Ann's request to take Ed off the board took effect. Approved: Ann, Bo. Couldn't sign in: Di, Ed."
    tally = review.matrix().inspections[0].cells[0].tally
    expect (tally.needed, tally.board_size) == (3, 4)

    disable(review.ids[..3])
    admin.send(Server.board.seat(review.id, [flo]))
    expect review.last_entries(2) == [
      "Admin: Asked to seat Flo.",
      "Admin: Admin's request to seat Flo took effect. Approved: nobody. Couldn't sign in: Ann, Bo, Cy, Di.",
    ]
    admin.send(Server.board.hand_over(review.id, flo))
    expect board_of(review) == "Flo Ann Bo Cy Di"
  })
}

test "the board changes at once until an inspection is listed, and never again" {
  play(() => {
    review = convene(three)
    (id, ann, cy) = (review.id, review.chair(), review.ids[2])
    review.list(:cause, ["Oil loss"])
    ann.send(Server.board.unseat(id, cy))
    expect review.last_entry() == "Ann: Took Cy off the board."

    review.list(:inspection, ["Flow test"])
    review.remove(:inspection, 1)
    if each(false, true) {
      ann.send(Server.conclusions.conclude(id, Seen.of([review.item(:cause, 1)]), "Enough"))
    }

    ann.send(Server.board.seat(id, [cy]))
    expect progress(review) == "1 of 2" and board_of(review) == "Ann Bo"
    review.approve([1])
    expect board_of(review) == "Ann Bo Cy"
  })
}

test "several people are seated by one request, which leaves out those already there" {
  play(() => {
    (review, (_, di), (_, ed)) = (one_cell_review(three), invited("Di"), invited("Ed"))
    review.chair().send(Server.board.seat(review.id, [review.ids[1]]))
    expect progress(review) == "nothing is waiting"
    review.chair().send(Server.board.seat(review.id, [di, review.ids[1], ed, di]))
    expect review.last_entry() == "Ann: Asked to seat Di, Ed."
    review.approve([2])
    expect board_of(review) == "Ann Bo Cy Di Ed"
  })
}

test "approvals that arrive together are each counted, and carry a request out once" {
  play(() => {
    review = one_cell_review(five)
    review.chair().send(Server.board.seat(review.id, [invited("Flo").1]))
    approving = Server.board_changes.approve(review.id, review.seen_request())
    statuses = race(review.members[1..].map(it => it.new_call(approving)))
    expect statuses.sorted() == [200, 200, 200, 400]
    expect board_of(review) == "Ann Bo Cy Di Ed Flo"
    expect review.last_entries(2)[0] == "Ann: Asked to seat Flo."
  })
}

test "if the last approval races a withdrawal, just one of the two happens" {
  play(() => {
    review = one_cell_review(three)
    review.chair().send(Server.board.seat(review.id, [invited("Di").1]))
    (id, seen) = (review.id, review.seen_request())
    statuses = race([
      review.members[1].new_call(Server.board_changes.approve(id, seen)),
      review.chair().new_call(Server.board_changes.withdraw(id, seen)),
    ])
    expect statuses.sorted() == [200, 400]
    expect board_of(review) == if statuses[0] == 200 { "Ann Bo Cy Di" } else { "Ann Bo Cy" }
  })
}

// ## The page

test "the chair asks on the Board screen, and a member approves on either screen" {
  play(() => {
    (review, _) = (one_cell_review(three), invited("Di"))
    ann = review.open(0, "/board")
    ann.type("People to seat", "di@")
    ann.click(role(:option))
    ann.click("Ask to seat them")
    expect ann.texts(css(".name")) == ["Ann", "Bo", "Cy"]
    expect ann.texts(css("main button")) == ["Withdraw request", "Make chair", "Make chair"]

    bo = review.open(1, each("", "/board"))
    expect bo.texts(css(".request :is(h2, li, p, button)")) == [
      "Ann asks the board to seat",
      "Di (di@example.com)",
      "Approved by Ann. It has 1 of the 2 approvals needed, so 1 more must approve.",
      "Approve",
    ]
    bo.click("Approve")
    expect bo.count(css(".request")) == 0 and board_of(review) == "Ann Bo Cy Di"
    expect becomes_true(15s, () => ann.count(css(".request")) == 0)
  })
}

test "a press on Approve doesn't count for a request that has replaced the one on screen" {
  play(() => {
    (review, (_, di), (_, ed)) = (one_cell_review(three), invited("Di"), invited("Ed"))
    review.chair().send(Server.board.seat(review.id, [di]))
    (ann, bo, is_up_to_date) = (review.open(0), review.open(1), each(false, true))
    ann.click("Withdraw request")
    review.chair().send(Server.board.seat(review.id, [ed]))
    if is_up_to_date { wait(5s) }
    expect bo.has_text(css(".concerned"), if is_up_to_date { "Ed" } else { "Di" })

    bo.click("Approve")
    expect board_of(review) == "Ann Bo Cy"
    expect bo.screen().contains(if is_up_to_date { "changed" } else { not_waiting })
  })
}

test "a member whose approval takes them off the board is sent to their list" {
  play(() => {
    review = one_cell_review(three)
    ann = review.open(0, "/board")
    ann.click("Remove Bo")
    ann.click("Yes")
    bo = review.open(1)
    expect bo.texts(css(".request :is(h2, li)"))
      == ["Ann asks the board to remove", "Bo (bo@example.com)"]
    bo.click("Approve")
    expect bo.address() == "/" and board_of(review) == "Ann Cy"
  })
}

test "the page says why a request can't be approved" {
  play(() => {
    review = one_cell_review(three)
    review.chair().send(Server.board.unseat(review.id, review.ids[1]))
    review.vote(1, 1, ".+.")
    cy = review.open(2)
    expect cy.has_text(css(".refused"), "Ann could no longer ask for this.")
    expect not cy.is_visible("Approve")
  })
}

test "a request that's left with enough approvals takes effect at the next press" {
  play(() => {
    review = one_cell_review(five)
    review.chair().send(Server.board.seat(review.id, [invited("Flo").1]))
    review.approve([1, 2])
    disable(review.ids[2..])
    bo = review.open(1)
    expect bo.texts(css(".request p")) == [
      "Approved by Ann, Bo, and Cy. That's enough now that fewer can sign in. It takes effect when any member presses Approve.",
      "Not counted, since they can't sign in: Cy, Di, and Ed.",
    ]
    bo.click("Approve")
    expect board_of(review) == "Ann Bo Cy Di Ed Flo"
  })
}

test "an admin is told when no member can sign in to approve" {
  play(() => {
    (review, admin) = (one_cell_review(three), signed_in("admin"))
    admin.send(Server.board.seat(review.id, [invited("Di").1]))
    disable(review.ids)
    expect admin.open_tab("/investigations/{review.id}").texts(css(".request :is(p, button)")) == [
      "Nobody has approved yet. No member can sign in, so an admin can withdraw it and make the change at once.",
      "Withdraw request",
    ]
  })
}

test "the list tells a member that their approval is wanted, until they've given it" {
  play(() => {
    (review, wanted) = (one_cell_review(five), "Your approval is wanted")
    review.chair().send(Server.board.unseat(review.id, review.ids[4]))
    review.approve([1])
    everyone = review.members + [signed_in("admin")]
    expect everyone.map(it => it.open_tab("/").is_visible(wanted))
      == [false, false, true, true, true, false]
  })
}

test "a waiting request fits a small phone, wherever it's shown" {
  play(() => {
    review = one_cell_review(three)
    review.chair().send(Server.board.seat(review.id, [invited("W".repeat(60)).1]))
    tab = review.open(1)
    tab.resize(320, 640)
    for address in ["/", "/investigations/{review.id}", "/investigations/{review.id}/board"] {
      tab.visit(address)
      expect not tab.overflows_horizontally(css("html"))
    }
  })
}
