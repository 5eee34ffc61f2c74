import calls { Edit, Seen }
import server/access_test { Customer }
import server/request_search
import server/scenarios { anonymous }
import server/two_worlds
import ../share/terms { Kind, Outcome }
import ./account { joined, signed_in }
import ./main { play }
import ./people { invited, yet_to_accept }
import ./review { Review, convene }
import ./roles { Role }
import ./rows { Wording }
import ./investigations
import ./blanks
import ./board
import ./board_changes
import ./votes
import ./findings
import ./set_aside
import ./conclusions

// This fails if a user can see or change what's another's, or use what's only for staff. It finds
// each export by itself.
test "each route keeps users apart" with scenarios {
  set_time_limit(5m)
  access_test.run(play, set_up_users, [
    :shared("/_calls/account/join"),
    :shared("/_calls/reset/*"),
    // A chair may seat anyone who has an account.
    :shared_reply("/_calls/board/candidates"),
    :shared_input("/_calls/board/seat", "people"),
  ])
}

// The test above lets a `:shared` route send anything. This one plays a scene twice, changing only
// a secret, and fails if any route then sends an outsider something different.
test "only staff can tell what a member's email address is" with scenarios {
  set_time_limit(5m)
  two_worlds.run(play, worlds => {
    (admin, (bo, _)) = (signed_in("admin"), invited("bo"))
    _ = worlds.secretly_either(
      owner: admin,
      outsiders: [bo, anonymous()],
      () => admin.post_call(Server.people.invite("Ann", "ann@example.com", :member)),
      () => admin.post_call(Server.people.invite("Ann", "amy@example.com", :member)),
    )
  })
}

test "someone who isn't on a board can't tell how it voted or what was found" with scenarios {
  set_time_limit(5m)
  two_worlds.run(play, worlds => {
    review = convene(["ann", "bo"])
    review.list(:cause, ["Oil loss"])
    review.list(:inspection, ["Flow test"])
    review.members[1].send(Server.board.unseat(review.id, review.ids[1]))
    outsiders = [copy review.members[1], invited("cy", :staff).0, anonymous()]
    concluding =
      Server.conclusions.conclude(review.id, Seen.of([review.item(:cause, 1)]), "A guess")
    pressing = Server.blanks.vote_neither(review.id, review.blanks(:inspection, 1, [1]))
    _ = worlds.secretly(owner: review.chair(), outsiders: outsiders, () => {
      review.vote(1, 1, "-")
      review.chair().post_call(
        Server.findings.enter(review.id, review.seen(:inspection, 1), :positive, "Blocked")
      )
    })

    for outsider in outsiders {
      expect outsider.send(concluding) fails _
      expect outsider.send(pressing) fails _
    }
  })
}

// Each seed takes over half a minute, so all 128 would make a thorough run take far too long.
type FewSeeds = u8 where it < 8

test "no request breaks a rule or crashes" (seed: FewSeeds) with scenarios {
  set_time_limit(10m)
  request_search.run(play, seed, set_up_users)
}

// List what a lower role may use after `except`, so that a route that's added later is refused too.
const only_for_admins =
  "/_calls/people/* except /_calls/people/list /_calls/people/invite /_calls/people/withdraw"

// To the access test, a customer is one investigation's board. A clerk opens it and hands it over,
// so that nobody on it is staff.
fn set_up_users(name: Str) -> Customer {
  (signed_out, admin) = (joined("old-{name}"), signed_in("admin"))
  expect signed_out.post("/_calls/sign_out", "").status() == 204
  (chair, chair_id) = invited(name)
  (member, member_id) = invited("member-{name}")
  (leaver, leaver_id) = invited("left-{name}", :staff)
  (clerk, clerk_id) = invited("clerk-{name}", :staff)
  (_, spare_id) = invited("spare-{name}")
  for is_disabled in [true, false] {
    admin.send(Server.people.set_disabled(spare_id, is_disabled))
  }

  (guest_id, _) = yet_to_accept("guest-{name}")
  for role in [Role.staff, :member] { admin.send(Server.people.set_role(guest_id, role)) }
  clerk.send(Server.people.withdraw(yet_to_accept("unwanted-{name}").0))

  id = clerk.send(Server.investigations.open(Wording { title: "Gearbox of {name}" }))
  clerk.send(Server.board.seat(id, [chair_id, member_id, leaver_id]))
  clerk.send(Server.board.hand_over(id, chair_id))
  clerk.send(Server.board.unseat(id, clerk_id))
  review = Review { id, members: [copy chair, copy member], ids: [chair_id, member_id] }
  investigate(review, name)
  change_the_board(review, spare_id)
  Customer {
    people: [chair, member],
    staff: [copy admin, copy clerk],
    staff_only: ["/_calls/people/*", "/_calls/investigations/open"],
    refused: [(signed_out, "/_calls/account/my_name"), (clerk, only_for_admins)],
    // The test seats this person on other boards too, so board.tests covers leaving just one.
    leavers: [(leaver, admin.new_call(Server.people.set_disabled(leaver_id, true)))],
  }
}

// Sends each route a request that works. The first cause and inspection stay open to changes.
fn investigate(review: Review, name: Str) {
  (id, chair) = (review.id, review.chair())
  for kind in Kind.all {
    for ordinal in ["Draft", "Second", "Third", "Fourth", "Spare"] {
      review.list(kind, ["{ordinal} of {name}"])
    }

    review.reword(kind, 1, Wording { title: "First of {name}" })
    review.remove(kind, 5)
  }

  for seats in ["--", "oo", "++"] { review.vote(2, 2, seats) }
  chair.send(Server.votes.cast(id, review.question(3, 2), :negative, 1))
  _ = chair.send(
    Server.votes.explain(id, 2, 2, Seen.of(:positive), Edit.of("", "Reason of {name}"))
  )
  for number in [1, 4] {
    chair.send(Server.set_aside.add(id, review.seen(:inspection, number), "No rig for {name}"))
  }

  review.vote_neither(0, review.blanks(:cause, 2, [3]))
  chair.send(Server.set_aside.bring_back(id, 1))

  survivors = Seen.of(review.matrix().causes.map(it => it.listed.item))
  chair.send(Server.conclusions.conclude(id, survivors, "End of {name}"))
  concluded = chair.send(Server.conclusions.get(id)) else never
  chair.send(Server.conclusions.reopen(id, Seen.of(concluded.at)))

  for earlier in [3, 4] { review.link(2, earlier) }
  review.unlink(2, 4)
  review.begin(3)
  review.find(3, :positive, "Finding of {name}")
  for count, outcome in Outcome.all {
    chair.send(Server.findings.correct(id, 3, Seen.of(count + 1), outcome, "Slip of {name}"))
  }
}

// One request is withdrawn, one takes effect, and one is left waiting.
fn change_the_board(review: Review, spare_id: Str) {
  (id, chair) = (review.id, review.chair())
  chair.send(Server.board.seat(id, [spare_id]))
  chair.send(Server.board_changes.withdraw(id, review.seen_request()))
  chair.send(Server.board.seat(id, [spare_id]))
  review.approve([1])
  chair.send(Server.board.unseat(id, spare_id))
}
