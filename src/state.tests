// Starts the real server on rows that another release saved. rules.tests calls the checks directly,
// so only this would notice if State.invariants left one out.
import test_tabs
import server/rules as server_rules
import server/saved_state
import server/scenarios { checkpoint, main_host, start, start_command }
import ./account { signed_in }
import ./board
import ./main
import ./matrix
import ./people { invited }
import ./rows { Title, Wording }

with scenarios

// Some of State's tables, as saved by a release that keeps none of its rules.
type Careless {
  investigations: store.Table<Text, Investigation> = store.Table(),
  listings: store.Table<ListingKey, Listing> = store.Table(),
  last_numbers: store.Table<(Text, Text), Int> = store.Table(),
  votes: store.Table<VoteKey, Private<Vote>> = store.Table(),
  orders: store.Table<Text, List<Link>> = store.Table(),
  beginnings: store.Table<(Text, Int), Beginning> = store.Table(),
  locks: store.Table<(Text, Int), Board> = store.Table(),
  findings: store.Table<(Text, Int, Int), Private<Finding>> = store.Table(),
}

Careless is store.Tables

Careless is saved_state.Stored {
  fn rules(_before: Careless, _after: Careless, edit _tx: saved_state.Tx) {}
}

table Flaw    | invariant_name: Str {
  no_lock     | "each finding has its lock"
  still_open  | "each beginning has its lock"
  no_finding  | "each lock has its beginning or its finding"
  unlisted    | "each vote's cause and inspection are listed"
  dangling    | "each link's inspections are listed"
  circle      | "no order has a circle"
  uncounted   | "each listing's number has been counted"
  wrong_owner | "an investigation owns the private rows under its id"
}

// Ann has voted on C1 for I1, and I1 has its finding.
fn add_rows(edit db: Careless, flaw: Flaw?) {
  for letter in ["C", "I"] {
    db.listings.put(("g", letter, 1), Listing { wording: Wording { title: "Oil" }, author: "ann" })
    db.last_numbers.put(("g", letter), 1)
  }

  vote = Vote { prediction: :positive, cast_at: Moment.epoch() }
  finding = Finding { outcome: :negative, note: "", author: "ann", at: Moment.epoch() }
  db.votes.put(("g", 1, 1, "ann"), Private("g", vote))
  db.findings.put(("g", 1, 0), Private("g", finding))
  db.locks.put(("g", 1), Set.of(["ann"]))

  spoiled = flaw else return
  match spoiled {
    :no_lock => db.locks.remove(("g", 1))
    :still_open => db.beginnings.put(("g", 2), Beginning { author: "ann", at: Moment.epoch() })
    :no_finding => db.findings.remove(("g", 1, 0))
    :unlisted => db.listings.remove(("g", "C", 1))
    :dangling => db.orders.put("g", [Link { later: 1, earlier: 2 }])
    :circle => db.orders.put("g", [Link { later: 1, earlier: 1 }])
    :uncounted => db.last_numbers.remove(("g", "C"))
    :wrong_owner => db.votes.put(("g", 1, 1, "ann"), Private("h", vote))
  }
}

fn save_carelessly(make_edit: fn(edit Careless)) {
  careless = saved_state.Database<Careless>.new()
  main_host().run_function(() => {
    with saved_state.Store = careless.open_in("data") {
      careless.change(server_rules.no_caller(), (db, _) => make_edit(edit db))
      careless.close()
    }
  })
}

// Returns the server's exit code, or none if it keeps running.
fn start_on_saved_rows(flaw: Flaw?) -> Int? {
  save_carelessly(db => add_rows(edit db, flaw))
  start_command("").wait_for_exit(10s)
}

test "the server starts on sound rows that another release saved" {
  scenarios.run(main.main, autostart: false, () => { expect start_on_saved_rows(none) is none })
}

test "a start is refused on rows that break an invariant, as a finding with no lock does" {
  scenarios.run(main.main, autostart: false, () => {
    (flaw, since) = (Flaw.all[each(0..Flaw.all.size)], checkpoint())
    expect start_on_saved_rows(flaw) == 2
    expect since.was_logged("the saved rows break its invariant \"{flaw.invariant_name}\"")
  })
}

const refused_titles: [Title] = ["Oil loss", "Oil loss\u{0}", "\u{0}"]

// Its chair has no account, so an admin can seat someone at once.
fn add_refused_titles(edit db: Careless) {
  wording = Wording { title: "\u{0}" }
  board: Board = Set.of(["ann"])
  db.investigations.put("g", Investigation {
    wording,
    opened_at: Moment.epoch(),
    chair: "ann",
    board,
  })

  for letter in ["C", "I"] {
    db.last_numbers.put(("g", letter), refused_titles.size)
    for index, title in refused_titles {
      db.listings.put(("g", letter, index + 1), Listing {
        wording: Wording { title },
        author: "ann",
      })
    }
  }
}

test "saved titles that would now be refused still open, and can be voted on" with test_tabs {
  scenarios.run(main.main, autostart: false, settings: main.scene_settings(), () => {
    save_carelessly(db => add_refused_titles(edit db))
    start([])
    (bo, bo_id) = invited("bo")
    signed_in("admin").send(Server.board.seat("g", [bo_id]))
    tab = bo.open_tab("/investigations/g/inspections/2")
    for cause in 1..=3 { tab.click("Positive, C{cause} for I2") }
    shown = bo.send(Server.matrix.get("g"))
    expect shown.causes.map(it => it.listed.item.wording.title) == refused_titles
    expect shown.inspections[1].cells.map(it => it.tally.positive) == [1, 1, 1]
  })
}
