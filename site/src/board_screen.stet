// The board's members, and the changes that can be made to it.
import avatar { Avatar }
import router
import text_search
import widgets/combobox
import widgets/dialog
import ../../src/board { Seat, Seats }
import ../../src/board_changes
import ../../src/investigations
import ./board_request { BoardRequestCard }
import ./investigation_layout { InvestigationLayout }

const approval_rule = "Two-thirds of the members who can sign in have to approve first."

view BoardScreen(id: Text) at "/investigations/{id}/board" in InvestigationLayout {
  live heading = await Server.investigations.heading(id)
  live board = await Server.board.seats(id)
  live waiting = await Server.board_changes.waiting(id)
  live seats = @board.seats

  <BoardRequestCard id={id} waiting={@waiting}/>
  <div class="columns">
    <section class="wide">
      <h2>"Board of {@seats.size}"</h2>
      <p class="muted">
        "A prediction is agreed once it has {@board.votes_needed.with_noun("vote", "votes")}."
      </p>
      <ul class="list">
        for seat in @seats {
          <SeatRow id={id} board={@board} seat={seat} may_change_board={@heading.may_change_board}/>
        }
      </ul>
    </section>
    if @heading.may_change_board {
      <section>
        <h2>"Seat more people"</h2>
        if @board.has_request {
          <p class="muted">"You can ask once the waiting request is approved or withdrawn."</p>
        } else {
          <SeatingForm id={id} needs_approval={@board.needs_approval}/>
        }
      </section>
    }
  </div>
}

view SeatRow(id: Str, board: Seats, seat: Seat, may_change_board: Bool) {
  fn hand_over() {
    detail = "They'll enter the findings from now on, and only they or an admin can undo this."
    if await dialog.confirm("Make {seat.name} the chair?", detail, accept: "Hand over") {
      await Server.board.hand_over(id, seat.id)
    }
  }

  fn unseat() {
    question = if seat.is_mine {
      "Step down from this board?"
    } else if board.needs_approval {
      "Ask the board to take {seat.name} off?"
    } else {
      "Take {seat.name} off the board?"
    }

    var detail = "Inspections that are still to be done will be judged by the smaller board. Earlier findings stand."
    if seat.is_mine and board.has_request { detail.add(" The waiting request will lapse.") }
    if not seat.is_mine and board.needs_approval { detail.add(" {approval_rule}") }
    if await dialog.confirm(question, detail, accept: "Yes", is_destructive: true) {
      await Server.board.unseat(id, seat.id)
      if seat.is_mine { router.push("/") }
    }
  }

  <li>
    <Avatar name={seat.name}/>
    <div>
      <span class="name">{seat.name}</span>
      <small class="owed">
        if seat.votes_owed == 0 {
          "No votes to cast"
        } else {
          "{seat.votes_owed.with_noun("vote", "votes")} to cast"
        }
      </small>
    </div>
    if seat.is_chair {
      <span class="badge primary">"Chair"</span>
    } else if may_change_board {
      <button class="ghost small" aria-label="Make {seat.name} chair" on.click={await hand_over()}>
        "Make chair"
      </button>
    }
    if seat.may_unseat and seat.is_mine {
      <button class="ghost small" on.click={await unseat()}>"Step down"</button>
    } else if seat.may_unseat {
      <button class="ghost small" aria-label="Remove {seat.name}" on.click={await unseat()}>
        "Remove"
      </button>
    }
  </li>
}

view SeatingForm(id: Str, needs_approval: Bool) {
  var chosen: List<combobox.Option> = []
  var search = ""
  live candidates = Server.board.candidates(id)
  live options = @candidates.map(
    everyone => everyone
      .map(person => combobox.Option { value: person.id, label: "{person.name} ({person.email})" })
      .filter(option => text_search.contains(option.label, @search))
  )

  <form
    on.submit={
      await Server.board.seat(id, @chosen.map(option => option.value))
      @chosen = []
    }
  >
    <combobox.MultiSelect
      aria-label="People to seat"
      placeholder="Search by name or email"
      chosen={@chosen}
      options={@options}
      on.search={@search = value}
      on.change={@chosen = value}
    />
    <p class="muted">
      "Anyone who has an account can be seated. They'll see the whole investigation, and have a vote."
      if needs_approval { " {approval_rule}" }
    </p>
    <footer>
      <button class="primary" disabled={@chosen.is_empty()}>
        if needs_approval { "Ask to seat them" } else { "Seat them" }
      </button>
    </footer>
  </form>
}
