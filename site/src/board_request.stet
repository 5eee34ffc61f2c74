// The change to the board that's waiting for its members' approval.
import calls
import locale
import router
import ../../src/board_changes { Waiting }

// This stays on the screen between requests, so that a press is stopped if one replaces another.
pub view BoardRequestCard(id: Str, waiting: Waiting?) {
  live decision = calls.deciding_on(Text(waiting?.id else ""))

  request = waiting else return
  is_last = request.needed - request.approving <= 1

  <aside class="card stack request" aria-label="Waiting request">
    <h2>
      if request.is_seating {
        "{request.asker} asks the board to seat"
      } else {
        "{request.asker} asks the board to remove"
      }
    </h2>
    <ul class="concerned">
      for person in request.concerned { <li><b>{person.name}</b>" ({person.email})"</li> }
    </ul>
    <Progress request={request}/>
    if request.refusal is some(reason) { <p class="refused danger">{reason}</p> }
    if request.may_approve or request.may_withdraw {
      <div class="row">
        if request.may_approve {
          <button
            class="primary"
            on.click={
              is_leaving =
                is_last and not request.is_seating and request.concerned.any(it => it.is_me)
              await Server.board_changes.approve(id, @decision.seen)
              if is_leaving { router.push("/") }
            }
          >
            "Approve"
          </button>
        }
        if request.may_withdraw {
          <button on.click={await Server.board_changes.withdraw(id, @decision.seen)}>
            "Withdraw request"
          </button>
        }
      </div>
    }
  </aside>
}

view Progress(request: Waiting) {
  live more = request.needed - request.approving

  <p>
    if request.approvers.is_empty() {
      "Nobody has approved yet. "
    } else {
      "Approved by {locale.list(request.approvers)}. "
    }
    if request.needed == 0 {
      "No member can sign in, so an admin can withdraw it and make the change at once."
    } else if @more > 0 {
      "It has {request.approving} of the {request.needed} approvals needed, so {@more} more must approve."
    } else {
      "That's enough now that fewer can sign in. It takes effect when any member presses Approve."
    }
  </p>
  if request.needed > 0 and not request.absent.is_empty() {
    <p class="muted">"Not counted, since they can't sign in: {locale.list(request.absent)}."</p>
  }
}
