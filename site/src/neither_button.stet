// "Neither on the rest", which casts the votes that a member owes on a cause or an inspection.
import calls
import widgets/toasts
import ../../share/terms { blanks_changed }
import ../../src/blanks { Blanks }

// on.stale hears that a press cast nothing, because the blanks had changed.
pub view NeitherButton(id: Str, blanks: Blanks, on.stale, ...button) {
  live decision = calls.deciding_on(blanks)
  live subject = blanks.subject.kind.label(blanks.subject.number)
  live count = blanks.others.size
  live votes = @count.with_noun("vote", "votes")

  fn press() {
    done = "Cast {@votes} of neither for {@subject}."
    await Server.blanks.vote_neither(id, @decision.seen) catch e {
      if e.code != "changed_elsewhere" { fail e }

      // The page itself stops a press if it has drawn the change, and wouldn't say what that was.
      await on.stale()
      fail calls.invalid(blanks_changed)
    }

    toasts.show(done, kind: :success)
  }

  if @count > 0 {
    <button aria-label="Neither on the rest ({@votes}) for {@subject}" on.click={await press()} ...>
      "Neither on the rest "
      <span class="muted count">
        "({@count}"
        <span class="wide-only">
          if @count == 1 { " vote" } else { " votes" }
        </span>")"
      </span>
    </button>
  }
}
