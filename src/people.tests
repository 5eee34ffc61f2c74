import test_tabs { css, in_row, open_tab, role }
import server/scenarios { TestClient, anonymous, checkpoint }
import ./account { mailed_code, signed_in }
import ./main { play }
import ./people
import ./races { race }
import ./reset
import ./roles { Role }

// Returns someone whom the admin has invited, and their account's id.
pub fn invited(name: Str, role: Role = :member) -> (TestClient, Text) {
  (admin, since) = (signed_in("admin"), checkpoint())
  login = name.lower_ascii()
  admin.send(Server.people.invite(name, "{login}@example.com", role))
  anonymous().send(Server.reset.set_password(mailed_code(name, since), "a-password"))
  (signed_in(login), id_of(admin, login))
}

pub fn id_of(staff: TestClient, name: Str) -> Text {
  everyone = staff.send(Server.people.list())
  copy (everyone.first_where(it => it.email == "{name}@example.com") else panic("not listed")).id
}

test "an admin invites someone as staff, demotes them, and disables them"
    with scenarios, test_tabs {
  play(() => {
    (office, since) = (signed_in("admin").open_tab("/"), checkpoint())
    office.click("People")
    office.type("Their name", "ann")
    office.type("Their email", "ann@example.com")
    office.type("Their role", "staff")
    office.click("Invite")
    anonymous().send(Server.reset.set_password(mailed_code("ann", since), "a-password"))

    ann = signed_in("ann")
    expect ann.send(Server.people.list()).size == 2
    office.click("Change ann@example.com")
    office.click("Make member")
    expect ann.send(Server.people.list()) fails e and e.kind is :forbidden
    office.click("Change ann@example.com")
    office.click("Disable")
    expect ann.send(Server.people.list()) fails e and e.kind is :signed_out
  })
}

test "staff can't give a role, or change their equals or an admin" with scenarios {
  play(() => {
    ((ann, _), _) = (invited("ann", :staff), invited("bo", :staff))
    inviting = Server.people.invite("cy", "cy@example.com", :staff)
    expect ann.send(inviting) fails e and e.kind is :forbidden
    for person in ann.send(Server.people.list()) {
      expect ann.send(Server.people.set_disabled(person.id, true)) fails e and e.kind is :forbidden
    }
  })
}

test "staff aren't offered a way to disable or enable anyone, and can't" with scenarios, test_tabs {
  play(() => {
    ((ann, _), (bo, bo_id), _) = (invited("ann", :staff), invited("bo"), yet_to_accept("cy"))
    expect ann.send(Server.people.set_disabled(bo_id, true)) fails e and e.kind is :forbidden
    expect bo.send(Server.account.my_name()) == "bo"
    office = ann.open_tab("/people")
    expect not office.is_visible("Change bo@example.com")
    office.click("Change cy@example.com")
    expect office.texts(role(:menuitem)) == ["Withdraw invitation"]

    signed_in("admin").send(Server.people.set_disabled(bo_id, true))
    expect ann.send(Server.people.set_disabled(bo_id, false)) fails e and e.kind is :forbidden
  })
}

test "an admin can disable another, even the first, but not themselves" with scenarios {
  play(() => {
    ((ann, ann_id), first) = (invited("ann", :admin), signed_in("admin"))
    ann.send(Server.people.set_disabled(id_of(ann, "admin"), true))
    expect first.send(Server.people.list()) fails e and e.kind is :signed_out
    expect ann.send(Server.people.set_disabled(ann_id, true)) fails e and e.kind is :forbidden
  })
}

// Returns the account's id, and the code in the link that they were mailed.
pub fn yet_to_accept(name: Str, role: Role = :member) -> (Text, Text) {
  (admin, since) = (signed_in("admin"), checkpoint())
  admin.send(Server.people.invite(name, "{name}@example.com", role))
  (id_of(admin, name), mailed_code(name, since))
}

fn names_listed(staff: TestClient) -> List<Text> {
  staff.send(Server.people.list()).map(person => person.name).sorted()
}

test "withdrawing an invitation ends its link, and frees its address" with scenarios, test_tabs {
  play(() => {
    ((ann, _), (_, code)) = (invited("ann", :staff), yet_to_accept("bo"))
    office = ann.open_tab("/people")
    office.click("Change bo@example.com")
    office.click("Withdraw invitation")
    expect not office.is_visible("bo@example.com")
    expect names_listed(ann) == ["Admin", "ann"]

    accepting = Server.reset.set_password(code, "a-password")
    expect anonymous().send(accepting) fails e and e.kind is :invalid
    _ = yet_to_accept("bo")
    expect anonymous().send(accepting) fails e and e.kind is :invalid
    expect names_listed(ann) == ["Admin", "ann", "bo"]
  })
}

test "an invitation isn't withdrawn once it's accepted, or by someone of no higher rank"
    with scenarios {
  play(() => {
    ((ann, _), (bo, bo_id)) = (invited("ann", :staff), invited("bo"))
    ((cy_id, _), (di_id, _)) = (yet_to_accept("cy", :staff), yet_to_accept("di"))
    expect ann.send(Server.people.withdraw(bo_id)) fails e and e.code == "in_use"
    expect ann.send(Server.people.withdraw(cy_id)) fails e and e.kind is :forbidden
    expect bo.send(Server.people.withdraw(di_id)) fails e and e.kind is :forbidden
    expect names_listed(ann) == ["Admin", "ann", "bo", "cy", "di"]
  })
}

test "staff aren't offered the withdrawal of a disabled account's invitation, and can't"
    with scenarios, test_tabs {
  play(() => {
    ((ann, _), (di_id, code), _) =
      (invited("ann", :staff), yet_to_accept("di"), yet_to_accept("ed"))
    admin = signed_in("admin")
    admin.send(Server.people.set_disabled(di_id, true))
    office = ann.open_tab("/people")
    office.click("Change ed@example.com")
    office.click("Withdraw invitation")
    expect ann.send(Server.people.withdraw(di_id)) fails e and e.kind is :forbidden
    expect not office.is_visible("Change di@example.com")
    expect names_listed(ann) == ["Admin", "ann", "di"]
    expect office.is_visible(in_row("di@example.com", css(".badge", text: "disabled")))
    expect anonymous().send(Server.reset.set_password(code, "a-password")) fails _

    is_enabled = each(true, false)
    if is_enabled { admin.send(Server.people.set_disabled(di_id, false)) }
    tab = if is_enabled { ann.open_tab("/people") } else { admin.open_tab("/people") }
    tab.click("Change di@example.com")
    tab.click("Withdraw invitation")
    expect names_listed(ann) == ["Admin", "ann"]
  })
}

// What someone who isn't an admin can try, to get Di's address back in.
type Attempt = withdraw | invite | enable | demote | join | accept | reset

type Attempts = List<(Attempt, Bool)> where it.size <= 6

test "nobody but an admin lets a disabled account's address back in" (
  has_accepted: Bool,
  attempts: Attempts,
) with scenarios {
  play(() => {
    ((ann, _), (id, code)) = (invited("ann", :staff), yet_to_accept("di"))
    accepting = Server.reset.set_password(code, "a-password")
    if has_accepted { anonymous().send(accepting) }
    admin = signed_in("admin")
    admin.send(Server.people.set_disabled(id, true))
    everyone = admin.send(Server.people.list())
    for (attempt, is_capitals) in attempts {
      address: Text = if is_capitals { "DI@Example.com" } else { "di@example.com" }
      _ = match attempt {
        :withdraw => ann.post_call(Server.people.withdraw(id))
        :invite => ann.post_call(Server.people.invite("Di", address, :member))
        :enable => ann.post_call(Server.people.set_disabled(id, false))
        :demote => ann.post_call(Server.people.set_role(id, :member))
        :join => anonymous().post_call(Server.account.join("Di", address, "a-password", none))
        :accept => anonymous().post_call(accepting)
        :reset => anonymous().post_call(Server.reset.send_link(address))
      }

      expect admin.send(Server.people.list()) == everyone
    }

    expect anonymous().send(Server.account.sign_in("di@example.com", "a-password")) fails _
  })
}

test "if an account is disabled as staff withdraw its invitation, just one of the two happens"
    with scenarios {
  play(() => {
    ((ann, _), admin, (id, _)) = (invited("ann", :staff), signed_in("admin"), yet_to_accept("di"))
    succeeded = race([
      ann.new_call(Server.people.withdraw(id)),
      admin.new_call(Server.people.set_disabled(id, true)),
    ]).map(status => status == 200)
    expect succeeded[0] != succeeded[1] and names_listed(admin).has("di") == succeeded[1]
  })
}

test "if an invitation is accepted as it's withdrawn, just one of the two happens" with scenarios {
  play(() => {
    (admin, (id, code)) = (signed_in("admin"), yet_to_accept("bo"))
    succeeded = race([
      admin.new_call(Server.people.withdraw(id)),
      anonymous().new_call(Server.reset.set_password(code, "a-password")),
    ]).map(status => status == 200)
    is_accepted = succeeded[1]
    expect succeeded[0] != is_accepted
    expect names_listed(admin).has("bo") == is_accepted
    signing_in = Server.account.sign_in("bo@example.com", "a-password")
    expect (anonymous().send(signing_in) succeeds) == is_accepted
  })
}
