import test_tabs { css }
import server/scenarios { TestClient, anonymous, checkpoint }
import ./account { joined, mailed_code, signed_in }
import ./main { play }
import ./people
import ./reset
import ./roles { Role }

// Returns someone whom the admin has invited, and their account's id.
pub fn invited(name: Str, role: Role = :member) -> (TestClient, Text) {
  (invited_as(name, name, role), account_id(name))
}

// For a name that can't be part of an address. Theirs begins with `login`.
pub fn invited_as(login: Str, name: Str, role: Role = :member) -> TestClient {
  (admin, since) = (signed_in("admin"), checkpoint())
  admin.send(Server.people.invite(name, "{login}@example.com", role))
  anonymous().send(Server.reset.set_password(mailed_code(login, since), "a-password"))
  signed_in(login)
}

// The admin disables an account, which ends its sessions.
pub fn disable(id: Str) {
  signed_in("admin").send(Server.people.set_disabled(id, true))
}

pub fn enable(id: Str) {
  signed_in("admin").send(Server.people.set_disabled(id, false))
}

pub fn account_id(login: Str) -> Text {
  everyone = signed_in("admin").send(Server.people.list())
  copy (everyone.first_where(it => it.email == "{login}@example.com") else panic("not listed")).id
}

test "an admin invites someone as staff, demotes them, and disables them"
    with scenarios, test_tabs {
  play(() => {
    (office, since) = (signed_in("admin").open_tab("/account"), checkpoint())
    office.click("People")
    office.type("Their name", "ann")
    office.type("Their email", "ann@example.com")
    office.type("Their role", "staff")
    office.click("Invite")
    anonymous().send(Server.reset.set_password(mailed_code("ann", since), "a-password"))

    ann = signed_in("ann")
    expect ann.send(Server.people.list()).size == 2
    office.click("Make ann@example.com member")
    expect ann.send(Server.people.list()) fails e and e.kind is :forbidden
    office.click("Disable ann@example.com")
    expect ann.send(Server.people.list()) fails e and e.kind is :signed_out
  })
}

test "deleting an invitation ends its link, and frees its address" with scenarios, test_tabs {
  play(() => {
    (office, since) = (signed_in("admin").open_tab("/people"), checkpoint())
    office.type("Their name", "di")
    office.type("Their email", "di@example.com")
    office.click("Invite")
    code = mailed_code("di", since)
    office.click("Delete di@example.com")
    expect office.texts(css("main li > div")) == ["Admin (admin@example.com) admin"]

    expect anonymous().send(Server.reset.set_password(code, "a-password")) fails e
      and e.kind is :invalid
    expect anonymous().send(Server.account.sign_in("di@example.com", "a-password")) fails _
    expect joined("di").send(Server.account.my_name()) == "di"
  })
}

test "staff can't give a role, or change their equals or an admin" with scenarios {
  play(() => {
    ((ann, _), _) = (invited("ann", :staff), invited("bo", :staff))
    inviting = Server.people.invite("cy", "cy@example.com", :staff)
    expect ann.send(inviting) fails e and e.kind is :forbidden
    for person in ann.send(Server.people.list()) {
      expect ann.send(Server.people.set_disabled(person.id, true)) fails e and e.kind is :forbidden
    }
  })
}

test "an admin can disable another, even the first, but not themselves" with scenarios {
  play(() => {
    ((ann, ann_id), first) = (invited("ann", :admin), signed_in("admin"))
    ann.send(Server.people.set_disabled(account_id("admin"), true))
    expect first.send(Server.people.list()) fails e and e.kind is :signed_out
    expect ann.send(Server.people.set_disabled(ann_id, true)) fails e and e.kind is :forbidden
  })
}

test "staff can enable a member whom an admin disabled" with scenarios {
  play(() => {
    ((ann, _), (_, bo_id)) = (invited("ann", :staff), invited("bo"))
    disable(bo_id)
    expect ann.send(Server.people.list()).any(it => it.id == bo_id and it.is_disabled)
    ann.send(Server.people.set_disabled(bo_id, false))
    expect signed_in("bo").send(Server.account.my_name()) == "bo"
  })
}
