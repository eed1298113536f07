import test_tabs { open_tab }
import server/scenarios { TestClient, anonymous, checkpoint }
import ./account { mailed_code, signed_in }
import ./main { play }
import ./people
import ./reset
import ./roles { Role }

// Returns someone whom the admin has invited, and their account's id.
pub fn invited(name: Str, role: Role = :viewer) -> (TestClient, Text) {
  (admin, since) = (signed_in("admin"), checkpoint())
  admin.send(Server.people.invite(name, "{name}@example.com", role))
  anonymous().send(Server.reset.set_password(mailed_code(name, since), "a-password"))
  (signed_in(name), id_of(admin, name))
}

fn id_of(staff: TestClient, name: Str) -> Text {
  everyone = staff.send(Server.people.list())
  copy (everyone.first_where(it => it.email == "{name}@example.com") else panic("not listed")).id
}

// An account as an admin's screen would show it now.
pub fn seen_account(admin: TestClient, id: Str) -> Seen<Standing> {
  everyone = admin.send(Server.people.list())
  person = everyone.first_where(it => it.id == id) else panic("not listed")
  Seen.of(Standing { id, role: person.role, is_disabled: person.is_disabled })
}

test "an admin invites an executive, demotes them, and disables them" with scenarios, test_tabs {
  play(() => {
    (office, since) = (signed_in("admin").open_tab("/"), checkpoint())
    office.click("People")
    office.type("Their name", "ann")
    office.type("Their email", "ann@example.com")
    office.type("Their role", "executive")
    office.click("Invite")
    anonymous().send(Server.reset.set_password(mailed_code("ann", since), "a-password"))

    ann = signed_in("ann")
    expect ann.send(Server.account.me()).allowed == [:see_unsigned, :comment, :sign]
    office.click("Change ann@example.com")
    office.click("Make viewer")
    expect ann.send(Server.account.me()).allowed.is_empty()
    office.click("Change ann@example.com")
    office.click("Disable")
    expect ann.send(Server.account.me()) fails e and e.kind is :signed_out
  })
}

test "only an admin can invite someone, give a role or disable an account" with scenarios {
  play(() => {
    ((ann, _), (_, bo_id)) = (invited("ann", each(:viewer, :estimator, :executive)), invited("bo"))
    inviting = Server.people.invite("cy", "cy@example.com", :viewer)
    expect ann.send(inviting) fails e and e.kind is :forbidden
    bo = seen_account(signed_in("admin"), bo_id)
    expect ann.send(Server.people.set_role(bo, :executive)) fails e and e.kind is :forbidden
    expect ann.send(Server.people.set_disabled(bo, true)) fails e and e.kind is :forbidden
  })
}

test "an admin can disable another, even the first, but not themselves" with scenarios {
  play(() => {
    ((ann, ann_id), first) = (invited("ann", :admin), signed_in("admin"))
    ann.send(Server.people.set_disabled(seen_account(ann, id_of(ann, "admin")), true))
    expect first.send(Server.people.list()) fails e and e.kind is :signed_out
    expect ann.send(Server.people.set_disabled(seen_account(ann, ann_id), true)) fails e
      and e.kind is :forbidden
  })
}

test "a late request doesn't undo the role that another admin has given" with scenarios {
  play(() => {
    ((ann, _), (bo, bo_id), first) =
      (invited("ann", :admin), invited("bo", :estimator), signed_in("admin"))
    seen = seen_account(ann, bo_id)
    first.send(Server.people.set_role(seen, :viewer))
    expect ann.send(Server.people.set_role(seen, :executive)) fails e
      and e.code == "changed_elsewhere"
    expect bo.send(Server.account.me()).role is :viewer
  })
}
