import test_tabs
import server/scenarios { anonymous, checkpoint }
import ./helpers/staff { id_of, invited, mailed_code, signed_in }
import ./main { play }
import ./reset
import ./team

test "an admin invites an archivist, demotes them, and disables them" with scenarios, test_tabs {
  play(() => {
    (office, since) = (signed_in("admin").open_tab("/account"), checkpoint())
    office.click("Team")
    office.type("Their name", "ann")
    office.type("Their email", "ann@example.com")
    office.type("Their role", "archivist")
    office.click("Invite")
    anonymous().send(Server.reset.set_password(mailed_code("ann", since), "a-password"))

    ann = signed_in("ann")
    expect ann.send(Server.team.list()).size == 2
    office.click("Make ann@example.com genealogist")
    expect ann.send(Server.team.list()) fails e and e.kind is :forbidden
    office.click("Disable ann@example.com")
    expect ann.send(Server.team.list()) fails e and e.kind is :signed_out
  })
}

test "an archivist can't give a role, or change their equals or an admin" with scenarios {
  play(() => {
    ((ann, _), _) = (invited("ann", :archivist), invited("bo", :archivist))
    inviting = Server.team.invite("cy", "cy@example.com", :archivist)
    expect ann.send(inviting) fails e and e.kind is :forbidden
    for person in ann.send(Server.team.list()) {
      expect ann.send(Server.team.set_disabled(person.id, true)) fails e and e.kind is :forbidden
    }
  })
}

test "an admin can disable another, even the first, but not themselves" with scenarios {
  play(() => {
    ((ann, ann_id), first) = (invited("ann", :admin), signed_in("admin"))
    ann.send(Server.team.set_disabled(id_of(ann, "admin"), true))
    expect first.send(Server.team.list()) fails e and e.kind is :signed_out
    expect ann.send(Server.team.set_disabled(ann_id, true)) fails e and e.kind is :forbidden
  })
}
