import tasks
import test_tabs { open_tab }
import server/scenarios { TestClient, anonymous, checkpoint, wait }
import ./helpers { accept, id_of, invited, mailed_code, send_invitation, signed_in }
import ./main { play }
import ./people
import ./reset

fn names_in_people(staff: TestClient) -> List<Text> {
  staff.send(Server.people.list()).map(person => person.name).sorted()
}

test "a coordinator invites another, demotes them, and disables them" with scenarios, test_tabs {
  play(() => {
    (office, since) = (signed_in("admin").open_tab("/account"), checkpoint())
    office.click("People")
    office.click("Invite someone")
    office.type("Their name", "ann")
    office.type("Their email", "ann@example.com")
    office.type("Their role", "coordinator")
    office.click("Invite")
    anonymous().send(Server.reset.set_password(mailed_code("ann", since), "a-password"))

    ann = signed_in("ann")
    expect ann.send(Server.people.list()).size == 2
    wait(5s)
    office.click("Change ann@example.com")
    office.click("Make collector")
    expect ann.send(Server.people.list()) fails e and e.kind is :forbidden
    office.click("Change ann@example.com")
    office.click("Disable")
    expect ann.send(Server.people.list()) fails e and e.kind is :signed_out
  })
}

test "only a coordinator can invite, give a role or disable" with scenarios {
  play(() => {
    ((ann, _), (_, bo_id)) = (invited("ann", each(:collector, :outreach_worker)), invited("bo"))
    inviting = Server.people.invite("cy", "cy@example.com", :collector)
    expect ann.send(inviting) fails e and e.kind is :forbidden
    expect ann.send(Server.people.set_role(bo_id, :coordinator)) fails e and e.kind is :forbidden
    expect ann.send(Server.people.set_disabled(bo_id, true)) fails e and e.kind is :forbidden
  })
}

test "a coordinator can disable another, even the first, but not themselves" with scenarios {
  play(() => {
    ((ann, ann_id), first) = (invited("ann", :coordinator), signed_in("admin"))
    ann.send(Server.people.set_disabled(id_of(ann, "admin"), true))
    expect first.send(Server.people.list()) fails e and e.kind is :signed_out
    expect ann.send(Server.people.set_disabled(ann_id, true)) fails e and e.kind is :forbidden
  })
}

// ## Whose invitations end

test "a coordinator who's disabled or given another role can't come back by their own invitation"
    with scenarios {
  play(() => {
    ((ann, ann_id), admin) = (invited("ann", :coordinator), signed_in("admin"))
    (x_link, y_link) =
      (send_invitation(ann, "x", :coordinator), send_invitation(ann, "y", :collector))
    z_link = send_invitation(admin, "z", :collector)
    accept(y_link)
    if each(true, false) {
      admin.send(Server.people.set_disabled(ann_id, true))
    } else {
      admin.send(Server.people.set_role(ann_id, :collector))
    }

    expect accept(x_link) fails _
    expect names_in_people(admin) == ["Coordinator", "ann", "y", "z"]
    expect signed_in("y").send(Server.account.me()).name == "y"
    accept(z_link)
  })
}

test "an invitation belongs to whoever sent it last" with scenarios {
  play(() => {
    ((ann, ann_id), admin) = (invited("ann", :coordinator), signed_in("admin"))
    older_link = send_invitation(ann, "x", :coordinator)
    newer_link = send_invitation(admin, "x", :coordinator)
    admin.send(Server.people.set_disabled(ann_id, true))
    expect accept(older_link) fails _
    accept(newer_link)
  })
}

test "inviting or accepting just as the sender is disabled leaves no link that works" (delay: u8)
    with scenarios {
  play(() => {
    ((ann, ann_id), admin) = (invited("ann", :coordinator), signed_in("admin"))
    x_link = send_invitation(ann, "x", :coordinator)
    statuses = tasks.map_index(3, i => {
      wait(Duration.from_ms((delay >> (2 * i)) & 3))
      reply = match i {
        0 => admin.post_call(Server.people.set_disabled(ann_id, true))
        1 => anonymous().post_call(Server.reset.set_password(x_link, "a-password"))
        else => ann.post_call(Server.people.invite("y", "y@example.com", :coordinator))
      }

      reply.status()
    })

    expect statuses[0] == 200 and statuses[1] is 200 | 400 and statuses[2] is 200 | 401 | 403
    expect names_in_people(admin).has("x") == (statuses[1] == 200)
    expect not admin.send(Server.people.list()).any(person => person.is_invited)
  })
}
