import tasks
import test_tabs { css, open_tab }
import server/scenarios { TestClient, anonymous, checkpoint }
import ./account { mailed_code, signed_in }
import ./lab { Lab }
import ./main { play }
import ./people
import ./reset
import ./roles { Role }
import ./teams

// Returns someone whom the admin has invited, and their account's id.
pub fn invited(name: Str, role: Role = :engineer, team: Text? = none) -> (TestClient, Text) {
  (admin, since) = (signed_in("admin"), checkpoint())
  admin.send(Server.people.invite(name, "{name}@example.com", role, team))
  anonymous().send(Server.reset.set_password(mailed_code(name, since), "a-password"))
  (signed_in(name), id_of(admin, name))
}

pub fn id_of(staff: TestClient, name: Str) -> Text {
  everyone = staff.send(Server.people.list())
  copy (everyone.first_where(it => it.email == "{name}@example.com") else panic("not listed")).id
}

test "an admin invites someone as an architect, demotes them, and disables them"
    with scenarios, test_tabs {
  play(() => {
    (office, since) = (signed_in("admin").open_tab("/account"), checkpoint())
    office.click("People")
    office.click("Invite someone")
    office.type("Their name", "ann")
    office.type("Their email", "ann@example.com")
    office.type("Their role", "architect")
    office.click("Invite")
    anonymous().send(Server.reset.set_password(mailed_code("ann", since), "a-password"))

    ann = signed_in("ann")
    expect ann.send(Server.people.list()).size == 2
    office.click("Account of ann@example.com")
    office.click("Make engineer")
    expect ann.send(Server.people.list()) fails e and e.kind is :forbidden
    office.click("Account of ann@example.com")
    office.click("Disable")
    expect ann.send(Server.people.list()) fails e and e.kind is :signed_out
  })
}

test "architects can't give a role, or change their equals or an admin" with scenarios {
  play(() => {
    ((ann, _), _) = (invited("ann", :architect), invited("bo", :architect))
    inviting = Server.people.invite("cy", "cy@example.com", :architect)
    expect ann.send(inviting) fails e and e.kind is :forbidden
    for person in ann.send(Server.people.list()) {
      expect ann.send(Server.people.set_disabled(person.id, true)) fails e and e.kind is :forbidden
    }
  })
}

test "an admin can disable another, even the first, but not themselves" with scenarios {
  play(() => {
    ((ann, ann_id), first) = (invited("ann", :admin), signed_in("admin"))
    ann.send(Server.people.set_disabled(id_of(ann, "admin"), true))
    expect first.send(Server.people.list()) fails e and e.kind is :signed_out
    expect ann.send(Server.people.set_disabled(ann_id, true)) fails e and e.kind is :forbidden
  })
}

test "an architect moves someone to another team" with scenarios, test_tabs {
  play(() => {
    (ada, _) = invited("ada", :architect)
    (radio, _) = (ada.send(Server.teams.add("Radio")), ada.send(Server.teams.add("Baseband")))
    _ = invited("ann", team: radio)
    tab = ada.open_tab("/people")
    expect tab.texts(css("td strong")) == ["ada", "Admin", "ann"]
    expect tab.has_text("Team of ann@example.com", "Radio")
    tab.click("Team of ann@example.com")
    tab.click("Baseband")
    expect tab.has_text("Team of ann@example.com", "Baseband")
  })
}

fn radio_people(lab: Lab) -> List<Text> {
  profiles = lab.ada.send(Server.teams.profiles())
  profiles.first_where(it => it.team.name == "Radio")?.members else panic("not listed")
}

test "someone who is disabled can't be put on a team until they're enabled"
    with scenarios, test_tabs {
  play(() => {
    lab = Lab()
    ray = id_of(lab.ada, "ray")
    lab.ada.send(Server.people.set_disabled(ray, true))
    expect lab.ada.send(Server.people.set_team(ray, lab.id("Radio"))) fails e
      and e.message == "Their account has to be enabled first."
    expect radio_people(lab).is_empty()
    expect lab.ada.send(Server.people.set_team(ray, none)) succeeds

    tab = lab.ada.open_tab("/people")
    tab.click("Team of ray@example.com")
    expect tab.texts(css("[role=menuitemradio]")) == ["No team"]
    tab.press("escape")
    tab.click("Account of ray@example.com")
    tab.click("Enable")
    tab.click("Team of ray@example.com")
    tab.click("Radio")
    expect radio_people(lab) == ["ray"]
  })
}

test "inviting a disabled person again doesn't put them on a team" with scenarios {
  play(() => {
    lab = Lab()
    inviting = Server.people.invite("cy", "cy@example.com", :engineer, lab.id("Radio"))
    lab.ada.send(inviting)
    lab.ada.send(Server.people.set_disabled(id_of(lab.ada, "cy"), true))
    expect lab.ada.send(inviting) fails e and e.message.contains("already has an account")
    expect radio_people(lab) == ["ray"]
  })
}

test "someone who is disabled while they're being moved to another team ends up on none"
    with scenarios {
  play(() => {
    lab = Lab()
    tia = id_of(lab.ada, "tia")
    _ = simulate(only: [], () => tasks.map_index(2, i => match i {
      0 => lab.ada.post_call(Server.people.set_disabled(tia, true))
      else => lab.ada.post_call(Server.people.set_team(tia, lab.id("Radio")))
    }))

    expect lab.ada.send(Server.people.list()).first_where(it => it.id == tia) is some(listed)
      and listed.is_disabled
      and listed.team is none
  })
}
