// Inviting someone who has already been invited, and sending an invitation again.
import tasks
import test_tabs { BrowserTab, css }
import server/scenarios { Checkpoint, TestClient, anonymous, checkpoint, wait }
import ./account { mailed_code, signed_in }
import ./lab { Lab }
import ./main { play }
import ./people { Person, id_of, invited }
import ./reset
import ./roles { Role }
import ./teams

with scenarios

// Returns the code that was mailed.
fn invite_cy(role: Role, team: Text? = none) -> Text {
  since = checkpoint()
  signed_in("admin").send(Server.people.invite("Cy", "cy@example.com", role, team))
  mailed_code("cy", since)
}

fn cy_as_listed() -> Person {
  everyone = signed_in("admin").send(Server.people.list())
  everyone.first_where(it => it.email.lower_ascii() == "cy@example.com") else panic("not listed")
}

fn accept(code: Str) {
  anonymous().send(Server.reset.set_password(code, "a-password"))
}

fn mails_since(since: Checkpoint) -> Int {
  wait(1m)
  since.outgoing_calls("MAIL").size
}

test "“Invite someone” refuses an address that's already invited, and points to their menu"
    with test_tabs {
  play(() => {
    lab = Lab()
    code = invite_cy(:architect, lab.id("Radio"))
    (before, since) = (cy_as_listed(), checkpoint())
    tab = signed_in("admin").open_tab("/people")
    tab.click("Invite someone")
    tab.type("Their name", "Cyrus")
    tab.type("Their email", each("cy@example.com", "CY@example.com"))
    tab.click("Invite")
    expect cy_as_listed() == before and mails_since(since) == 0
    expect tab.is_visible(
      "That address has already been invited. For a new link, choose “Send the invitation again” from that person's menu."
    )

    accept(code)
  })
}

type Progress = waiting | expired | disabled | accepted

test "no invitation changes or mails anyone who is already listed, however it's filled in" (
  first_role: Role,
  first_has_team: Bool,
  progress: Progress,
  is_by_admin: Bool,
  role: Role,
  has_team: Bool,
  capitals: u16,
) {
  set_time_limit(5m)
  play(() => {
    team = signed_in("admin").send(Server.teams.add("Radio"))
    _ = invited("ada", :architect)
    code = invite_cy(first_role, if first_has_team { team } else { none })
    match progress {
      :waiting => {}
      :expired => wait(200h)
      :disabled => signed_in("admin").send(Server.people.set_disabled(cy_as_listed().id, true))
      :accepted => accept(code)
    }

    var address = ""
    for i, letter in "cy@example.com".bytes {
      address += if (capitals >> i) & 1 == 1 {
        "{Char(letter)}".upper_ascii()
      } else {
        "{Char(letter)}"
      }
    }

    inviter = signed_in(if is_by_admin { "admin" } else { "ada" })
    (before, since) = (inviter.send(Server.people.list()), checkpoint())
    inviting = Server.people.invite("Cyrus", address, role, if has_team { team } else { none })
    expect inviter.send(inviting) fails e and e.kind is :invalid | :forbidden
    expect inviter.send(Server.people.list()) == before and mails_since(since) == 0
  })
}

// ## Sending it again

const resend = "Send the invitation again"

test "sending an invitation again mails a new link, and leaves the person's name, role and team"
    with test_tabs {
  play(() => {
    lab = Lab()
    old_code = invite_cy(:architect, lab.id("Radio"))
    wait(each(0h, 200h))  // The first link may have expired.
    (before, since) = (cy_as_listed(), checkpoint())
    tab = signed_in("admin").open_tab("/people")
    tab.click("Account of cy@example.com")
    tab.click(resend)
    expect tab.is_visible("A new link is on its way to cy@example.com.")
    expect mails_since(since) == 1 and cy_as_listed() == before

    expect accept(old_code) fails e and e.kind is :invalid
    accept(mailed_code("cy", since))
    cy = cy_as_listed()
    expect (cy.name, cy.role, cy.team) == ("Cy", :architect, some(lab.id("Radio")))
    expect signed_in("cy").send(Server.account.me()).is_architect

    wait(15s)
    tab.click("Account of cy@example.com")
    expect tab.texts(css("[role=menuitem]")) == ["Make engineer", "Make admin", "Disable"]
  })
}

test "just those who may withdraw an invitation may send it again" {
  (role, senders_role) = (Role.all[each(0..3)], Role.all[each(0..3)])
  play(() => {
    (sender, _) = invited("sam", senders_role)
    _ = invite_cy(role)
    (id, since) = (cy_as_listed().id, checkpoint())
    may = senders_role is :admin or (senders_role is :architect and role is :engineer)
    status = if may { 200 } else { 403 }
    expect sender.post_call(Server.people.resend(id)).status() == status
    expect mails_since(since) == if may { 1 } else { 0 }
    expect sender.post_call(Server.people.withdraw(id)).status() == status
  })
}

test "once an invitation is withdrawn, the address can be invited afresh" {
  play(() => {
    lab = Lab()
    _ = invite_cy(:architect)
    signed_in("admin").send(Server.people.withdraw(cy_as_listed().id))
    accept(invite_cy(:engineer, lab.id("Baseband")))
    expect cy_as_listed().role is :engineer and cy_as_listed().team == lab.id("Baseband")
  })
}

test "sending an invitation again from a menu that's out of date mails nothing, and says why"
    with test_tabs {
  play(() => {
    (admin, code) = (signed_in("admin"), invite_cy(:engineer))
    id = cy_as_listed().id
    tab = admin.open_tab("/people")
    tab.click("Account of cy@example.com")
    refusal = match each(0..3) {
      0 => {
        accept(code)
        "They've already accepted their invitation."
      }
      1 => {
        admin.send(Server.people.withdraw(id))
        "That person's invitation has been withdrawn."
      }
      else => {
        admin.send(Server.people.set_disabled(id, true))
        "Their account has to be enabled first."
      }
    }

    (before, since) = (admin.send(Server.people.list()), checkpoint())
    tab.click(resend)
    expect tab.screen().contains(refusal) and not tab.screen().contains("on its way")
    expect mails_since(since) == 0 and admin.send(Server.people.list()) == before
  })
}

test "of two invitations to one address at once, just one is saved" {
  play(() => {
    admin = signed_in("admin")
    replies = simulate(only: [], () => tasks.map_index(2, i => match i {
      0 => admin.post_call(Server.people.invite("Cy", "cy@example.com", :architect))
      else => admin.post_call(Server.people.invite("Cy", "CY@example.com", :engineer))
    }))

    statuses = (replies[0].status(), replies[1].status())
    expect statuses == if cy_as_listed().role is :architect { (200, 400) } else { (400, 200) }
  })
}
