// Inviting someone who has already been invited, and sending an invitation again.
import test_tabs { BrowserTab, css }
import server/scenarios { Checkpoint, TestClient, anonymous, checkpoint, wait }
import ./account { mailed_code, signed_in }
import ./lab { Lab }
import ./main { play }
import ./people { Person, id_of, invited }
import ./reset
import ./roles { Role }
import ./teams

with scenarios

// Returns the code that was mailed.
fn invite_cy(role: Role, team: Text? = none) -> Text {
  since = checkpoint()
  signed_in("admin").send(Server.people.invite("Cy", "cy@example.com", role, team))
  mailed_code("cy", since)
}

fn cy_as_listed() -> Person {
  everyone = signed_in("admin").send(Server.people.list())
  everyone.first_where(it => it.email == "cy@example.com") else panic("not listed")
}

fn accept(code: Str) {
  anonymous().send(Server.reset.set_password(code, "a-password"))
}

fn mails_since(since: Checkpoint) -> Int {
  wait(1m)
  since.outgoing_calls("MAIL").size
}

test "“Invite someone” refuses an address that's already invited, and points to their menu"
    with test_tabs {
  play(() => {
    lab = Lab()
    code = invite_cy(:architect, lab.id("Radio"))
    (before, since) = (cy_as_listed(), checkpoint())
    tab = signed_in("admin").open_tab("/people")
    tab.click("Invite someone")
    tab.type("Their name", "Cyrus")
    tab.type("Their email", each("cy@example.com", "CY@example.com"))
    tab.click("Invite")
    expect cy_as_listed() == before and mails_since(since) == 0
    expect tab.is_visible(
      "That address has already been invited. For a new link, choose “Send the invitation again” from that person's menu."
    )

    accept(code)
  })
}

type Progress = waiting | expired | disabled | accepted

test "no invitation changes or mails anyone who is already listed, however it's filled in" (
  first_role: Role,
  first_has_team: Bool,
  progress: Progress,
  is_by_admin: Bool,
  role: Role,
  has_team: Bool,
  capitals: u16,
) {
  set_time_limit(5m)
  play(() => {
    team = signed_in("admin").send(Server.teams.add("Radio"))
    _ = invited("ada", :architect)
    code = invite_cy(first_role, if first_has_team { team } else { none })
    match progress {
      :waiting => {}
      :expired => wait(200h)
      :disabled => signed_in("admin").send(Server.people.set_disabled(cy_as_listed().id, true))
      :accepted => accept(code)
    }

    var address = ""
    for i, letter in "cy@example.com".bytes {
      address += if (capitals >> i) & 1 == 1 {
        "{Char(letter)}".upper_ascii()
      } else {
        "{Char(letter)}"
      }
    }

    inviter = signed_in(if is_by_admin { "admin" } else { "ada" })
    (before, since) = (inviter.send(Server.people.list()), checkpoint())
    inviting = Server.people.invite("Cyrus", address, role, if has_team { team } else { none })
    expect inviter.send(inviting) fails e and e.kind is :invalid | :forbidden
    expect inviter.send(Server.people.list()) == before and mails_since(since) == 0
  })
}
