import calls { Edit, Seen }
import server/access_test { Customer }
import server/scenarios { Reply, TestClient, anonymous, checkpoint }
import server/two_worlds
import ./account { joined, mailed_code, signed_in }
import ./attachments { attaching }
import ./faults
import ./lab { Lab, report }
import ./main { play }
import ./model/fault { Era }
import ./paths { ComponentDetails }
import ./people { id_of, invited }

// Everyone works on one board, so this tests the roles. It finds each export by itself, and fails
// if one lets in someone whom `set_up_users` lists as refused.
test "each route refuses those whom it isn't for" with scenarios {
  set_time_limit(5m)
  access_test.run(play, set_up_users, [:shared("/*")])
}

// The test above lets a `:shared` route send anything. This one plays a scene twice, changing only
// a secret, and fails if any route then sends an outsider something different.
test "only an architect can tell what a member's email address is" with scenarios {
  set_time_limit(5m)
  two_worlds.run(play, worlds => {
    admin = signed_in("admin")
    (bo, _) = invited("bo", team: admin.send(Server.teams.add("Baseband")))
    _ = worlds.secretly_either(
      owner: admin,
      outsiders: [bo, anonymous()],
      () => admin.post_call(Server.people.invite("Ann", "ann@example.com", :engineer)),
      () => admin.post_call(Server.people.invite("Ann", "amy@example.com", :engineer)),
    )
    _ = bo.post_call(attaching(1))
  })
}

// In the test above nobody else ever sees Ann, so it would miss an address that's shown beside her
// name.
test "an engineer can't tell a teammate's address from their work on a fault" with scenarios {
  set_time_limit(5m)
  two_worlds.run(
    play,
    worlds => {
      admin = signed_in("admin")
      team = admin.send(Server.teams.add("Baseband"))
      (bo, _) = invited("bo", team: team)
      path = admin.send(Server.paths.add("Downlink"))
      encoder =
        admin.send(Server.paths.add_component(path, ComponentDetails { name: "Encoder", team }))
      other_team = admin.send(Server.teams.add("Radio"))
      details = ComponentDetails { name: "Mixer", team: other_team }
      mixer = admin.send(Server.paths.add_component(path, details))
      _ = worlds.secretly_either(
        owner: admin,
        outsiders: [copy bo],
        () => open_and_measure(ann_at("ann", admin, team), path, mixer),
        () => open_and_measure(ann_at("amy", admin, team), path, mixer),
      )
      decide_on_fault(bo, encoder, other_team)
    },
    // Bo is given every word in the scene, so he would sign in with Ann's address and password.
    except: ["POST /_calls/account/sign_in"],
  )
}

fn ann_at(mailbox: Str, admin: TestClient, team: Str) -> TestClient {
  since = checkpoint()
  admin.send(Server.people.invite("Ann", "{mailbox}@example.com", :engineer, team))
  anonymous().send(Server.reset.set_password(mailed_code(mailbox, since), "a-password"))
  signed_in(mailbox)
}

fn open_and_measure(who: TestClient, path: Str, component: Str) -> Reply {
  number = who.send(Server.faults.open(path, report()))
  who.post_call(Server.findings.record(number, era_of(who, number), component, :bad))
}

// two_worlds can't make up arguments for these calls by itself.
fn decide_on_fault(who: TestClient, cause: Text, next_team: Str) {
  _ = who.post_call(attaching(1))
  _ = who.post_call(Server.handoffs.order(seen_by(who), next_team, "No."))
  _ = who.post_call(Server.requests.decline(seen_by(who), "No."))
  _ = who.post_call(Server.findings.set_aside(seen_by(who), 0, "No."))
  who.send(Server.closing.close(seen_by(who), cause, "No."))
  who.send(Server.closing.reopen(seen_by(who), "No."))
  who.send(Server.repairs.record(seen_by(who), cause, "No."))
  who.send(Server.findings.record(1, era_of(who), cause, :good))
  _ = who.post_call(Server.closing.close_as_fixed(seen_by(who), "No."))
  who.send(Server.handoffs.hand_off(seen_by(who), next_team))
}

fn seen_by(who: TestClient, number: Int = 1) -> Seen<faults.Snapshot> {
  Seen.of(who.send(Server.faults.heading(number)).standing)
}

fn era_of(who: TestClient, number: Int = 1) -> Seen<Era> {
  Seen.of(who.send(Server.findings.of_fault(number)).era)
}

test "someone who is on no team can't tell that there's a fault" with scenarios {
  set_time_limit(5m)
  two_worlds.run(play, worlds => {
    (lab, mal) = (Lab(), joined("mal"))
    _ = worlds.secretly(
      owner: lab.bo,
      outsiders: [mal, anonymous()],
      () => lab.bo.post_call(Server.faults.open(lab.path, report())),
    )
    _ = mal.post_call(attaching(1))
  })
}

// Each list has what a role may use after `except`, so a route that's added later is refused too.
const not_for_architects = """
  /_calls/people/* except /_calls/people/list /_calls/people/invite /_calls/people/withdraw
  /_calls/people/resend /_calls/people/set_disabled /_calls/people/set_team
  """

const not_for_engineers = """
  /_calls/people/* /_calls/teams/* /_calls/paths/* /_calls/handoffs/order /_calls/requests/decline
  /_calls/merging/* except /_calls/teams/list /_calls/teams/profiles /_calls/paths/list
  """

const not_for_newcomers = """
  /files/* /_calls/* except /_calls/account/* /_calls/reset/* /_calls/session /_calls/sign_out
  """

// This is called for each of two engineers, on one server.
fn set_up_users(name: Str) -> Customer {
  (engineer, newcomer) = (joined(name), joined("new-{name}"))
  (signed_out, admin) = (joined("old-{name}"), signed_in("admin"))
  expect signed_out.post("/_calls/sign_out", "").status() == 204
  ((architect, _), (leaver, leaver_id)) =
    (invited("architect-{name}", :architect), invited("left-{name}", :architect))
  admin.send(Server.people.set_disabled(leaver_id, true))

  team = admin.send(Server.teams.add("Team {name}"))
  admin.send(Server.people.set_team(id_of(admin, name), team))
  path = admin.send(Server.paths.add("Path {name}"))
  mixer = admin.send(Server.paths.add_component(path, ComponentDetails { name: "Mixer", team }))
  filter = admin.send(Server.paths.add_component(path, ComponentDetails { name: "Filter", team }))
  admin.send(Server.paths.move_component(path, filter, mixer))
  other_team = admin.send(Server.teams.add("Other team {name}"))
  antenna = admin.send(Server.paths.add_component(path, ComponentDetails {
    name: "Antenna",
    team: other_team,
  }))

  number = engineer.send(Server.faults.open(path, report("Fault of {name}")))
  engineer.send(attaching(number))
  (major, minor) = (report("Fault of {name}"), report("Fault of {name}", :minor))
  _ = engineer.send(Server.faults.edit_report(number, Edit.of(major, minor)))
  _ = engineer.send(Server.faults.edit_report(number, Edit.of(minor, major)))

  mended = engineer.send(Server.faults.open(path, report("Mended by {name}")))
  engineer.send(Server.repairs.record(seen_by(engineer, mended), mixer, "Replaced it."))
  engineer.send(Server.findings.record(mended, era_of(engineer, mended), antenna, :good))
  engineer.send(Server.closing.close_as_fixed(seen_by(engineer, mended), "It works."))

  Customer {
    people: [copy engineer, copy newcomer],
    staff: [admin, copy architect],
    staff_only: ["/_calls/people/*"],
    refused: [
      (signed_out, "/_calls/account/me"),
      (leaver, not_for_newcomers),
      (newcomer, not_for_newcomers),
      (engineer, not_for_engineers),
      (architect, not_for_architects),
    ],
  }
}
