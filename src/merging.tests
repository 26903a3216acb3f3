import calls { Edit }
import tasks
import test_tabs { BrowserTab, css }
import server/saved_state
import server/scenarios { becomes_true, kill, start, wait }
import ./faults
import ./findings
import ./lab { Lab, report }
import ./main { play }
import ./paths { ComponentDetails }
import ./people { id_of }
import ./roles { Role }
import ./scenes { lab_bad_after_fronthaul }
import ./state { empty_state }
import ./teams
import ./closing
import ./handoffs

fn team_names(lab: Lab) -> List<Text> { lab.ada.send(Server.teams.list()).map(it => it.name) }

// How many people, components and open faults would move.
fn counts(lab: Lab, team: Str) -> (Int, Int, Int) {
  moving = lab.holdings(team).value
  (moving.people, moving.components, moving.open_faults)
}

test "a merge moves the people, components and open faults, and outlasts a restart" with scenarios {
  play(() => {
    lab = lab_bad_after_fronthaul()
    (earlier, findings_before) =
      (lab.summaries(), lab.ada.send(Server.findings.of_fault(1)).findings)
    expect counts(lab, "Transport") == (1, 1, 1)
    lab.merge("Transport", "Radio")
    if each(false, true) {
      kill()
      start([])
    }

    radio = lab.ada.send(Server.teams.profiles())[1]
    expect team_names(lab) == ["Baseband", "Radio"] and lab.owner() == "Radio"
    expect radio.members == ["ray", "tia"] and radio.owned == 1
    expect radio.components == ["Fronthaul", "Mixer", "Amplifier"]
    expect lab.suspects() == ["Scheduler", "Encoder", "Fronthaul"]
    expect lab.ada.send(Server.findings.of_fault(1)).findings == findings_before
    expect lab.summaries() == ["merged Transport into Radio, which now has it"] + earlier
    expect earlier.last() == "opened it with Transport"

    newest = lab.lines()[0]
    expect (newest.author, newest.event.note) == ("ada", "They share a lab now.")
    expect lab.ada.send(Server.handoffs.custody(1)).turns.map(it => it.team_name)
      == ["Transport", "Radio"]

    lab.hand_off(lab.tia, "Baseband")
    expect lab.owner() == "Baseband"
  })
}

test "a merge moves the components on every path, and counts each, whatever it's called"
    with scenarios {
  play(() => {
    lab = Lab()
    details = ComponentDetails { name: each("Switch", "Fronthaul"), team: lab.id("Transport") }
    _ = lab.ada.send(Server.paths.add_component(lab.ada.send(Server.paths.add("Uplink")), details))
    expect counts(lab, "Transport") == (1, 2, 0)
    lab.merge("Transport", "Radio")
    expect lab.ada.send(Server.paths.list())[1].components.map(it => it.team_name) == ["Radio"]

    lab.open(lab.bo)
    lab.record(lab.bo, :good, "Encoder")
    [offer] = lab.bo.send(Server.handoffs.custody(1)).offers else panic("there's just one offer")
    expect offer.team_name == "Radio" and offer.suspects == ["Fronthaul", "Mixer", "Amplifier"]
    lab.hand_off(lab.bo, "Radio")
  })
}

test "a merge leaves closed faults and other teams' faults alone" with scenarios {
  play(() => {
    lab = lab_bad_after_fronthaul()
    lab.close(lab.tia, "Fronthaul")
    for who in [copy lab.bo, copy lab.ray, copy lab.tia, copy lab.tia] { lab.open(who) }
    expect counts(lab, "Transport") == (1, 1, 2)
    lab.merge("Transport", "Radio")
    expect [1, 2, 3, 4, 5].map(number => (lab.owner(number), lab.line_count(number)))
      == [("Transport", 3), ("Baseband", 1), ("Radio", 1), ("Radio", 2), ("Radio", 2)]
    expect lab.ada.send(Server.findings.of_fault(1)).components[2].team_name == "Transport"
  })
}

test "a merge needs an architect, a reason, and two teams that are still there" with scenarios {
  play(() => {
    var lab = lab_bad_after_fronthaul()
    lab.add_team("Field")
    lab.ada.send(Server.teams.remove(lab.id("Field")))
    (seen, before) = (lab.holdings("Transport"), lab.ada.send(Server.teams.profiles()))
    expect lab.tia.send(Server.merging.merge(seen, lab.id("Radio"), "We'd like to.")) fails e
      and e.kind is :forbidden
    expect lab.merge("Radio", "Radio") fails e
      and e.message == "A team can't be merged into itself."
    expect lab.merge("Field", "Radio") fails e and e.message == "That team has been removed."
    expect lab.merge("Radio", "Field") fails e and e.message == "That team has been removed."
    expect lab.ada.send(Server.teams.profiles()) == before and lab.line_count() == 2

    lab.merge("Transport", "Radio")
    after = lab.ada.send(Server.teams.profiles())
    expect lab.merge("Transport", "Baseband") fails e and e.message == is_gone
    expect lab.merge("Baseband", "Transport") fails e and e.message == is_gone
    expect lab.ada.send(Server.teams.profiles()) == after and lab.line_count() == 3
  })
}

const is_gone = "Transport has been merged into Radio."

test "a merge ends a request for an order, but not the wait for a retest" with scenarios {
  play(() => {
    lab = lab_bad_after_fronthaul()
    lab.repair(lab.tia, "Fronthaul")
    lab.ask(lab.tia)
    lab.merge("Transport", "Radio")
    expect lab.desk().is_empty() and lab.stage() is :awaiting_retest
    lab.record(lab.ray, :good, "Amplifier")
    lab.close_as_fixed(lab.ray)
    expect lab.stage() is :fixed
  })
}

test "a team that has been merged away can't be given anything, renamed or removed" with scenarios {
  play(() => {
    lab = Lab()
    lab.open(lab.bo)
    lab.merge("Transport", "Radio")
    (ada, gone) = (copy lab.ada, lab.id("Transport"))
    expect ada.send(Server.people.set_team(id_of(ada, "bo"), gone)) fails e and e.message == is_gone
    expect ada.send(Server.people.invite("Ann", "ann@example.com", :engineer, gone)) fails e
      and e.message == is_gone
    expect lab.give("Mixer", "Transport") fails e and e.message == is_gone
    expect ada.send(Server.paths.add_component(lab.path, ComponentDetails {
      name: "Switch",
      team: gone,
    })) fails e and e.message == is_gone

    expect lab.order(ada, "Transport") fails e and e.message == is_gone
    expect lab.hand_off(lab.bo, "Transport") fails e and e.message == is_gone
    expect ada.send(Server.faults.open(lab.path, report(), gone)) fails e and e.message == is_gone
    expect ada.send(Server.teams.rename(gone, Edit.of("Transport", "Haul"))) fails e
      and e.message == is_gone
    expect ada.send(Server.teams.remove(gone)) fails e and e.message == is_gone

    is_taken = "Transport has been merged into Radio, and its name stays taken."
    expect ada.send(Server.teams.add("transport")) fails e and e.message == is_taken
    expect ada.send(Server.teams.rename(lab.id("Radio"), Edit.of("Radio", "Transport"))) fails e
      and e.message == is_taken
  })
}

test "a team that has taken another in can't be removed, but can be merged" with scenarios {
  play(() => {
    var lab = Lab()
    lab.add_team("Lab")
    lab.add_team("Field")
    expect counts(lab, "Lab") == (0, 0, 0)
    lab.merge("Lab", "Field")
    expect lab.ada.send(Server.teams.remove(lab.id("Field"))) fails e
      and e.message == "This team has taken in another, so it has to stay. You can merge it."

    lab.merge("Field", "Radio")
    expect team_names(lab) == ["Baseband", "Radio", "Transport"]
    expect lab.merge("Lab", "Baseband") fails e and e.message == "Lab has been merged into Radio."
  })
}

test "a disabled person whom an older release left on the team is taken off it" {
  var db = empty_state(), tx = saved_state.fake_tx("ada", Moment.epoch(), Role.architect.rank())
  ann = members.add_account(edit tx, "ann", members.no_password(), database).id
  members.disable(edit tx, ann, members.allowed_by_app(), database)
  for id in [ann, "tia"] { db.set_team(id, "transport") }
  viewer = db.writer(tx)
  expect holdings(db, viewer, tx.members, "transport").people == 1
  db.move_people(tx.members, "transport", "radio")
  expect db.team_of(viewer, ann) is none and db.team_of(viewer, "tia") == "radio"
}

// ## Closed faults

fn causes(lab: Lab) -> List<(Text, Int)> {
  lab.ada.send(Server.teams.profiles()).map(it => (Text(it.team.name), it.caused))
}

test "a closed fault keeps its team until it's reopened, even after two merges"
    with scenarios, test_tabs {
  play(() => {
    lab = lab_bad_after_fronthaul()
    lab.record(lab.tia, :good, "Encoder")
    lab.close(lab.tia, "Fronthaul")
    lab.merge("Transport", "Radio")
    expect causes(lab) == [("Baseband", 0), ("Radio", 1)]
    lab.merge("Radio", "Baseband")
    expect causes(lab) == [("Baseband", 1)]

    tab = lab.ray.open_tab("/faults/1")
    expect tab.is_visible("Last owned by Transport")
    tab.click("Reopen")
    expect tab.has_text(css("dialog"), "It goes to Baseband, which has taken in the team")
    tab.type("Why?", "It's back.")
    tab.click("Reopen it")
    expect tab.is_visible("Owned by Baseband") and lab.suspects() == ["Fronthaul"]
    expect tab.texts(css(".summary"))[0]
      == "ray reopened it, and it went to Baseband, which has taken in Transport"
  })
}

test "a fixed fault starts afresh with the remaining team, and nobody held it while it was closed"
    with scenarios {
  play(() => {
    lab = lab_bad_after_fronthaul()
    lab.repair(lab.tia, "Fronthaul")
    lab.record(lab.tia, :good, "Amplifier")
    wait(1h)
    lab.close_as_fixed(lab.tia)
    lab.merge("Transport", "Radio")
    wait(5h)
    lab.reopen(lab.bo)
    wait(2h)
    turns = lab.ada.send(Server.handoffs.custody(1)).turns
    expect turns.map(it => "{it.team_name} {it.length.ms() / 60_000}")
      == ["Transport 60", "Radio 120"]
    expect lab.stage() is :unmeasured
  })
}

test "the remaining team can edit the report of a fault that the old team closed" with scenarios {
  play(() => {
    lab = Lab()
    _ = lab.ada.send(Server.faults.open(lab.path, report(), lab.id("Transport")))
    lab.close(lab.tia, "Fronthaul")
    lab.merge("Transport", "Radio")
    editing = Server.faults.edit_report(1, Edit.of(report(), report("Hum")))
    expect lab.bo.send(editing) fails e and e.kind is :forbidden

    engineer = each(copy lab.tia, copy lab.ray)
    expect engineer.send(Server.faults.heading(1)).may_edit
    expect engineer.send(editing).title == "Hum" and lab.owner() == "Transport"
  })
}

// ## Going back

test "a merge doesn't let a fault go back to the same people without new evidence" with scenarios {
  play(() => {
    var lab = lab_bad_after_fronthaul()
    lab.hand_off(lab.tia, "Baseband")
    lab.add_team("Field")
    lab.merge("Transport", "Radio")
    remaining: Text = each("Radio", "Field")
    if remaining == "Field" { lab.merge("Radio", "Field") }

    expect lab.bo.send(Server.handoffs.custody(1)).offers.map(it => it.refusal is none) == [false]
    expect lab.hand_off(lab.bo, remaining) fails e
      and e.message.starts_with("{remaining} has had this fault.")

    lab.record(lab.bo, :good, "Encoder")
    lab.hand_off(lab.bo, remaining)
  })
}

test "after a merge, evidence has to be newer than the last time that the fault left either team"
    with scenarios {
  (first, second) = each(("Transport", "Radio"), ("Radio", "Transport"))
  play(() => {
    lab = Lab()
    _ = lab.ada.send(Server.faults.open(lab.path, report(), lab.id(first)))
    lab.order(lab.ada, second)
    lab.record(lab.bo, :good, "Scheduler")
    lab.order(lab.ada, "Baseband")
    lab.merge("Transport", "Radio")
    expect lab.hand_off(lab.bo, "Radio") fails e and e.message.starts_with("Radio has had this")
  })
}

// ## The Teams screen

fn fill_in_merge(tab: BrowserTab, team: Str, into: Str) {
  tab.click("Merge {team}")
  tab.type("Merge it into", into)
  tab.type("Why?", "They share a lab now.")
}

test "a merge's form says what will move, and the remaining team's card says whom it took in"
    with scenarios, test_tabs {
  play(() => {
    lab = lab_bad_after_fronthaul()
    tab = lab.ada.open_tab("/teams")
    fill_in_merge(tab, "Transport", "Radio")
    expect tab.texts(css("dialog option")) == ["Choose a team", "Baseband", "Radio"]
    expect tab.is_visible("1 person, 1 component and 1 open fault will move. This can't be undone.")
    tab.click("Merge them")
    expect tab.texts(css(".team h2")) == ["Baseband", "Radio"]
    expect tab.texts(css(".taken-in")) == ["Transport"]
    expect not lab.tia.open_tab("/teams").is_visible("Merge Radio")

    fill_in_merge(tab, "Radio", "Baseband")
    expect tab.has_text(css(".moving"), "2 people, 3 components and 1 open fault will move.")
    tab.click("Merge them")
    expect tab.texts(css(".taken-in")) == ["Radio · Transport"]
    expect tab.texts(css(".members .name")) == ["bo", "ray", "tia"]
    expect not tab.is_visible("Merge Baseband")
  })
}

test "a merge's form says if nothing will move, and still needs a reason"
    with scenarios, test_tabs {
  play(() => {
    var lab = Lab()
    lab.add_team("Lab")
    tab = lab.ada.open_tab("/teams")
    fill_in_merge(tab, "Lab", "Radio")
    expect tab.is_visible("Nothing will move. This can't be undone.")
    tab.type("Why?", " ")
    tab.click("Merge them")
    expect tab.is_visible("Write a few words, up to 4,000 characters.")
    expect team_names(lab).has("Lab")
  })
}

test "a merge needs a second look if more would move than the form said" with scenarios, test_tabs {
  play(() => {
    lab = lab_bad_after_fronthaul()
    (tab, stale) = (lab.ada.open_tab("/teams"), lab.holdings("Transport"))
    fill_in_merge(tab, "Transport", "Radio")
    lab.open(lab.tia)
    expect lab.ada.send(Server.merging.merge(stale, lab.id("Radio"), "As agreed.")) fails e
      and e.code == "changed_elsewhere"
    expect becomes_true(15s, () => tab.has_text(css(".moving"), "2 open faults"))
    tab.click("Merge them")
    expect lab.owner(2) == "Transport"
    tab.click("Merge them")
    expect lab.owner(2) == "Radio"
  })
}

type Attempt = put_on_team | invite | give | order | open | rename

// Gets a screen ready to give Transport something, and returns the button that would.
fn prepare(tab: BrowserTab, attempt: Attempt) -> Text {
  match attempt {
    :put_on_team => {
      tab.visit("/people")
      tab.click("Team of bo@example.com")
      "Transport"
    }
    :invite => {
      tab.visit("/people")
      tab.click("Invite someone")
      tab.type("Their name", "Ann")
      tab.type("Their email", "ann@example.com")
      tab.type("Their team", "Transport")
      "Invite"
    }
    :give => {
      tab.visit("/paths")
      tab.click("Edit Mixer")
      tab.type("Owned by", "Transport")
      "Save"
    }
    :order => {
      tab.visit("/faults/1")
      tab.click("Order a move")
      tab.type("Send it to", "Transport")
      tab.type("Why?", "Have a look.")
      "Give the order"
    }
    :open => {
      tab.visit("/new-fault")
      tab.type("What's wrong?", "Hum")
      tab.type("Site or rig", "Rig 2")
      tab.type("First owner", "Transport")
      "Open the fault"
    }
    :rename => {
      tab.click("Rename Transport")
      tab.type("Name", "Haul")
      "Save"
    }
  }
}

test "a screen from before the merge can't give the old team anything" with scenarios, test_tabs {
  attempt = Attempt.all[each(0..Attempt.all.size)]
  play(() => {
    lab = Lab()
    lab.open(lab.bo)
    lab.record(lab.bo, :bad, "Encoder")  // so that the merge leaves its suspects' teams alone
    tab = lab.ada.open_tab("/teams")
    button = prepare(tab, attempt)
    lab.merge("Transport", "Radio")
    merged = lab.ada.send(Server.teams.profiles())
    tab.click(button)
    expect tab.is_visible(is_gone) and lab.ada.send(Server.teams.profiles()) == merged
  })
}

// ## Races and crashes

test "of two teams that are merged into each other at once, one remains" with scenarios {
  play(() => {
    lab = lab_bad_after_fronthaul()
    merges = [("Transport", "Radio"), ("Radio", "Transport")].map(((team, into)) => {
      Server.merging.merge(lab.holdings(team), lab.id(into), "They share a lab now.")
    })

    replies = simulate(only: [], () => tasks.map_index(2, i => lab.ada.post_call(merges[i])))
    statuses = (replies[0].status(), replies[1].status())
    expect statuses == if lab.owner() == "Radio" { (200, 400) } else { (400, 200) }
    expect team_names(lab) == ["Baseband", lab.owner()]
  })
}

test "a fault that's reopened during a merge ends up with the remaining team" with scenarios {
  play(() => {
    lab = lab_bad_after_fronthaul()
    lab.close(lab.tia, "Fronthaul")
    merging = Server.merging.merge(lab.holdings("Transport"), lab.id("Radio"), "As agreed.")
    reopening = Server.closing.reopen(lab.seen(), "It's back.")
    replies = simulate(only: [], () => tasks.map_index(2, i => match i {
      0 => lab.ada.post_call(merging)
      else => lab.bo.post_call(reopening)
    }))

    // If the reopening came first, the form's count of open faults was out of date.
    statuses = (replies[0].status(), replies[1].status())
    expect statuses == if team_names(lab).has("Transport") { (400, 200) } else { (200, 200) }
    if statuses.0 != 200 { lab.merge("Transport", "Radio") }
    expect lab.owner() == "Radio"
  })
}

test "a merge is made whole and once, even if the server crashes or its disk fails" with scenarios {
  set_time_limit(5m)
  play(() => {
    lab = lab_bad_after_fronthaul()
    lab.open(lab.tia)
    before = lab.ada.send(Server.teams.profiles())
    same_call = lab.ada.with_header("idempotency-key", "merge")
    merging = Server.merging.merge(lab.holdings("Transport"), lab.id("Radio"), "As agreed.")
    _ = simulate(() => same_call.post_call(merging))
    meanwhile = lab.ada.send(Server.teams.profiles())
    same_call.send(merging)
    after = lab.ada.send(Server.teams.profiles())
    expect meanwhile == before or meanwhile == after
    expect after.map(it => it.owned) == [0, 2]
    expect (lab.line_count(1), lab.line_count(2)) == (3, 2)
  })
}
