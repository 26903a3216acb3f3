// Recording a repair, and the findings that it outdates.
import test_tabs { css }
import server/saved_state
import server/scenarios { TestClient, wait }
import ./findings
import ./history
import ./lab { Lab }
import ./main { play }
import ./scenes { usual_start }

with scenarios

const by_tia = "tia's repair of Fronthaul"

test "a repair outdates the bad findings, even another team's from before a move, and no others" {
  play(() => {
    lab = usual_start()
    lab.record(lab.tia, :bad, "Mixer")
    lab.set_aside(lab.tia, 3)
    lab.repair(lab.tia, "Fronthaul")
    expect lab.outdaters() == ["", by_tia, by_tia, ""]
    expect lab.suspects() == ["Fronthaul", "Mixer", "Amplifier"]

    line = lab.bo.send(Server.history.list(1))[0]
    expect (line.author, line.event.summary) == ("tia", "repaired Fronthaul")
    expect line.event.note == "Replaced it."

    lab.record(lab.tia, :good, "Amplifier")
    expect lab.desk().is_empty()
  })
}

test "only a suspect is repaired, by the fault's team if they own it, or by an architect" {
  play(() => {
    lab = usual_start()
    expect lab.repair(lab.tia, "Mixer") fails e and e.message == "The findings clear Mixer."
    expect lab.repair(lab.bo, "Fronthaul") fails e and e.message.starts_with("Only its team or")
    expect lab.repair(lab.ada, "Encoder") fails e and e.message == "The findings clear Encoder."
    lab.repair(lab.ada, "Fronthaul")

    lab.open(lab.bo)
    expect lab.repair(lab.bo, "Mixer", 2) fails e and e.message.contains("is another team's")
    expect lab.repair(lab.ray, "Mixer", 2) fails e and e.message.starts_with("Only its team or")
    lab.close(lab.bo, none, 2)
    expect lab.repair(lab.ada, "Mixer", 2) fails e and e.message.contains("has been closed")
  })
}

test "a repair is no way out of a contradiction" {
  play(() => {
    lab = usual_start()
    lab.record(lab.tia, :good, "Fronthaul")
    expect lab.repair(each(lab.tia, lab.ada), "Fronthaul") fails e
      and e.message.contains("the architect has to rule")
  })
}

test "an outdated finding can't be set aside, and doesn't keep its component on the path" {
  play(() => {
    lab = usual_start()
    expect lab.remove("Amplifier") fails e and e.message.contains("F-1 has a finding")
    lab.repair(lab.tia, "Fronthaul")
    expect lab.set_aside(lab.ada, 1) fails e and e.message.contains("is outdated")
    lab.remove("Amplifier")

    listed = lab.ada.send(Server.findings.of_fault(1)).findings
    expect listed.map(it => it.may_set_aside) == [true, false, false]
    expect listed.all(it => it.set_aside is none) and lab.outdaters() == ["", by_tia, by_tia]
  })
}

test "a finding whose component has gone didn't stand, so a repair leaves it alone" {
  var db = state.state_with_lost_finding()
  var tx = saved_state.fake_tx("ada", Moment.epoch(), roles.Role.architect.rank())
  bo = backend.fake_user("bo")
  record(edit db, edit tx, Seen.of(faults.heading(bo, db, 1).standing), "mixer", "Replaced it.")
  expect findings.of_fault(bo, db, 1).findings.map(it => it.outdated_by is none) == [true, true]
}

// ## Through the page

test "a repair is recorded, listed and drawn, and its outdated findings say why" with test_tabs {
  play(() => {
    lab = usual_start()
    lab.record(lab.tia, :bad, "Mixer")
    lab.set_aside(lab.tia, 3)
    tab = lab.tia.open_tab("/faults/1")
    expect not tab.is_visible("Repairs")
    tab.click("Record a repair")
    expect tab.is_visible("This will outdate 2 bad findings. Good findings stay.")
    tab.type("What was done?", " ")
    tab.click("Record the repair")
    expect tab.is_visible("New repair") and lab.retest() is none

    tab.type("What was done?", "Swapped the SFP.")
    tab.click("Record the repair")
    expect tab.is_visible("The latest repair is waiting for its retest.")
    expect tab.texts(css(".chain .repaired strong")) == ["Fronthaul"]
    expect tab.texts(css(".outdated .finding")) == ["Bad after Fronthaul", "Bad after Amplifier"]
    expect tab.texts(css(".outdater")) == ["Outdated by {by_tia}.", "Outdated by {by_tia}."]
    expect tab.texts(css(".set-aside .finding")) == ["Bad after Mixer"]
    expect tab.count(css(".probe-bad, .offers button")) == 0
      and not tab.is_visible("Record a repair")

    wait(10m)
    lab.remove("Fronthaul")
    tab.reload()
    expect tab.texts(css(".repairs :is(strong, p, small)"))
      == ["Fronthaul", "Swapped the SFP.", "tia, 10 minutes ago"]
    expect tab.has_text(css(".retest"), "No retest is awaited")
    expect tab.is_visible("Hand to Radio")
  })
}

fn offered(who: TestClient) -> List<Text> {
  tab = who.open_tab("/faults/1")
  if not tab.is_visible("Record a repair") { return [] }
  tab.click("Record a repair")
  tab.texts(css("option:not([value=''])"))
}

test "each person is offered just the repairs that they may record" with test_tabs {
  play(() => {
    lab = Lab()
    lab.open(lab.bo)
    lab.record(lab.bo, :bad, "Fronthaul")
    expect offered(lab.bo) == ["Scheduler", "Encoder"] and offered(lab.tia).is_empty()
    expect offered(lab.ada) == ["Scheduler", "Encoder", "Fronthaul"]
    lab.close(lab.bo, none)
    expect offered(lab.ada).is_empty()
  })
}

test "a repair's form picks no component out of several, and nobody outdates more than they were told"
    with test_tabs {
  play(() => {
    lab = Lab()
    lab.open(lab.bo)
    tab = lab.bo.open_tab("/faults/1")
    tab.click("Record a repair")
    tab.type("What was done?", "Reflashed it.")
    tab.click("Record the repair")
    expect tab.is_visible("This will outdate 0 bad findings. Good findings stay.")

    tab.type("Repaired component", lab.id("Encoder"))
    lab.record(lab.ray, :bad, "Mixer")
    wait(15s)
    tab.click("Record the repair")
    expect tab.has_text(css("dialog"), "has changed since")
    expect tab.is_visible("This will outdate 1 bad finding. Good findings stay.")
    tab.click("Record the repair")
    expect tab.texts(css(".repairs strong")) == ["Encoder"]
  })
}
