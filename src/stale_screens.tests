// A decision is refused if the fault or its suspects have changed since the person saw them.
import calls { Seen }
import tasks
import test_tabs { css }
import server/scenarios { wait }
import ./closing
import ./faults { Snapshot }
import ./findings
import ./handoffs
import ./lab { Lab }
import ./main { play }
import ./repairs
import ./requests
import ./scenes { lab_bad_after_mixer }

with scenarios

// There's a case for each mutation that takes a Seen<Snapshot>.
type Decision =
  | hand_off
  | order
  | ask
  | decline
  | set_aside
  | repair
  | close
  | close_as_fixed
  | reopen

// Baseband owns the fault, and the decision would be allowed. All but the Amplifier are suspect,
// unless the fault is to be closed as fixed.
fn lab_ready_for(decision: Decision) -> Lab {
  lab = lab_bad_after_mixer()
  if decision is :decline { lab.ask(lab.bo) }
  if decision is :reopen { lab.close(lab.bo, none) }
  if decision is :close_as_fixed {
    lab.repair(lab.bo, "Encoder")
    lab.record(lab.bo, :good, "Amplifier")
  }

  lab
}

fn decide(lab: Lab, decision: Decision, seen: Seen<Snapshot>) {
  match decision {
    :hand_off => lab.bo.send(Server.handoffs.hand_off(seen, lab.id("Radio")))
    :order => lab.ada.send(Server.handoffs.order(seen, lab.id("Radio"), "Have a look."))
    :ask => lab.bo.send(Server.requests.ask(seen, "We're stuck."))
    :decline => lab.ada.send(Server.requests.decline(seen, "Not yet."))
    :set_aside => lab.bo.send(Server.findings.set_aside(seen, 0, "The probe was loose."))
    :repair => lab.bo.send(Server.repairs.record(seen, lab.id("Encoder"), "Replaced it."))
    :close => lab.bo.send(Server.closing.close(seen, none, "It's gone."))
    :close_as_fixed => lab.bo.send(Server.closing.close_as_fixed(seen, "It's gone."))
    :reopen => lab.bo.send(Server.closing.reopen(seen, "It's back."))
  }
}

fn expect_second_look(lab: Lab, decision: Decision, stale: Seen<Snapshot>) {
  expect decide(lab, decision, stale) fails e and e.code == "changed_elsewhere"
  decide(lab, decision, lab.seen())
}

test "each decision needs a second look if the fault has changed, though its suspects haven't" {
  decision = Decision.all[each(0..Decision.all.size)]
  play(() => {
    lab = lab_ready_for(decision)
    seen = lab.seen()
    if decision is :reopen {
      lab.reopen(lab.tia)
      lab.close(lab.bo, "Encoder")
    } else if decision is :close_as_fixed {
      lab.record(lab.tia, :good, "Mixer")
    } else {
      lab.record(lab.tia, :bad, "Amplifier")
    }

    expect_second_look(lab, decision, seen)
  })
}

test "a decision on an open fault needs a second look if only its suspects have changed" {
  decision = each(Decision.hand_off, :order, :ask, :decline, :set_aside, :repair, :close)
  play(() => {
    lab = lab_ready_for(decision)
    seen = lab.seen()
    if each(true, false) {
      lab.move("Amplifier", before: "Mixer")
    } else {
      lab.give("Fronthaul", "Radio")
    }

    expect_second_look(lab, decision, seen)
  })
}

test "closing with a cause needs a second look if the fault has changed" with test_tabs {
  play(() => {
    lab = lab_bad_after_mixer()
    tab = lab.bo.open_tab("/faults/1")
    tab.click("Close the fault")
    tab.type("Cause", lab.id("Encoder"))
    tab.type("What was done?", "Rolled back the firmware.")
    closing = Server.closing.close(lab.seen(), lab.id("Encoder"), "Rolled back the firmware.")

    lab.record(lab.tia, :bad, "Amplifier")
    expect lab.bo.send(closing) fails e and e.code == "changed_elsewhere"
    wait(15s)
    tab.click("Close it")
    expect tab.has_text(css("dialog"), "has changed since") and lab.stage() is :narrowing
    tab.click("Close it")
    expect tab.is_visible("The cause was Encoder")
  })
}

test "a change to a component that isn't suspect doesn't stop a decision" {
  play(() => {
    lab = lab_ready_for(:hand_off)
    seen = lab.seen()
    lab.give("Amplifier", "Transport")
    decide(lab, :hand_off, seen)
    expect lab.owner() == "Radio"
  })
}

test "if closing races with a contradictory finding, just one of them is saved" {
  play(() => {
    lab = lab_ready_for(:close)
    (seen, era) = (lab.seen(), lab.era())
    replies = simulate(only: [], () => tasks.map_index(2, i => match i {
      0 => lab.bo.post_call(Server.closing.close(seen, none, "It's gone."))
      else => lab.ray.post_call(Server.findings.record(1, era, lab.id("Mixer"), :good))
    }))

    statuses = (replies[0].status(), replies[1].status())
    expect statuses == if lab.desk().is_empty() { (200, 400) } else { (400, 200) }
  })
}

test "if closing as fixed races with a bad finding, just one of them is saved" {
  play(() => {
    lab = lab_ready_for(:close_as_fixed)
    (seen, era) = (lab.seen(), lab.era())
    replies = simulate(only: [], () => tasks.map_index(2, i => match i {
      0 => lab.bo.post_call(Server.closing.close_as_fixed(seen, "It's gone."))
      else => lab.ray.post_call(Server.findings.record(1, era, lab.id("Mixer"), :bad))
    }))

    statuses = (replies[0].status(), replies[1].status())
    expect statuses == if lab.stage() is :fixed { (200, 400) } else { (400, 200) }
  })
}
