// What settles a repair, and what has to wait until then.
import tasks
import server/scenarios { TestClient }
import /share/diagnosis { Signal }
import ./handoffs
import ./lab { Lab }
import ./main { play }
import ./model/actor { awaits_retest }
import ./model/retest { Retest }
import ./repairs
import ./scenes { usual_start }

with scenarios

fn lab_after_repair() -> Lab {
  lab = usual_start()
  lab.repair(lab.tia, "Fronthaul")
  lab
}

test "good at or after the repair passes it, and bad at or before it fails it" {
  (signal, component, outcome) = each(
    (Signal.good, "Encoder", Retest.waiting),
    (:good, "Fronthaul", :passed),
    (:good, "Amplifier", :passed),
    (:bad, "Scheduler", :failed),
    (:bad, "Fronthaul", :failed),
    (:bad, "Mixer", :waiting),
  )
  play(() => {
    lab = lab_after_repair()
    lab.record(lab.ray, signal, component)
    expect lab.retest() == outcome
  })
}

test "while a fault waits, its team can ask, but can't hand it off, repair it or close it" {
  play(() => {
    lab = lab_after_repair()
    expect lab.stage() is :awaiting_retest
    expect lab.hand_off(lab.tia, "Radio") fails e and e.message == awaits_retest
    expect lab.tia.send(Server.handoffs.custody(1)).offers.map(it => it.refusal)
      == [some(awaits_retest)]
    expect lab.repair(lab.tia, "Fronthaul") fails e and e.message == awaits_retest
    expect lab.repair(lab.ada, "Mixer") fails e and e.message == awaits_retest
    for cause in [none, some("Fronthaul")] {
      expect lab.close(lab.tia, cause) fails e and e.message.contains("can only close it as fixed")
    }

    lab.ask(lab.tia)
    expect lab.desk() == [1] and lab.retest() == :waiting
    lab.order(lab.ada, "Radio")
    expect lab.retest() == :waiting
  })
}

test "a failed repair waits again if the finding that failed it is set aside" {
  play(() => {
    lab = Lab()
    lab.open(lab.bo)
    lab.record(lab.bo, :good, "Scheduler")
    lab.record(lab.bo, :bad, "Fronthaul")
    lab.hand_off(lab.bo, "Transport")
    lab.repair(lab.tia, "Fronthaul")
    lab.record(lab.tia, :bad, "Amplifier")
    expect lab.hand_off(lab.tia, "Radio") fails e and e.message == awaits_retest

    lab.record(lab.tia, :bad, "Fronthaul")
    expect lab.retest() == :failed and lab.suspects() == ["Encoder", "Fronthaul"]
    expect lab.needs_evidence(lab.tia, "Baseband")
    expect lab.close(lab.tia, "Fronthaul") fails e and e.message.contains("only close it as fixed")

    lab.set_aside(lab.tia, 3)
    expect lab.retest() == :waiting
    lab.record(lab.tia, :bad, "Encoder")
    lab.hand_off(lab.tia, "Baseband")
  })
}

test "a second repair outdates the finding that failed the first, and needs its own retest" {
  play(() => {
    lab = lab_after_repair()
    lab.record(lab.tia, :bad, "Fronthaul")
    lab.repair(lab.ada, "Fronthaul")
    (first, second) = ("tia's repair of Fronthaul", "ada's repair of Fronthaul")
    expect lab.outdaters() == ["", first, first, second] and lab.retest() == :waiting
  })
}

test "a retest goes by the path as it is now, and only by the findings since the repair" {
  play(() => {
    lab = lab_after_repair()
    lab.move("Encoder", before: none)
    expect lab.suspects().is_empty() and lab.stage() is :awaiting_retest

    lab.move("Encoder", before: "Fronthaul")
    lab.record(lab.tia, :bad, "Mixer")
    lab.move("Mixer", before: "Fronthaul")
    expect lab.retest() == :failed
  })
}

test "nothing is awaited once the repaired component has been removed" {
  play(() => {
    lab = lab_after_repair()
    lab.remove("Fronthaul")
    expect lab.retest() == :removed and lab.suspects() == ["Mixer", "Amplifier"]
    lab.hand_off(lab.tia, "Radio")
  })
}

test "a contradiction outranks the wait, and a repair that's in dispute hasn't passed" {
  play(() => {
    lab = lab_after_repair()
    lab.record(lab.ray, :bad, "Mixer")
    lab.move("Encoder", before: none)
    expect lab.stage() is :contradictory and lab.retest() == :waiting and lab.desk() == [1]

    lab.record(lab.tia, :good, "Fronthaul")
    lab.record(lab.ray, :bad, "Fronthaul")
    expect lab.retest() == :failed
  })
}

test "if a repair races with a handoff or with another repair, just one is saved" {
  is_handoff = each(true, false)
  play(() => {
    lab = Lab()
    lab.open(lab.bo)
    seen = lab.seen()
    replies = simulate(only: [], () => tasks.map_index(2, i => match i {
      0 => lab.ada.post_call(Server.repairs.record(seen, lab.id("Mixer"), "Replaced it."))
      _ if is_handoff => lab.bo.post_call(Server.handoffs.hand_off(seen, lab.id("Radio")))
      else => lab.bo.post_call(Server.repairs.record(seen, lab.id("Encoder"), "Replaced it."))
    }))

    expect replies.map(it => it.status()).sorted() == [200, 400]
    expect (lab.owner() == "Radio") == (lab.retest() is none)
  })
}

// ## Going back

test "findings that were outdated since a fault left a team count against its return" {
  play(() => {
    lab = Lab()
    lab.open(lab.bo)
    lab.record(lab.bo, :good, "Mixer")
    lab.record(lab.tia, :bad, "Fronthaul")
    expect lab.repair(lab.ada, "Fronthaul") fails e and e.message.contains("has to rule")
    lab.order(lab.ada, "Transport")
    lab.set_aside(lab.ada, 0)
    lab.repair(lab.tia, "Fronthaul")
    lab.record(lab.tia, :bad, "Fronthaul")
    lab.record(lab.tia, :bad, "Mixer")
    expect lab.needs_evidence(lab.tia, "Baseband")
  })
}

test "findings that were already outdated when a fault left a team don't count against its return" {
  play(() => {
    lab = lab_after_repair()
    lab.order(lab.ada, "Radio")
    expect lab.retest() == :waiting
    lab.record(lab.ray, :bad, "Fronthaul")
    lab.hand_off(lab.ray, "Transport")
  })
}

test "a finding that would have let a fault go back no longer does once it's outdated" {
  play(() => {
    lab = Lab()
    lab.open(lab.bo)
    lab.hand_off(lab.bo, "Transport")
    lab.record(lab.tia, :bad, "Fronthaul")
    lab.repair(lab.tia, "Fronthaul")
    lab.remove("Fronthaul")
    expect lab.needs_evidence(lab.tia, "Baseband")
    lab.record(lab.tia, :bad, "Mixer")
    lab.hand_off(lab.tia, "Baseband")
  })
}
