// Recording a repair, and the findings that it outdates.
import server/scenarios
import ./findings
import ./history
import ./lab { Lab, usual_start }
import ./main { play }

with scenarios

const by_tia = "tia's repair of Fronthaul"

test "a repair outdates the bad findings, even another team's from before a move, and no others" {
  play(() => {
    lab = usual_start()
    lab.record(lab.tia, :bad, "Mixer")
    lab.set_aside(lab.tia, 3)
    lab.repair(lab.tia, "Fronthaul")
    expect lab.outdaters() == ["", by_tia, by_tia, ""]
    expect lab.suspects() == ["Fronthaul", "Mixer", "Amplifier"]

    line = lab.bo.send(Server.history.list(1))[0]
    expect (line.author, line.event.summary) == ("tia", "repaired Fronthaul")
    expect line.event.note == "Replaced it."

    lab.record(lab.tia, :good, "Amplifier")
    expect lab.desk().is_empty()
  })
}

test "only a suspect is repaired, by the fault's team if they own it, or by an architect" {
  play(() => {
    lab = usual_start()
    expect lab.repair(lab.tia, "Mixer") fails e and e.message == "The findings clear Mixer."
    expect lab.repair(lab.bo, "Fronthaul") fails e and e.message.starts_with("Only its team or")
    expect lab.repair(lab.ada, "Encoder") fails e and e.message == "The findings clear Encoder."
    lab.repair(lab.ada, "Fronthaul")

    lab.open(lab.bo)
    expect lab.repair(lab.bo, "Mixer", 2) fails e and e.message.contains("is another team's")
    expect lab.repair(lab.ray, "Mixer", 2) fails e and e.message.starts_with("Only its team or")
    lab.close(lab.bo, none, 2)
    expect lab.repair(lab.ada, "Mixer", 2) fails e and e.message.contains("has been closed")
  })
}

test "a repair is no way out of a contradiction" {
  play(() => {
    lab = usual_start()
    lab.record(lab.tia, :good, "Fronthaul")
    expect lab.repair(each(lab.tia, lab.ada), "Fronthaul") fails e
      and e.message.contains("the architect has to rule")
  })
}

test "an outdated finding can't be set aside, and doesn't keep its component on the path" {
  play(() => {
    lab = usual_start()
    expect lab.remove("Amplifier") fails e and e.message.contains("F-1 has a finding")
    lab.repair(lab.tia, "Fronthaul")
    expect lab.set_aside(lab.ada, 1) fails e and e.message.contains("is outdated")
    lab.remove("Amplifier")

    listed = lab.ada.send(Server.findings.of_fault(1)).findings
    expect listed.map(it => it.may_set_aside) == [true, false, false]
    expect listed.all(it => it.set_aside is none) and lab.outdaters() == ["", by_tia, by_tia]
  })
}

test "a finding whose component has gone didn't stand, so a repair leaves it alone" {
  play(() => {
    lab = usual_start()
    lab.close(lab.ada, none)
    lab.remove("Amplifier")
    lab.reopen(lab.tia)
    lab.repair(lab.tia, "Fronthaul")
    expect lab.outdaters() == ["", "", by_tia]
  })
}
