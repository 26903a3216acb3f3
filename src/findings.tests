import tasks
import server/scenarios
import ./lab { Lab }
import ./main { play }

with scenarios

test "anyone's findings narrow the suspects, which follow a change to the path" {
  play(() => {
    lab = Lab()
    lab.open(lab.bo)
    lab.record(lab.bo, :good, "Scheduler")
    lab.record(lab.ray, :bad, "Mixer")
    expect lab.suspects() == ["Encoder", "Fronthaul", "Mixer"]

    lab.ada.send(Server.paths.move_component(lab.path, lab.id("Amplifier"), lab.id("Encoder")))
    lab.ada.send(Server.paths.remove_component(lab.path, lab.id("Fronthaul")))
    expect lab.suspects() == ["Amplifier", "Encoder", "Mixer"]
    expect lab.record(lab.tia, :good, "Fronthaul") fails e
      and e.message == "That component is no longer on this path."
  })
}

test "a component can't be removed from under a finding" {
  play(() => {
    lab = Lab()
    lab.open(lab.bo)
    lab.record(lab.ray, :bad, "Mixer")
    expect lab.ada.send(Server.paths.remove_component(lab.path, lab.id("Mixer"))) fails e
      and e.message.contains("F-1 has a finding after this component")
  })
}

test "findings that arrive at the same time are all kept" {
  play(() => {
    lab = Lab()
    lab.open(lab.bo)
    simulate(only: [], () => {
      _ = tasks.map_index(3, i => match i {
        0 => lab.record(lab.bo, :good, "Encoder")
        1 => lab.record(lab.tia, :bad, "Amplifier")
        else => lab.record(lab.ray, :bad, "Mixer")
      })
    })

    expect lab.ada.send(Server.findings.of_fault(1)).findings.size == 3
    expect lab.suspects() == ["Fronthaul", "Mixer"]
  })
}
