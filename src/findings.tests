import tasks
import test_tabs { css }
import server/scenarios { becomes_true }
import ./lab { Lab }
import ./main { play }

with scenarios

test "anyone's findings narrow the suspects, which follow a change to the path" {
  play(() => {
    lab = Lab()
    lab.open(lab.bo)
    lab.record(lab.bo, :good, "Scheduler")
    lab.record(lab.ray, :bad, "Mixer")
    expect lab.suspects() == ["Encoder", "Fronthaul", "Mixer"]

    lab.move("Amplifier", before: "Encoder")
    lab.remove("Fronthaul")
    expect lab.suspects() == ["Amplifier", "Encoder", "Mixer"]
    expect lab.record(lab.tia, :good, "Fronthaul") fails e
      and e.message == "That component is no longer on this path."
  })
}

test "a component can't be removed from under a finding" {
  play(() => {
    lab = Lab()
    lab.open(lab.bo)
    lab.record(lab.ray, :bad, "Mixer")
    expect lab.remove("Mixer") fails e
      and e.message.contains("F-1 has a finding after this component")
  })
}

test "a finding on any open fault keeps its component, until it's set aside" {
  play(() => {
    lab = Lab()
    lab.open(lab.bo)
    lab.open(lab.ray)
    lab.record(lab.ray, :bad, "Mixer", 2)
    expect lab.remove("Mixer") fails e and e.message.contains("F-2 has a finding")
    lab.set_aside(lab.ray, 0, 2)
    lab.remove("Mixer")
  })
}

test "findings that arrive at the same time are all kept" {
  play(() => {
    lab = Lab()
    lab.open(lab.bo)
    simulate(only: [], () => {
      _ = tasks.map_index(3, i => match i {
        0 => lab.record(lab.bo, :good, "Encoder")
        1 => lab.record(lab.tia, :bad, "Amplifier")
        else => lab.record(lab.ray, :bad, "Mixer")
      })
    })

    expect lab.ada.send(Server.findings.of_fault(1)).findings.size == 3
    expect lab.suspects() == ["Fronthaul", "Mixer"]
  })
}

test "a finding that an older release left without its component is listed as not counting" {
  shown = of_fault(backend.fake_user("bo"), state.state_with_lost_finding(), 1)
  expect shown.findings.map(it => (it.set_aside else "", it.may_set_aside))
    == [("", true), ("Its component has been removed.", false)]
}

// ## Through the page

test "the drawing and the advice follow each finding" with test_tabs {
  play(() => {
    lab = Lab()
    lab.open(lab.bo)
    tab = lab.bo.open_tab("/faults/1")
    expect tab.count(css(".suspect")) == 5 and tab.is_visible("Every component is still suspect")
    expect tab.is_visible("Measure after Encoder next, to halve the suspects.")

    tab.click("Record a finding")
    tab.click("Record")
    expect tab.is_visible("Say whether the signal looked good or bad.")
    tab.click("Looked bad")
    expect tab.is_visible("This leaves 2 suspects, Scheduler and Encoder.")
    tab.click("Looked good")
    expect tab.is_visible("This leaves 3 suspects, from Fronthaul to Amplifier.")
    tab.type("What did you measure?", "EVM 1.2%")
    tab.click("Record")
    expect tab.texts(css(".suspect strong")) == ["Fronthaul", "Mixer", "Amplifier"]
    expect tab.name_of(css(".suggested")) == "After Fronthaul: not measured"

    tab.click("After Mixer: not measured")
    tab.click("Looked bad")
    tab.click("Record")
    expect tab.texts(css(".suspect strong")) == ["Fronthaul", "Mixer"]
    expect tab.texts(css("li:has(.wire-good) strong")) == ["Scheduler", "Encoder"]
    expect tab.texts(css("li:has(.wire-bad) strong")) == ["Mixer", "Amplifier"]
    expect tab.name_of(css(".probe-good")) == "After Encoder: good"
    expect tab.name_of(css(".probe-bad")) == "After Mixer: bad"
    expect tab.texts(css(".finding")) == ["Bad after Mixer", "Good after Encoder"]
    expect tab.texts(css(".findings .typed")) == ["EVM 1.2%"]

    lab.record(lab.tia, :good, "Fronthaul")
    expect becomes_true(15s, () => tab.is_visible("Down to one suspect, Mixer"))
    expect tab.count(css(".suggested")) == 0
  })
}

test "a finding's form warns if it would add nothing, or contradict another" with test_tabs {
  play(() => {
    lab = Lab()
    lab.open(lab.bo)
    lab.record(lab.bo, :good, "Fronthaul")
    tab = lab.ray.open_tab("/faults/1")
    tab.click("After Encoder: not measured")
    tab.click("Looked good")
    expect tab.is_visible("This agrees with what's known, and clears no suspect.")
    tab.click("Looked bad")
    expect tab.has_text(css(".forecast"), "so the fault goes to the architect")
  })
}

test "a good signal at the end of the path leaves nobody to hand the fault to" with test_tabs {
  play(() => {
    lab = Lab()
    lab.open(lab.bo)
    lab.record(lab.ray, :good, "Amplifier")
    tab = lab.bo.open_tab("/faults/1")
    expect tab.is_visible("All clear") and tab.is_visible("No other team owns a suspect.")
    expect tab.count(css(".suspect")) == 0 and tab.is_visible("Close the fault")
  })
}
