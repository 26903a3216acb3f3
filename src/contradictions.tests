// Findings that turn out to be wrong, and those that contradict each other.
import test_tabs { css }
import server/scenarios { becomes_true }
import ./findings
import ./lab { Lab }
import ./main { play }
import ./requests

with scenarios

// The second and third findings contradict each other, and the first is beyond doubt.
fn lab_in_dispute() -> Lab {
  lab = Lab()
  lab.open(lab.bo)
  lab.record(lab.ray, :bad, "Mixer")
  lab.record(lab.bo, :good, "Fronthaul")
  lab.record(lab.tia, :bad, "Encoder")
  lab
}

test "an engineer can set aside their own finding, once, and nobody else's" {
  play(() => {
    lab = Lab()
    lab.open(lab.bo)
    lab.record(lab.ray, :bad, "Scheduler")
    expect not lab.bo.send(Server.findings.of_fault(1)).findings[0].may_set_aside
    expect lab.set_aside(lab.bo, 0) fails e
      and e.message == "Only its author or an architect can set a finding aside."
    lab.set_aside(lab.ray, 0)
    expect lab.suspects().size == 5
    expect lab.set_aside(lab.ada, 0) fails e and e.message.contains("already been set aside")
    for index in [-1, 1] {
      expect lab.set_aside(lab.ada, index) fails e and e.kind is :not_found
    }
  })
}

test "while findings contradict each other, only the architect can move things on" {
  play(() => {
    lab = lab_in_dispute()
    expect lab.suspects().is_empty() and lab.owner() == "Baseband"
    expect lab.hand_off(lab.bo, "Radio") fails e and e.message.contains("the architect has to rule")
    expect lab.set_aside(lab.bo, 1) fails e and e.message.contains("the architect has to rule")
    lab.order(lab.ada, "Transport")
  })
}

test "the architect sees which findings conflict, and settles it" with test_tabs {
  play(() => {
    lab = lab_in_dispute()
    tab = lab.ada.open_tab("/faults/1")
    expect tab.is_visible("The findings contradict each other") and tab.count(css(".suspect")) == 0
    expect tab.texts(css(".in-conflict .finding")) == ["Bad after Encoder", "Good after Fronthaul"]
    expect tab.texts(css("li:has(.wire-disputed) strong")) == ["Encoder", "Fronthaul"]

    tab.click("Set aside tia's “bad after Encoder”")
    tab.type("Why?", "The probe was loose.")
    tab.click("Set it aside")
    expect tab.is_visible("Set aside: The probe was loose.") and tab.count(css(".in-conflict")) == 0
    expect tab.texts(css(".suspect strong")) == ["Mixer"]
    lab.hand_off(lab.bo, "Radio")
  })
}

test "a finding that's set aside isn't new evidence, and nor is recording an old one again" {
  play(() => {
    lab = Lab()
    lab.open(lab.bo)
    lab.record(lab.tia, :bad, "Mixer")
    lab.set_aside(lab.tia, 0)
    lab.hand_off(lab.bo, "Transport")
    lab.record(lab.tia, :bad, "Mixer")
    lab.record(lab.tia, :bad, "Encoder")
    lab.set_aside(lab.tia, 2)
    expect lab.needs_evidence(lab.tia, "Baseband")
  })
}

test "a fault that was moved during a dispute can go back once a fresh finding narrows it" {
  play(() => {
    lab = lab_in_dispute()
    lab.order(lab.ada, "Transport")
    lab.set_aside(lab.ada, 1)
    expect lab.needs_evidence(lab.tia, "Baseband")
    lab.record(lab.tia, :bad, "Fronthaul")
    expect lab.needs_evidence(lab.tia, "Baseband")
    lab.record(lab.tia, :good, "Scheduler")
    lab.hand_off(lab.tia, "Baseband")
  })
}

test "an order that was given during a dispute isn't undone by a finding that adds nothing" {
  play(() => {
    lab = lab_in_dispute()
    lab.order(lab.ada, "Transport")
    lab.set_aside(lab.ada, 1)
    lab.record(lab.tia, :bad, "Amplifier")
    expect lab.needs_evidence(lab.tia, "Baseband")
  })
}

test "a contradiction stays on the desk after a request is declined, or an order is given" {
  play(() => {
    lab = lab_in_dispute()
    lab.ask(lab.bo)
    lab.ada.send(Server.requests.decline(lab.seen(), "Not yet."))
    expect lab.desk() == [1]
    lab.order(lab.ada, "Radio")
    expect lab.desk() == [1]
  })
}

// ## Findings from before a move

const has_changed_hands =
  "This fault has changed hands since that finding, so only an architect can set it aside."

test "a team can't withdraw the finding that it handed a fault back on" with test_tabs {
  play(() => {
    lab = Lab()
    lab.open(lab.bo)
    lab.hand_off(lab.bo, "Transport")
    lab.record(lab.tia, :bad, "Encoder")
    button = "Set aside tia's “bad after Encoder”"
    expect lab.tia.open_tab("/faults/1").is_visible(button)

    lab.hand_off(lab.tia, "Baseband")
    expect not lab.tia.open_tab("/faults/1").is_visible(button)
    expect lab.set_aside(lab.tia, 0) fails e and e.message == has_changed_hands
    expect lab.suspects() == ["Scheduler", "Encoder"]

    expect lab.ada.open_tab("/faults/1").is_visible(button)
    lab.set_aside(lab.ada, 0)
    expect lab.suspects().size == 5 and lab.owner() == "Baseband"
  })
}

test "an order isn't undone by swapping one's own old finding for a weaker one" {
  play(() => {
    lab = Lab()
    lab.open(lab.bo)
    lab.record(lab.bo, :good, "Fronthaul")
    lab.record(lab.ray, :bad, "Encoder")
    lab.order(lab.ada, "Radio")
    lab.set_aside(lab.ada, 0)
    expect lab.set_aside(lab.ray, 1) fails e and e.message == has_changed_hands

    lab.record(lab.ray, :bad, "Mixer")
    expect lab.needs_evidence(lab.ray, "Baseband")
    lab.set_aside(lab.ray, 2)
    expect lab.suspects() == ["Scheduler", "Encoder"] and lab.owner() == "Radio"
  })
}

// ## Contradictions that come from the path

// The findings agree for as long as the Encoder comes before the Mixer.
fn lab_in_agreement() -> Lab {
  lab = Lab()
  lab.open(lab.bo)
  lab.record(lab.bo, :good, "Encoder")
  lab.record(lab.ray, :bad, "Mixer")
  lab
}

test "reordering the path can put a fault on the architect's desk, and take it off" with test_tabs {
  play(() => {
    lab = lab_in_agreement()
    tab = lab.ada.open_tab("/teams")
    expect lab.desk().is_empty()

    lab.move("Mixer", before: "Encoder")
    expect lab.desk() == [1] and becomes_true(15s, () => tab.is_visible("Your desk 1"))
    expect lab.hand_off(lab.bo, "Radio") fails e and e.message.contains("the architect has to rule")
    expect lab.close(lab.bo, none) fails e and e.message.contains("the architect has to rule")
    expect lab.set_aside(lab.bo, 0) fails e and e.message.contains("the architect has to rule")

    lab.move("Mixer", before: "Amplifier")
    expect lab.desk().is_empty()
    lab.hand_off(lab.bo, "Radio")
  })
}

test "a fault whose path was reordered while it was closed reaches the desk when it's reopened" {
  play(() => {
    lab = lab_in_agreement()
    lab.close(lab.bo, none)
    lab.move("Mixer", before: "Encoder")
    expect lab.desk().is_empty() and lab.suspects() == ["Fronthaul", "Mixer"]
    lab.reopen(lab.tia)
    expect lab.desk() == [1] and lab.suspects().is_empty()
  })
}
