// Closing a fault as fixed, and what happens if it comes back.
import test_tabs { BrowserTab, css }
import server/scenarios { TestClient }
import ./findings
import ./history
import ./lab { Lab }
import ./main { play }
import ./scenes { lab_fixed_by_two_repairs, usual_start }

with scenarios

fn is_not_fixed(lab: Lab, who: TestClient) -> Bool {
  lab.close_as_fixed(who) fails e and e.message.starts_with("To be closed as fixed")
}

fn team_cannot_close(lab: Lab) -> Bool {
  is_not_fixed(lab, lab.tia) and [none, some("Fronthaul"), some("Mixer")].all(cause => {
    lab.close(lab.tia, cause) fails e and e.message.contains("can only close it as fixed")
  })
}

test "a team closes a repaired fault only as fixed, once the signal is good at the very end" {
  play(() => {
    lab = usual_start()
    lab.repair(lab.tia, "Fronthaul")
    expect team_cannot_close(lab)
    lab.record(lab.tia, :good, "Fronthaul")
    expect lab.desk().is_empty() and lab.suspects() == ["Mixer", "Amplifier"]
    expect team_cannot_close(lab)

    lab.record(lab.tia, :good, "Amplifier")
    expect lab.close(lab.tia, none) fails e and e.message.contains("can only close it as fixed")
    expect lab.close_as_fixed(lab.bo) fails e and e.message.starts_with("Only its team or")
    lab.ask(lab.tia)
    lab.close_as_fixed(each(lab.tia, lab.ada))
    expect lab.stage() is :fixed and lab.bo.send(Server.findings.of_fault(1)).cause is none
    expect lab.bo.send(Server.history.list(1))[0].event.summary == "closed it as fixed"
    expect lab.close_as_fixed(lab.ada) fails e and e.message.contains("has been closed")
  })
}

test "not even an architect closes a fault as fixed without a repair, or on an older signal" {
  play(() => {
    lab = Lab()
    lab.open(lab.bo)
    lab.record(lab.bo, :good, "Amplifier")
    expect is_not_fixed(lab, lab.ada)

    lab.move("Encoder", before: none)
    lab.repair(lab.bo, "Encoder")
    lab.remove("Encoder")
    expect lab.stage() is :all_clear and is_not_fixed(lab, lab.ada)
    lab.record(lab.bo, :good, "Amplifier")
    lab.close_as_fixed(lab.bo)
  })
}

test "a fault can't be closed as fixed while a bad finding stands, or on a good one that's set aside" {
  play(() => {
    lab = usual_start()
    lab.repair(lab.tia, "Fronthaul")
    lab.record(lab.tia, :good, "Amplifier")
    if each(true, false) { lab.record(lab.ray, :bad, "Mixer") } else { lab.set_aside(lab.tia, 3) }
    expect is_not_fixed(lab, lab.ada)
  })
}

test "an architect can close a fault that awaits a retest, and reopening it outdates nothing" {
  play(() => {
    lab = usual_start()
    lab.repair(lab.ada, "Fronthaul")
    expect lab.set_aside(lab.ada, 1) fails e and e.message.contains("is outdated")
    expect is_not_fixed(lab, lab.ada)
    lab.close(lab.ada, each(none, some("Fronthaul")))
    expect lab.stage() is :closed

    lab.reopen(lab.tia)
    expect lab.stage() is :awaiting_retest and lab.outdaters()[0] == ""
    expect lab.suspects() == ["Fronthaul", "Mixer", "Amplifier"]
  })
}

const by_reopening = "the fault's reopening"

test "reopening a fixed fault starts the search afresh, but isn't evidence" {
  play(() => {
    lab = lab_fixed_by_two_repairs()
    lab.reopen(lab.tia)
    expect lab.outdaters() == [
      by_reopening,
      "bo's repair of Encoder",
      by_reopening,
      "ray's repair of Mixer",
      by_reopening,
    ]
    expect lab.suspects().size == 5 and lab.owner() == "Radio" and lab.retest() == :waived
    expect is_not_fixed(lab, lab.ray)
    expect lab.needs_evidence(lab.ray, "Baseband")

    lab.record(lab.ray, :bad, "Encoder")
    expect lab.desk().is_empty()
    lab.hand_off(lab.ray, "Baseband")
    lab.repair(lab.bo, "Encoder")
    expect lab.retest() == :waiting
  })
}

test "a fault that came back is fixed again by a fresh good signal at the end" {
  play(() => {
    lab = lab_fixed_by_two_repairs()
    lab.remove("Amplifier")
    lab.reopen(lab.tia)
    expect lab.outdaters().last() == by_reopening
    lab.record(lab.ray, :good, "Mixer")
    expect lab.close(lab.ray, none) fails e and e.message.contains("can only close it as fixed")
    lab.close_as_fixed(lab.ray)
  })
}

// ## Through the page

// Records a finding wherever the screen suggests.
fn measure(tab: BrowserTab, look: Str) {
  tab.click("Record a finding")
  tab.click(look)
  tab.click("Record")
}

fn advice(tab: BrowserTab) -> Text { tab.texts(css(".advice")).join("") }

test "the screen leads a team from its repair to closing as fixed" with test_tabs {
  play(() => {
    lab = usual_start()
    lab.repair(lab.tia, "Fronthaul")
    tab = lab.tia.open_tab("/faults/1")
    expect tab.is_visible("Awaiting retest") and tab.has_text(css(".no-closing"), "retested")
    expect tab.texts(css(".suspect strong")) == ["Fronthaul", "Mixer", "Amplifier"]
    expect advice(tab) == "Measure after Fronthaul next, to retest the repair."

    measure(tab, "Looked good")
    expect tab.is_visible("The latest repair passed its retest.")
    expect advice(tab) == "Measure after Amplifier next, to see whether the fault is fixed."
    expect tab.name_of(css(".suggested")) == "After Amplifier: not measured"
    expect tab.has_text(css(".no-closing"), "only as fixed")
      and not tab.is_visible("Close as fixed")

    measure(tab, "Looked good")
    expect advice(tab) == "Nothing is suspect, so its team can close it as fixed."
    expect tab.count(css(".no-closing, .suggested")) == 0 and not tab.is_visible("Close the fault")
    expect not lab.bo.open_tab("/faults/1").is_visible("Close as fixed")
    tab.click("Close as fixed")
    tab.type("Why?", "It has run clean all night.")
    tab.click("Close it")
    expect tab.is_visible("It was fixed") and tab.is_disabled("After Mixer: not measured")
    expect not tab.is_visible("Record a finding") and not tab.is_visible("Close as fixed")

    tab.click("Reopen")
    expect tab.has_text(css("dialog"), "every finding that stands will be outdated")
    tab.type("Why?", "It's back.")
    tab.click("Reopen it")
    expect tab.count(css(".outdated")) == 5 and tab.count(css(".suspect")) == 5
    expect tab.texts(css(".outdater"))[0] == "Outdated by {by_reopening}."
    expect tab.has_text(css(".retest"), "No retest is awaited")
    expect advice(tab) == "Measure after Encoder next, to halve the suspects."
  })
}

test "the suggestion goes back to halving the suspects once a bad finding stands" with test_tabs {
  has_passed = each(true, false)
  play(() => {
    lab = Lab()
    lab.open(lab.bo)
    lab.repair(lab.bo, if has_passed { "Scheduler" } else { "Encoder" })
    tab = lab.bo.open_tab("/faults/1")
    expect tab.name_of(css(".suggested"))
      .starts_with(if has_passed { "After Scheduler" } else { "After Encoder" })
    if has_passed { lab.record(lab.ray, :bad, "Amplifier") }
    measure(tab, if has_passed { "Looked good" } else { "Looked bad" })
    expect (tab.texts(css(".retest"))[0], advice(tab))
      == if has_passed {
        (
          "The latest repair passed its retest.",
          "Measure after Fronthaul next, to halve the suspects.",
        )
      } else {
        (
          "The latest repair failed its retest.",
          "Measure after Scheduler next, to halve the suspects.",
        )
      }
  })
}

test "a team isn't told to close a repaired fault on a signal from before the repair"
    with test_tabs {
  play(() => {
    lab = usual_start()
    lab.repair(lab.tia, "Fronthaul")
    lab.move("Encoder", before: none)
    lab.remove("Fronthaul")
    tab = lab.tia.open_tab("/faults/1")
    expect tab.is_visible("All clear")
    expect advice(tab) == "Measure after Encoder next, to see whether the fault is fixed."
  })
}
