// What a person has entered in a form stays as they left it.
import test_tabs { css }
import server/scenarios { wait }
import /share/diagnosis { Signal }
import ./lab { Lab }
import ./main { play }

with scenarios

test "a stray click outside a form doesn't throw away what was typed" with test_tabs {
  play(() => {
    lab = Lab()
    lab.open(lab.bo)
    tab = lab.bo.open_tab("/faults/1")
    tab.click("Record a finding")
    tab.type("What did you measure?", "EVM 1.2%")
    tab.point_at(css("dialog"), -40.0, 20.0)
    tab.pointer_down()
    tab.pointer_up()
    expect tab.is_visible("New finding") and tab.value("What did you measure?") == "EVM 1.2%"

    tab.press("escape")
    expect not tab.is_visible("New finding")
  })
}

test "a finding that arrives while a fault is being closed doesn't pick a cause" with test_tabs {
  play(() => {
    lab = Lab()
    lab.open(lab.bo)
    tab = lab.ada.open_tab("/faults/1")
    tab.click("Close the fault")
    tab.type("What was done?", "It's a duplicate.")
    lab.record(lab.ray, :good, "Mixer")
    wait(15s)
    tab.click("Close it")
    expect tab.has_text(css("dialog"), "has changed since")
    tab.click("Close it")
    expect tab.is_visible("No cause was found")
  })
}

test "whatever is found meanwhile, a fault is closed with the cause that was shown, or not at all"
    with test_tabs {
  set_time_limit(5m)
  (is_pinpointed, picks_mixer) = (each(true, false), each(true, false))
  (signal, component) = each((Signal.good, "Fronthaul"), (:good, "Mixer"), (:bad, "Scheduler"))
  play(() => {
    lab = Lab()
    lab.open(lab.bo)
    lab.record(lab.ray, :bad, "Mixer")
    if is_pinpointed { lab.record(lab.ray, :good, "Fronthaul") }
    tab = lab.ada.open_tab("/faults/1")
    tab.click("Close the fault")
    if picks_mixer { tab.type("Cause", lab.id("Mixer")) }
    tab.type("What was done?", "It's fixed.")

    lab.record(lab.tia, signal, component)
    wait(15s)
    for _ in 0..2 { tab.click("Close it") }

    blames_mixer = is_pinpointed or picks_mixer
    expect tab.is_visible("No cause was found") == not blames_mixer
    expect tab.is_visible("The cause was Mixer") == (blames_mixer and component == "Fronthaul")
    expect tab.is_visible("Close this fault") == (blames_mixer and component != "Fronthaul")
  })
}

test "a team that has to name one of several causes has none picked for it" with test_tabs {
  play(() => {
    lab = Lab()
    lab.open(lab.bo)
    lab.hand_off(lab.bo, "Radio")
    tab = lab.ray.open_tab("/faults/1")
    tab.click("Close the fault")
    expect tab.texts(css("option")) == ["Choose a cause", "Mixer", "Amplifier"]
    tab.type("What was done?", "It's fixed.")
    tab.click("Close it")
    expect tab.is_visible("Close this fault")
    tab.type("Cause", lab.id("Amplifier"))
    tab.click("Close it")
    expect tab.is_visible("The cause was Amplifier")
  })
}

test "if “No cause found” stops being a choice, a cause isn't picked in its place" with test_tabs {
  play(() => {
    lab = Lab()
    lab.open(lab.bo)
    lab.hand_off(lab.bo, "Transport")
    lab.record(lab.ray, :good, "Amplifier")
    tab = lab.tia.open_tab("/faults/1")
    tab.click("Close the fault")
    tab.type("What was done?", "It can't be reproduced.")

    lab.set_aside(lab.ray, 0)
    wait(15s)
    for _ in 0..2 { tab.click("Close it") }
    expect tab.is_visible("Close this fault") and tab.is_visible("Owned by Transport")
    expect tab.value("What was done?") == "It can't be reproduced."
  })
}

test "the closing form picks no cause in place of any choice that a team has lost" with test_tabs {
  play(() => {
    lab = Lab()
    lab.open(lab.bo)
    lab.record(lab.bo, :good, "Scheduler")
    tab = lab.bo.open_tab("/faults/1")
    tab.click("Close the fault")
    tab.type("What was done?", "It's gone.")

    // The form began with the Encoder. Either Bo changes that, or the Encoder is given away.
    if each(true, false) {
      tab.type("Cause", "")
    } else {
      lab.give("Encoder", "Radio")
      lab.give("Mixer", "Baseband")
    }

    lab.order(lab.ada, "Radio")
    lab.order(lab.ada, "Baseband")
    wait(15s)
    for _ in 0..2 { tab.click("Close it") }
    expect tab.is_visible("Close this fault") and tab.is_visible("Owned by Baseband")
  })
}

test "renaming a team or a path asks what to keep if someone else has renamed it meanwhile"
    with test_tabs {
  (screen, name) = each(("/teams", "Radio"), ("/paths", "Downlink"))
  play(() => {
    ada = Lab().ada
    (tab, other) = (ada.open_tab(screen), ada.open_tab(screen, browser: "phone"))
    tab.click("Rename {name}")
    tab.type("Name", "Mine")
    other.click("Rename {name}")
    other.type("Name", "Theirs")
    other.click("Save")

    tab.click("Save")
    expect tab.has_text(css("dialog"), "This changed to “Theirs” while you were editing.")
    tab.click("Keep mine")
    tab.click("Save")
    expect tab.texts(css("h2")).has("Mine") and tab.count(css("dialog")) == 0
  })
}
