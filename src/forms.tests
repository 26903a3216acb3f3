// What a person has entered in a form stays as they left it.
import test_tabs { css }
import server/scenarios { wait }
import ./lab { Lab }
import ./main { play }

with scenarios

test "a stray click outside a form doesn't throw away what was typed" with test_tabs {
  play(() => {
    lab = Lab()
    lab.open(lab.bo)
    tab = lab.bo.open_tab("/faults/1")
    tab.click("Record a finding")
    tab.type("What did you measure?", "EVM 1.2%")
    tab.point_at(css("dialog"), -40.0, 20.0)
    tab.pointer_down()
    tab.pointer_up()
    expect tab.is_visible("New finding") and tab.value("What did you measure?") == "EVM 1.2%"

    tab.press("escape")
    expect not tab.is_visible("New finding")
  })
}

test "a finding that arrives while a fault is being closed doesn't pick a cause" with test_tabs {
  play(() => {
    lab = Lab()
    lab.open(lab.bo)
    tab = lab.ada.open_tab("/faults/1")
    tab.click("Close the fault")
    tab.type("What was done?", "It's a duplicate.")
    lab.record(lab.ray, :good, "Mixer")
    wait(15s)
    tab.click("Close it")
    expect tab.has_text(css("dialog"), "has changed since")
    tab.click("Close it")
    expect tab.is_visible("No cause was found")
  })
}
