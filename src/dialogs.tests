// What a person has entered in a dialog stays as they left it.
import test_tabs { css }
import server/scenarios
import ./lab { Lab }
import ./main { play }

with scenarios

test "a stray click outside a form doesn't throw away what was typed" with test_tabs {
  play(() => {
    lab = Lab()
    lab.open(lab.bo)
    tab = lab.bo.open_tab("/faults/1")
    tab.click("Record a finding")
    tab.type("What did you measure?", "EVM 1.2%")
    tab.point_at(css("dialog"), -40.0, 20.0)
    tab.pointer_down()
    tab.pointer_up()
    expect tab.is_visible("New finding") and tab.value("What did you measure?") == "EVM 1.2%"

    tab.press("escape")
    expect not tab.is_visible("New finding")
  })
}
