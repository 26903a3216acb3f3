import test_tabs { css }
import server/scenarios { becomes_true }
import ./handoffs
import ./lab { Lab }
import ./main { play }

with scenarios

test "a team asks for an order, and reads why the architect has declined" with test_tabs {
  play(() => {
    lab = Lab()
    lab.open(lab.bo)
    bo = lab.bo.open_tab("/faults/1")
    bo.click("Ask the architect")
    bo.type("Where should it go, and why?", "Only Radio has the analyzer.")
    bo.click("Ask")
    expect not bo.is_visible("Ask the architect") and not bo.is_visible("Decline the request")

    ada = lab.ada.open_tab("/faults/1")
    expect ada.texts(css(".request")) == ["Waiting for the architect: Only Radio has the analyzer."]
    ada.click("Decline the request")
    ada.type("Why?", "Borrow it.")
    ada.click("Decline")
    expect becomes_true(15s, () => bo.is_visible("Borrow it.")) and bo.count(css(".request")) == 0
  })
}

test "only the owner asks, one request at a time, and moving or closing the fault ends it" {
  play(() => {
    lab = Lab()
    lab.open(lab.bo)
    expect lab.ada.send(Server.requests.decline(lab.seen(), "No.")) fails e
      and e.message.contains("Nobody is waiting")
    expect lab.ask(lab.ray) fails e and e.kind is :forbidden
    lab.ask(lab.bo)
    expect lab.ask(lab.bo) fails e and e.message == "The architect has already been asked."
    match each(0..3) {
      0 => lab.order(lab.ada, "Radio")
      1 => lab.hand_off(lab.bo, "Radio")
      else => lab.close(lab.bo, none)
    }

    expect lab.ada.send(Server.handoffs.custody(1)).request is none
  })
}
