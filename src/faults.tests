import test_tabs { css }
import server/scenarios { kill, start }
import ./lab { Lab, report }
import ./main { play }
import ./paths
import ./teams

with scenarios

test "an engineer opens a fault, and corrects its report" with test_tabs {
  play(() => {
    tab = Lab().bo.open_tab("/new-fault")
    tab.type("What's wrong?", " ")
    tab.type("Site or rig", "Rig 4")
    tab.click("Open the fault")
    expect tab.is_visible("Say what's wrong, in up to 140 characters.")
    tab.type("What's wrong?", "No carrier")
    tab.click("Open the fault")
    expect tab.address() == "/faults/1" and tab.texts(css("h1")) == ["No carrier"]
    expect tab.has_text(css("hgroup"), "F-1 · Rig 4 · Downlink · opened by bo")

    tab.click("Edit the report")
    tab.type("Severity", "critical")
    tab.type("Details", "Since the upgrade.")
    tab.click("Save")
    expect tab.is_visible("Critical") and tab.is_visible("Since the upgrade.")
  })
}

test "only an architect picks the team that a fault starts with" {
  play(() => {
    lab = Lab()
    for_radio = Server.faults.open(lab.path, report(), lab.id("Radio"))
    expect lab.bo.send(for_radio) fails e and e.message.contains("starts with your own team")
    expect lab.ada.send(Server.faults.open(lab.path, report())) fails e
      and e.message.contains("Choose the team")
    expect lab.ada.send(Server.faults.open(lab.path, report(), "no-such-team")) fails e
      and e.kind is :not_found
    expect lab.ada.send(for_radio) == 1
  })
}

test "another team can't edit a report" {
  play(() => {
    lab = Lab()
    lab.open(lab.bo)
    expect not lab.ray.send(Server.faults.heading(1)).may_edit
    change = Edit.of(report(), report("It's fine"))
    expect lab.ray.send(Server.faults.edit_report(1, change)) fails e and e.kind is :forbidden
  })
}

test "once a fault has moved on, its reporter and its new team edit its report, but no earlier team" {
  play(() => {
    lab = Lab()
    lab.open(lab.bo)
    lab.hand_off(lab.bo, "Transport")
    lab.hand_off(lab.tia, "Radio")
    editing = Server.faults.edit_report(1, Edit.of(report(), report("Weak carrier")))
    expect lab.tia.send(editing) fails e and e.kind is :forbidden
    expect each(lab.bo, lab.ray, lab.ada).send(editing) == report("Weak carrier")
  })
}

test "a fault's path and team can't be removed" {
  play(() => {
    lab = Lab()
    field = lab.ada.send(Server.teams.add("Field support"))
    _ = lab.ada.send(Server.faults.open(lab.path, report(), field))
    expect lab.ada.send(Server.teams.remove(field)) fails e
      and e.message.contains("is on a fault's record")
    expect lab.ada.send(Server.paths.remove(lab.path)) fails e and e.message.contains("has faults")
  })
}

test "a fault is opened once, even if it's sent again after the server is killed" {
  play(() => {
    lab = Lab()
    same_call = lab.bo.with_header("idempotency-key", "k1")
    lab.open(same_call)
    kill()
    start([])
    lab.open(same_call)
    expect lab.bo.send(Server.faults.heading(1)).report == report()
    expect lab.bo.send(Server.faults.heading(2)) fails e and e.message == "There's no such fault."
  })
}

test "an architect opens a fault for a team, on a path that has components" with test_tabs {
  play(() => {
    lab = Lab()
    empty = lab.ada.send(Server.paths.add("Uplink"))
    expect lab.bo.send(Server.faults.open(empty, report())) fails e
      and e.message == "That signal path has no components yet."

    tab = lab.ada.open_tab("/new-fault")
    expect tab.texts(css("[name=path] option")) == ["Downlink"]
    tab.type("What's wrong?", "No carrier")
    tab.type("Site or rig", "Rig 4")
    tab.type("First owner", lab.id("Transport"))
    tab.click("Open the fault")
    expect tab.is_visible("Owned by Transport")
  })
}
