import test_tabs { css }
import server/scenarios { anonymous, becomes_true }
import ./account { joined, signed_in }
import ./main { play }
import ./people { id_of }
import ./scenes { busy_lab }

test "a new server has no teams, and tells a stranger nothing" with scenarios, test_tabs {
  play(() => {
    expect signed_in("admin").open_tab("/teams").is_visible("There are no teams yet.")
    expect joined("mal").send(Server.teams.list()) fails e and e.kind is :forbidden
    expect anonymous().send(Server.teams.list()) fails e and e.kind is :signed_out
  })
}

test "an architect adds, renames and removes a team" with scenarios, test_tabs {
  play(() => {
    tab = signed_in("admin").open_tab("/teams")
    for name in ["Radio", "Baseband", " radio"] {
      tab.click("Add a team")
      tab.type("Name", name)
      tab.click("Add")
    }

    expect tab.is_visible("There's already a team called Radio.")
    tab.click("Cancel")
    expect tab.texts(css(".team h2")) == ["Baseband", "Radio"]

    tab.click("Rename Radio")
    tab.type("Name", "Antenna")
    tab.click("Save")
    tab.click("Remove Baseband")
    tab.click("Remove")
    expect tab.texts(css(".team h2")) == ["Antenna"]
  })
}

test "a team can't take another's name, but can change its own capitals" with scenarios {
  play(() => {
    admin = signed_in("admin")
    (radio, _) = (admin.send(Server.teams.add("Radio")), admin.send(Server.teams.add("Baseband")))
    expect admin.send(Server.teams.rename(radio, Edit.of("Radio", "BASEBAND"))) fails e
      and e.message == "There's already a team called Baseband."
    expect admin.send(Server.teams.rename(radio, Edit.of("Radio", "RADIO"))) == "RADIO"
  })
}

test "someone sees the board only while they're on a team" with scenarios, test_tabs {
  play(() => {
    (admin, tab) = (signed_in("admin"), joined("ann").open_tab("/teams"))
    expect tab.is_visible("You'll see the board once an architect has put you on a team.")

    (radio, ann_id) = (admin.send(Server.teams.add("Radio")), id_of(admin, "ann"))
    admin.send(Server.people.set_team(ann_id, radio))
    expect becomes_true(15s, () => tab.texts(css(".members .name")) == ["ann"])
    expect not tab.is_visible("Add a team") and not tab.is_visible("Remove Radio")
    expect admin.send(Server.teams.remove(radio)) fails e
      and e.message == "Move this team's people to another team first."

    admin.send(Server.people.set_team(ann_id, none))
    expect becomes_true(15s, () => not tab.is_visible("Radio"))
    admin.send(Server.teams.remove(radio))
    expect admin.send(Server.people.set_team(ann_id, radio)) fails e
      and e.message == "That team has been removed."
  })
}

test "each team's card counts the faults that it owns, is suspect in and has caused"
    with scenarios, test_tabs {
  play(() => {
    lab = busy_lab()
    lab.order(lab.ada, "Transport", 2)
    tab = lab.ray.open_tab("/teams")
    expect tab.texts(css(".team h2")) == ["Baseband", "Radio", "Transport"]
    expect tab.texts(css("dd")) == ["0", "2", "1", "1", "1", "0", "2", "2", "0"]
    expect tab.texts(css(".members .name")) == ["bo", "ray", "tia"]
    expect tab.texts(css(".owned")) == ["Scheduler · Encoder", "Mixer · Amplifier", "Fronthaul"]

    lab.ada.send(Server.people.set_disabled(id_of(lab.ada, "bo"), true))
    tab.reload()
    expect tab.texts(css(".members .name")) == ["ray", "tia"]
  })
}
