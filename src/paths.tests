import calls { Edit }
import test_tabs { css }
import server/scenarios
import ./account { signed_in }
import ./lab { Lab }
import ./main { play }
import ./people { invited }
import ./teams

test "an architect lists a path, and an engineer reads it in order" with scenarios, test_tabs {
  play(() => {
    admin = signed_in("admin")
    (radio, baseband) =
      (admin.send(Server.teams.add("Radio")), admin.send(Server.teams.add("Baseband")))
    tab = admin.open_tab("/paths")
    expect tab.is_visible("No signal path has been listed yet.")
    tab.click("Add a path")
    tab.type("Name", "Downlink")
    tab.click("Add")
    for name in ["Mixer", "Encoder", "Filter", "Spare", "mixer"] {
      tab.type("Next component of Downlink", name)
      tab.type("Owner of the next component of Downlink", radio)
      tab.click("Add to Downlink")
    }

    expect tab.is_visible("This path already has a component called Mixer.")
    tab.click("Edit Encoder")
    tab.type("Owned by", baseband)
    tab.click("Save")
    tab.click("Remove Spare")
    tab.click("Remove")
    tab.focus("Move Encoder")
    for key in ["space", "arrowup", "space"] { tab.press(key) }
    tab.click("Rename Downlink")
    tab.type("Name", "5G downlink")
    tab.click("Save")

    reader = invited("ann", team: radio).0.open_tab("/paths")
    expect reader.texts(css(".path h2")) == ["5G downlink"]
    expect reader.texts(css(".component strong")) == ["Encoder", "Mixer", "Filter"]
    expect reader.texts(css(".component .muted")) == ["Baseband", "Radio", "Radio"]
    expect reader.count(css("main button")) == 0
    expect admin.send(Server.teams.remove(baseband)) fails e
      and e.message == "Give this team's components to another team first."
  })
}

test "two paths can't share a name, but one can change its own capitals" with scenarios {
  play(() => {
    ada = Lab().ada
    uplink = ada.send(Server.paths.add("Uplink"))
    refusal = "There's already a path called Downlink."
    expect ada.send(Server.paths.add("downlink")) fails e and e.message == refusal
    expect ada.send(Server.paths.rename(uplink, Edit.of("Uplink", "DOWNLINK"))) fails e
      and e.message == refusal
    expect ada.send(Server.paths.rename(uplink, Edit.of("Uplink", "UPLINK"))) == "UPLINK"
  })
}

test "the form for a new path keeps a name that's taken, and a path with no faults can be removed"
    with scenarios, test_tabs {
  play(() => {
    tab = Lab().ada.open_tab("/paths")
    tab.click("Add a path")
    tab.type("Name", "downlink")
    tab.click("Add")
    expect tab.is_visible("There's already a path called Downlink.")
      and tab.value("Name") == "downlink"

    tab.type("Name", "Uplink")
    tab.click("Add")
    expect tab.texts(css(".path h2")) == ["Downlink", "Uplink"]
    tab.click("Remove Uplink")
    tab.click("Remove")
    expect tab.texts(css(".path h2")) == ["Downlink"]
  })
}

test "a component can't be given another's name, or a team that isn't there" with scenarios {
  play(() => {
    lab = Lab()
    mixer = ComponentDetails { name: "Mixer", team: lab.id("Radio") }
    (changed, refusal) = each(
      (ComponentDetails { ..mixer, name: "encoder" }, "already has a component called Encoder"),
      (ComponentDetails { ..mixer, team: "gone" }, "That team has been removed."),
    )
    changing = Server.paths.change_component(lab.path, lab.id("Mixer"), Edit.of(mixer, changed))
    expect lab.ada.send(changing) fails e and e.message.contains(refusal)
  })
}
