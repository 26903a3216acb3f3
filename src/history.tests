import calls { Edit }
import test_tabs { css }
import server/scenarios { kill, start, wait }
import ./lab { Lab, report }
import ./main { play }
import ./model/fault { Report }
import ./faults

with scenarios

test "a comment is added once, to its own fault, whatever the network does" with test_tabs {
  play(() => {
    lab = Lab()
    lab.open(lab.bo)
    lab.open(lab.tia)
    tab = lab.ray.open_tab("/faults/1")
    tab.type("Your comment", "Seen on rig 2 as well.")
    tab.set_network(each(:lost_request(1), :lost_reply(1)))
    tab.click("Comment")
    wait(45s)
    expect tab.texts(css(".timeline .summary")) == ["ray commented", "bo opened it with Baseband"]
    expect tab.texts(css(".timeline .typed")) == ["Seen on rig 2 as well."]
    expect lab.ray.send(Server.history.list(2)).size == 1
    expect lab.ray.send(Server.history.comment(3, "Hello?")) fails e and e.kind is :not_found
  })
}

test "an edit's line shows all that it replaced, and reads the same after a restart"
    with test_tabs {
  play(() => {
    lab = Lab()
    was = Report { ..report("No carrier", :critical), description: "0123456789".repeat(400) }
    _ = lab.bo.send(Server.faults.open(lab.path, was))
    lab.hand_off(lab.bo, "Transport")
    tab = lab.tia.open_tab("/faults/1")
    tab.click("Edit the report")
    tab.type("What's wrong?", "A little hum")
    tab.type("Severity", "minor")
    tab.type("Details", "")
    tab.click("Save")

    for is_restarted in [false, true] {
      if is_restarted {
        kill()
        start([])
        tab.reload()
      }

      expect tab.texts(css(".timeline .summary")) == [
        "tia edited the report",
        "bo handed it from Baseband to Transport",
        "bo opened it with Baseband",
      ]
      expect tab.texts(css(".entry-edited .typed")) == [
        "The title was: No carrier",
        "The severity was: Critical",
        "The description was: {was.description}",
      ]
    }
  })
}

test "each edit keeps its own line, which says if a description had been blank" with test_tabs {
  play(() => {
    lab = Lab()
    lab.open(lab.bo)
    described = Report { ..report(), description: "Since the <b>upgrade</b>." }
    moved = Report { ..described, site: "Rig 2", description: "Always." }
    for (was, now) in [(report(), described), (described, moved), (moved, moved)] {
      _ = lab.bo.send(Server.faults.edit_report(1, Edit.of(was, now)))
    }

    tab = lab.ray.open_tab("/faults/1")
    expect tab.count(css(".entry-edited")) == 2
    expect tab.texts(css(".entry-edited .typed")) == [
      "The site was: Rig 4",
      "The description was: Since the <b>upgrade</b>.",
      "The description was blank.",
    ]
  })
}
