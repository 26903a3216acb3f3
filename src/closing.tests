import calls { Edit }
import test_tabs { css }
import server/scenarios { TestClient, wait }
import ./handoffs
import ./history
import ./lab { Lab }
import ./main { play }
import ./people { id_of, invited }
import ./teams

with scenarios

// Baseband owns the fault, and the suspects are its Encoder and Transport's Fronthaul.
fn lab_with_two_suspects() -> Lab {
  lab = Lab()
  lab.open(lab.bo)
  lab.record(lab.bo, :good, "Scheduler")
  lab.record(lab.tia, :bad, "Fronthaul")
  lab
}

test "only a suspect can be the cause, and a team can name only its own" {
  play(() => {
    lab = lab_with_two_suspects()
    expect lab.close(lab.tia, "Fronthaul") fails e
      and e.message.contains("Only its team or an architect")
    expect lab.close(lab.bo, "Fronthaul") fails e
      and e.message.contains("Fronthaul is another team's")
    expect lab.close(lab.bo, "Scheduler") fails e and e.message == "The findings clear Scheduler."
    expect lab.close(lab.ada, "Mixer") fails e and e.message == "The findings clear Mixer."
    lab.close(lab.ada, "Fronthaul")
  })
}

test "a team can't close its way out of a contradiction" {
  play(() => {
    lab = lab_with_two_suspects()
    lab.record(lab.ray, :good, "Mixer")
    expect not lab.bo.send(Server.faults.heading(1)).may_close
    expect lab.close(lab.bo, none) fails e and e.message.contains("the architect has to rule")
    expect has_to_ask(lab, lab.bo)
    lab.close(lab.ada, none)
  })
}

test "a closed fault takes no findings, and doesn't change hands" {
  play(() => {
    lab = lab_with_two_suspects()
    expect lab.reopen(lab.bo) fails e and e.message == "This fault is already open."
    lab.close(lab.bo, none)
    refusal = "This fault has been closed. Reopen it first."
    expect lab.record(lab.bo, :bad, "Encoder") fails e and e.message == refusal
    expect lab.set_aside(lab.ada, 0) fails e and e.message == refusal
    expect lab.hand_off(lab.bo, "Transport") fails e and e.message == refusal
    expect lab.order(lab.ada, "Radio") fails e and e.message == refusal
    expect lab.close(lab.bo, "Encoder") fails e and e.message == refusal
  })
}

test "a closed fault keeps its path as it was, until it's reopened" {
  play(() => {
    lab = lab_with_two_suspects()
    lab.close(lab.bo, "Encoder")
    lab.remove("Fronthaul")
    expect lab.suspects() == ["Encoder", "Fronthaul"]

    lab.reopen(lab.ray)
    expect lab.suspects() == ["Scheduler", "Encoder", "Mixer", "Amplifier"]
    expect lab.owner() == "Baseband" and lab.outdaters()[1] == "the fault's reopening"
  })
}

test "a finding whose component has gone isn't treated as if it still counted" with test_tabs {
  play(() => {
    lab = lab_with_two_suspects()
    lab.close(lab.bo, none)
    lab.remove("Fronthaul")
    tab = lab.tia.open_tab("/faults/1")
    tab.click("Reopen")
    expect tab.has_text(css("dialog"), "has since been removed. Then they'll all be outdated")
    tab.type("Why?", "It's back.")
    tab.click("Reopen it")
    expect tab.texts(css(".outdated .finding")) == ["Bad after Fronthaul", "Good after Scheduler"]
    expect not tab.is_visible("Set aside tia's “bad after Fronthaul”")
  })
}

test "a fault is closed and reopened, and the time between isn't held against its team"
    with test_tabs {
  play(() => {
    lab = lab_with_two_suspects()
    wait(10m)
    bo = lab.bo.open_tab("/faults/1")
    bo.click("Close the fault")
    expect bo.texts(css("option")) == ["No cause found", "Encoder"]
    bo.type("What was done?", "Rolled back the firmware.")
    bo.click("Close it")
    expect bo.is_visible("The cause was Encoder") and bo.texts(css(".cause strong")) == ["Encoder"]
    expect not bo.is_visible("Record a finding") and bo.is_disabled("After Mixer: not measured")
    expect bo.count(css(".offers button, .findings button, .suspect")) == 0
    bo.close()

    wait(2h)
    expect lab.ray.send(Server.handoffs.custody(1)).turns[0].length < 11m
    ray = lab.ray.open_tab("/faults/1")
    ray.click("Reopen")
    ray.type("Why?", "It's back.")
    ray.click("Reopen it")
    expect ray.texts(css(".suspect strong")) == ["Encoder", "Fronthaul"]
    expect ray.texts(css(".turns li")) == ["Baseband 10 min"]
      and not ray.is_visible("Close the fault")
  })
}

test "a closed fault takes comments, and shows its team's new name everywhere but in its history"
    with test_tabs {
  play(() => {
    lab = Lab()
    lab.open(lab.bo)
    lab.record(lab.bo, :bad, "Encoder")
    lab.close(lab.bo, "Encoder")
    lab.ray.send(Server.history.comment(1, "We saw that too."))
    expect lab.line_count() == 4 and lab.summaries()[0] == "commented" and lab.stage() is :closed

    _ = lab.ada.send(Server.teams.rename(lab.id("Baseband"), Edit.of("Baseband", "Digital")))
    tab = lab.ray.open_tab("/faults/1")
    expect tab.is_visible("Last owned by Digital")
    expect tab.texts(css(".timeline .summary")).last() == "bo opened it with Baseband"
    tab.visit("/?queue=closed")
    expect tab.texts(css("tbody td:nth-child(5)")) == ["Digital"]
  })
}

test "a team that's only on a closed fault's path can't be removed" {
  play(() => {
    var lab = lab_with_two_suspects()
    lab.add_team("Antennas")
    lab.add("Antenna", "Antennas")
    lab.close(lab.bo, none)
    lab.remove("Antenna")
    expect lab.ada.send(Server.teams.remove(lab.id("Antennas"))) fails e
      and e.message.contains("is on a fault's record")
  })
}

// ## Without a cause

fn has_to_ask(lab: Lab, who: TestClient) -> Bool {
  lab.close(who, none) fails e
    and e.kind is :forbidden
    and e.message.ends_with(
      "Only an architect can close this fault without a cause, so use “Ask the architect”."
    )
}

test "a team that owns the only suspect can't bury another team's report" with test_tabs {
  play(() => {
    lab = Lab()
    lab.open(lab.bo)
    lab.record(lab.bo, :good, "Encoder")
    lab.record(lab.bo, :bad, "Fronthaul")
    lab.hand_off(lab.bo, "Transport")
    expect has_to_ask(lab, lab.tia)
    tia = lab.tia.open_tab("/faults/1")
    tia.click("Close the fault")
    expect tia.texts(css("option")) == ["Fronthaul"]

    lab.ask(lab.tia)
    expect lab.desk() == [1]
    ada = lab.ada.open_tab("/faults/1")
    ada.click("Close the fault")
    ada.type("Cause", "")
    ada.type("What was done?", "It's a duplicate.")
    ada.click("Close it")
    expect ada.is_visible("No cause was found") and lab.desk().is_empty()
  })
}

test "only its reporter can withdraw a fault, and only until it first changes hands" {
  play(() => {
    lab = Lab()
    (bea, _) = invited("bea", team: lab.id("Baseband"))
    lab.open(lab.bo)
    expect has_to_ask(lab, bea)
    lab.close(lab.bo, none)

    lab.reopen(lab.bo)
    lab.hand_off(lab.bo, "Transport")
    lab.order(lab.ada, "Baseband")
    expect has_to_ask(lab, lab.bo)
    lab.close(lab.bo, "Encoder")
  })
}

test "a team can close another's report without a cause once nothing is suspect" with test_tabs {
  play(() => {
    lab = Lab()
    lab.open(lab.bo)
    lab.hand_off(lab.bo, "Transport")
    lab.record(lab.tia, :good, "Amplifier")
    tab = lab.tia.open_tab("/faults/1")
    tab.click("Close the fault")
    expect tab.texts(css("option")) == ["No cause found"]
    tab.type("What was done?", "It can't be reproduced.")
    tab.click("Close it")
    expect tab.is_visible("No cause was found")
  })
}

test "a reporter who has left the fault's team can't withdraw it" {
  play(() => {
    lab = lab_with_two_suspects()
    lab.ada.send(Server.people.set_team(id_of(lab.ada, "bo"), lab.id("Radio")))
    expect lab.close(lab.bo, none) fails e and e.message.contains("Only its team or an architect")
  })
}

fn notices(who: TestClient) -> List<Text> { who.open_tab("/faults/1").texts(css(".no-closing")) }

test "a team that has no way to close its fault is told what to do, and nobody else is"
    with test_tabs {
  play(() => {
    lab = lab_with_two_suspects()
    lab.hand_off(lab.bo, "Transport")
    expect notices(lab.tia).is_empty()

    lab.record(lab.tia, :bad, "Encoder")
    expect not lab.tia.open_tab("/faults/1").is_visible("Close the fault")
    expect notices(lab.tia) == [
      "You can't close this fault, since your team owns no suspect. Hand it on, or ask the architect.",
    ]
    expect notices(lab.bo).is_empty() and notices(lab.ada).is_empty()

    lab.record(lab.ray, :good, "Mixer")
    expect notices(lab.tia) == [
      "You can't close this fault while its findings conflict. Ask the architect, or hand it on once they've ruled.",
    ]

    lab.close(lab.ada, none)
    expect notices(lab.tia).is_empty()
  })
}
