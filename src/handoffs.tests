import tasks
import test_tabs { css }
import server/scenarios { TestClient, becomes_true, wait }
import ./lab { Lab }
import ./main { play }
import ./people { id_of }
import ./scenes { lab_bad_after_mixer }
import ./teams

with scenarios

test "only its own team hands a fault off, and only to a team that owns a suspect" {
  play(() => {
    lab = lab_bad_after_mixer()
    lab.record(lab.tia, :bad, "Fronthaul")
    expect lab.hand_off(lab.bo, "Radio") fails e and e.message == "Radio owns none of the suspects."
    expect lab.hand_off(lab.bo, "Baseband") fails e
      and e.message == "Baseband already owns this fault."
    expect lab.hand_off(lab.tia, "Transport") fails e and e.kind is :forbidden
    expect lab.order(lab.tia, "Transport") fails e and e.kind is :forbidden
    lab.hand_off(lab.bo, "Transport")
    expect lab.owner() == "Transport"
  })
}

test "a fault can't go back, even by way of a third team" {
  play(() => {
    lab = lab_bad_after_mixer()
    lab.hand_off(lab.bo, "Transport")
    expect lab.needs_evidence(lab.tia, "Baseband")
    lab.hand_off(lab.tia, "Radio")
    expect lab.needs_evidence(lab.ray, "Baseband") and lab.needs_evidence(lab.ray, "Transport")
  })
}

test "evidence is new only if it clears a suspect, and it pays for one return to a team" {
  play(() => {
    lab = lab_bad_after_mixer()
    lab.hand_off(lab.bo, "Transport")
    lab.record(lab.tia, :bad, "Mixer")
    lab.record(lab.tia, :bad, "Amplifier")
    expect lab.needs_evidence(lab.tia, "Baseband")

    lab.record(lab.tia, :bad, "Fronthaul")
    lab.hand_off(lab.tia, "Baseband")
    expect lab.needs_evidence(lab.bo, "Transport")
    lab.record(lab.bo, :good, "Scheduler")
    lab.hand_off(lab.bo, "Transport")
    expect lab.needs_evidence(lab.tia, "Baseband")
  })
}

test "an architect's order needs no evidence, and can't just be bounced back" {
  play(() => {
    lab = lab_bad_after_mixer()
    lab.hand_off(lab.bo, "Transport")
    lab.order(lab.ada, "Baseband")
    expect lab.owner() == "Baseband" and lab.needs_evidence(lab.bo, "Transport")
    expect lab.order(lab.ada, "Baseband") fails e
      and e.message == "Baseband already owns this fault."
  })
}

test "a team that once had a fault stays on the record" {
  play(() => {
    var lab = lab_bad_after_mixer()
    lab.add_team("Field")
    lab.order(lab.ada, "Field")
    lab.order(lab.ada, "Radio")
    expect lab.ada.send(Server.teams.remove(lab.id("Field"))) fails e
      and e.message.contains("is on a fault's record")
  })
}

test "someone who has changed teams no longer speaks for the old one" {
  play(() => {
    lab = lab_bad_after_mixer()
    lab.ada.send(Server.people.set_team(id_of(lab.ada, "bo"), lab.id("Radio")))
    expect lab.hand_off(lab.bo, "Transport") fails e and e.kind is :forbidden
  })
}

test "a handoff that's delayed until the fault has come back is refused" {
  play(() => {
    lab = lab_bad_after_mixer()
    late = Server.handoffs.hand_off(lab.seen(), lab.id("Radio"))
    lab.hand_off(lab.bo, "Transport")
    lab.order(lab.ada, "Baseband")
    expect lab.bo.send(late) fails e and e.code == "changed_elsewhere"
  })
}

test "of two handoffs and an order that race, exactly one is made" {
  play(() => {
    lab = lab_bad_after_mixer()
    seen = lab.seen()
    replies = simulate(only: [], () => tasks.map_index(3, i => match i {
      0 => lab.bo.post_call(Server.handoffs.hand_off(seen, lab.id("Radio")))
      1 => lab.bo.post_call(Server.handoffs.hand_off(seen, lab.id("Transport")))
      else => lab.ada.post_call(Server.handoffs.order(seen, lab.id("Radio"), "Have a look."))
    }))

    expect replies.count(reply => reply.status() == 200) == 1
    expect lab.ada.send(Server.handoffs.custody(1)).turns.size == 2
  })
}

test "a handoff is made once, even if the server crashes or its disk fails" {
  play(() => {
    lab = lab_bad_after_mixer()
    same_call = lab.bo.with_header("idempotency-key", "handoff")
    handing_off = Server.handoffs.hand_off(lab.seen(), lab.id("Radio"))
    _ = simulate(() => same_call.post_call(handing_off))
    same_call.send(handing_off)
    expect lab.ada.send(Server.handoffs.custody(1)).turns.map(it => it.team_name)
      == ["Baseband", "Radio"]
  })
}

test "closing and reopening a fault doesn't let it go back, or use up new evidence" {
  play(() => {
    lab = lab_after_handoff()
    lab.close(lab.tia, "Fronthaul")
    lab.reopen(lab.tia)
    expect lab.needs_evidence(lab.tia, "Baseband")

    lab.record(lab.tia, :bad, "Encoder")
    lab.close(lab.ada, none)
    lab.reopen(lab.ray)
    lab.hand_off(lab.tia, "Baseband")
  })
}

// ## When the path changes between a handoff and a try at handing back

// The fault has gone from Baseband to Transport, with all but the Amplifier suspect.
fn lab_after_handoff() -> Lab {
  lab = lab_bad_after_mixer()
  lab.hand_off(lab.bo, "Transport")
  lab
}

test "reordering the path isn't new evidence, even if an old finding then clears a suspect" {
  play(() => {
    lab = lab_after_handoff()
    lab.move("Fronthaul", before: none)
    expect lab.suspects() == ["Scheduler", "Encoder", "Mixer"]
    expect lab.needs_evidence(lab.tia, "Baseband")
    lab.record(lab.tia, :bad, "Mixer")
    expect lab.needs_evidence(lab.tia, "Baseband")

    lab.record(lab.tia, :bad, "Encoder")
    lab.hand_off(lab.tia, "Baseband")
  })
}

test "a fresh finding isn't new evidence if, after a reordering, an old one clears as much" {
  play(() => {
    lab = lab_after_handoff()
    lab.move("Fronthaul", before: none)
    lab.record(lab.tia, :bad, "Amplifier")
    expect lab.needs_evidence(lab.tia, "Baseband")
  })
}

test "what a fresh finding clears goes by the path as it is at the try" {
  play(() => {
    lab = lab_after_handoff()

    // This clears the Mixer, but only until the Mixer is ahead of it.
    lab.record(lab.tia, :bad, "Fronthaul")
    lab.move("Mixer", before: "Fronthaul")
    expect lab.needs_evidence(lab.tia, "Baseband")

    // This adds nothing to the finding after the Mixer, until the Mixer follows it.
    lab.record(lab.tia, :bad, "Amplifier")
    expect lab.needs_evidence(lab.tia, "Baseband")
    lab.move("Fronthaul", before: none)
    expect lab.needs_evidence(lab.tia, "Baseband")
    lab.move("Mixer", before: "Fronthaul")
    lab.hand_off(lab.tia, "Baseband")
  })
}

test "clearing a component that only became suspect after the handoff isn't new evidence" {
  play(() => {
    var lab = lab_after_handoff()
    lab.add("Clock", "Transport")
    newcomer = each("Amplifier", "Clock")
    lab.move(newcomer, before: "Scheduler")
    expect lab.suspects().first() == newcomer
    lab.record(lab.tia, :good, newcomer)
    expect lab.needs_evidence(lab.tia, "Baseband")
  })
}

test "giving a suspect to an earlier team isn't new evidence" {
  play(() => {
    lab = lab_after_handoff()
    lab.give("Fronthaul", "Baseband")
    expect lab.owner() == "Transport" and lab.needs_evidence(lab.tia, "Baseband")

    // This clears both of the components that Baseband had when the fault left them.
    lab.record(lab.tia, :good, "Encoder")
    lab.hand_off(lab.tia, "Baseband")
  })
}

test "new evidence points to the team that owns the suspect now" {
  play(() => {
    lab = lab_after_handoff()
    lab.record(lab.tia, :bad, "Scheduler")
    lab.give("Scheduler", "Radio")
    expect lab.hand_off(lab.tia, "Baseband") fails e
      and e.message == "Baseband owns none of the suspects."
    lab.hand_off(lab.tia, "Radio")
  })
}

test "once all the suspects that it left with have been removed, a fault goes back only by order" {
  play(() => {
    var lab = Lab()
    lab.open(lab.bo)
    lab.record(lab.bo, :good, "Mixer")
    lab.hand_off(lab.bo, "Radio")
    lab.add("Predistorter", "Baseband")
    lab.add("Antenna", "Radio")
    lab.remove("Amplifier")
    lab.record(lab.ray, :bad, "Predistorter")
    expect lab.suspects() == ["Predistorter"] and lab.needs_evidence(lab.ray, "Baseband")
    lab.order(lab.ada, "Baseband")
  })
}

// ## Through the page

test "each person is offered just the moves that they may make" with test_tabs {
  play(() => {
    lab = lab_bad_after_mixer()
    wait(3h)
    bo = lab.bo.open_tab("/faults/1")
    expect bo.texts(css(".offer")) == ["Transport owns Fronthaul", "Radio owns Mixer"]
    bo.click("Hand to Transport")
    bo.type("A note for them (optional)", "Check the link.")
    bo.click("Hand it over")
    expect bo.is_visible("Owned by Transport") and bo.is_visible("Check the link.")
    expect bo.count(css(".offers button")) == 0 and not bo.is_visible("Order a move")
    bo.close()

    wait(20m)
    tia = lab.tia.open_tab("/faults/1")
    expect tia.texts(css(".turns li")) == ["Baseband 3 h", "Transport 20 min"]
    expect tia.texts(css(".offer")) == ["Baseband owns Scheduler, Encoder", "Radio owns Mixer"]
    expect tia.texts(css(".offers button")) == ["Hand to Radio"]
    expect tia.has_text(css(".offers"), "Baseband has had this fault.")

    ada = lab.ada.open_tab("/faults/1")
    ada.click("Order a move")
    ada.type("Send it to", lab.id("Baseband"))
    ada.type("Why?", " ")
    ada.click("Give the order")
    expect ada.is_visible("Write a few words, up to 4,000 characters.")
    ada.type("Why?", "It began with your release.")
    ada.click("Give the order")
    expect becomes_true(15s, () => tia.is_visible("Owned by Baseband"))
    expect tia.texts(css(".timeline .summary")) == [
      "ada ordered it from Transport to Baseband",
      "bo handed it from Baseband to Transport",
      "bo found the signal bad after Mixer",
      "bo opened it with Baseband",
    ]
  })
}

test "a handoff is stopped if the evidence changes while its form is open" with test_tabs {
  play(() => {
    lab = lab_bad_after_mixer()
    tab = lab.bo.open_tab("/faults/1")
    tab.click("Hand to Radio")
    lab.record(lab.ray, :bad, "Fronthaul")
    wait(15s)
    tab.click("Hand it over")
    expect tab.has_text(css("dialog"), "has changed since")
    tab.click("Hand it over")
    expect tab.is_visible("Radio owns none of the suspects.") and lab.owner() == "Baseband"
  })
}
