// A measurement may be older than a repair or a reopening that came while its form was open.
import tasks
import test_tabs { BrowserTab, css }
import server/scenarios { kill, start, wait }
import ./findings
import ./history
import ./lab { Lab }
import ./main { play }
import ./repairs
import ./scenes { lab_bad_after_fronthaul }

with scenarios

// Ray has filled in the form, and hasn't pressed Record.
fn filled_in(lab: Lab, look: Str, component: Str) -> BrowserTab {
  tab = lab.ray.open_tab("/faults/1")
  tab.click("Record a finding")
  tab.type("Measured after", lab.id(component))
  tab.click(look)
  tab.type("What did you measure?", "CRC errors")
  tab
}

fn finding_count(lab: Lab) -> Int { lab.ada.send(Server.findings.of_fault(1)).findings.size }

fn tells(tab: BrowserTab, news: Str) -> Bool {
  tab.is_visible("Nothing was saved. {news} Press Record again only if you measured after that.")
}

test "a finding from before a repair doesn't fail it, unless its author presses again"
    with test_tabs {
  play(() => {
    lab = lab_bad_after_fronthaul()
    tab = filled_in(lab, "Looked bad", "Fronthaul")
    lab.repair(lab.tia, "Fronthaul")
    wait(each(0s, 15s))  // The page behind the form may have heard of the repair, or not.
    tab.click("Record")
    wait(15s)
    expect lab.stage() is :awaiting_retest and finding_count(lab) == 1
    expect tells(tab, "Since you opened this form, Fronthaul has been repaired.")
    expect tab.value("Measured after") == lab.id("Fronthaul")
    expect tab.texts(css("dialog [aria-pressed=true]")) == ["Looked bad"]
    expect tab.value("What did you measure?") == "CRC errors"

    tab.click("Record")
    expect lab.retest() == :failed and not tab.is_visible("New finding")
    expect tab.texts(css(".findings .typed")) == ["CRC errors"]
  })
}

test "a finding isn't held up by another finding or a handoff that came while its form was open"
    with test_tabs {
  play(() => {
    lab = lab_bad_after_fronthaul()
    tab = filled_in(lab, "Looked bad", "Fronthaul")
    lab.record(lab.tia, :good, "Scheduler")
    lab.hand_off(lab.tia, "Baseband")
    wait(each(0s, 15s))
    tab.click("Record")
    expect finding_count(lab) == 3 and not tab.is_visible("New finding")
  })
}

test "a finding from before a reopening isn't saved, unless its author presses again"
    with test_tabs {
  play(() => {
    lab = Lab()
    lab.open(lab.tia)
    lab.repair(lab.tia, "Fronthaul")
    lab.record(lab.tia, :good, "Amplifier")
    tab = filled_in(lab, "Looked good", "Mixer")
    lab.close_as_fixed(lab.tia)
    wait(each(0s, 15s))
    lab.reopen(lab.bo)
    tab.click("Record")
    expect finding_count(lab) == 1
    expect tells(tab, "Since you opened this form, the fault has been reopened.")
    tab.click("Record")
    expect lab.suspects() == ["Amplifier"]
  })
}

test "a finding's form tells of all that it has missed, and then of what comes before the next press"
    with test_tabs {
  play(() => {
    lab = lab_bad_after_fronthaul()
    tab = filled_in(lab, "Looked bad", "Fronthaul")
    for component in ["Fronthaul", "Fronthaul", "Encoder"] {
      lab.repair(lab.ada, component)
      lab.record(lab.tia, :bad, component)
    }

    lab.close(lab.ada, none)
    tab.click("Record")
    expect tab.is_visible("This fault has been closed. Reopen it first.")

    lab.reopen(lab.bo)
    kill()
    start([])
    tab.click("Record")
    expect tells(
      tab,
      "Since you opened this form, Fronthaul and Encoder have been repaired, and the fault has been reopened.",
    )

    lab.repair(lab.ada, "Encoder")
    tab.click("Record")
    expect tells(tab, "Since your last press, Encoder has been repaired.")
    expect finding_count(lab) == 4
    tab.click("Record")
    expect lab.stage() is :awaiting_retest and finding_count(lab) == 5
  })
}

test "if a finding races with a repair, just one of them is saved" {
  play(() => {
    lab = lab_bad_after_fronthaul()
    (seen, era, fronthaul) = (lab.seen(), lab.era(), lab.id("Fronthaul"))
    replies = simulate(only: [], () => tasks.map_index(2, i => match i {
      0 => lab.tia.post_call(Server.repairs.record(seen, fronthaul, "Replaced it."))
      else => lab.ray.post_call(Server.findings.record(1, era, fronthaul, :bad))
    }))

    statuses = (replies[0].status(), replies[1].status())
    expect statuses == if lab.retest() == :waiting { (200, 400) } else { (400, 200) }
  })
}

// ## Whatever happens while the form is open

type Place = Int where 0 <= it <= 2

type Happening =
  | repair(Place)
  | reopening
  | other_finding
  | order
  | move
  | comment
  | pause  // long enough for the page to hear of all that
  | press
  | press_with_lost_reply

type Happenings = List<Happening> where it.size <= 12

test "a press saves the finding just if its author has been told of every repair and reopening" (
  happenings: Happenings,
) with test_tabs {
  set_time_limit(5m)
  play(() => {
    lab = Lab()
    lab.open(lab.tia)
    var tab = filled_in(lab, "Looked bad", "Amplifier"), untold = List<Text>()
    for happening in happenings + [:press, :press] {
      match happening {
        :repair(place) => {
          // A failed retest lets the next repair be recorded, of the same component or an earlier.
          suspects = lab.suspects()
          repaired = suspects[min(place, suspects.size - 1)]
          lab.repair(lab.ada, repaired)
          lab.record(lab.tia, :bad, repaired)
          untold.push(repaired)
        }
        :reopening => {
          lab.close(lab.ada, none)
          lab.reopen(lab.bo)
          untold.push("reopened")
        }
        :other_finding => lab.record(lab.bo, :bad, "Mixer")
        :order => lab.order(lab.ada, if lab.owner() == "Radio" { "Baseband" } else { "Radio" })
        :move => lab.move("Mixer", before: none)
        :comment => lab.bo.send(Server.history.comment(1, "Any news?"))
        :pause => wait(15s)
        :press | :press_with_lost_reply => {
          earlier = finding_count(lab)
          if happening is :press_with_lost_reply { tab.set_network(:lost_reply(1)) }
          tab.click("Record")
          wait(15s)
          if untold.is_empty() {
            expect finding_count(lab) == earlier + 1
            tab.close()
            tab = filled_in(lab, "Looked bad", "Amplifier")
          } else {
            expect finding_count(lab) == earlier
            told = tab.texts(css("dialog [role=alert]")).join(" ")
            for word in ["Scheduler", "Encoder", "Fronthaul", "reopened"] {
              expect told.contains(word) == untold.has(word)
            }

            untold.clear()
          }
        }
      }
    }
  })
}
