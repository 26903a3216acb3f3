// The scenes' shared cast: an architect, three teams with an engineer each, and one signal path.
import calls { Edit, Seen }
import server/scenarios { TestClient }
import /share/diagnosis { Signal }
import ./board
import ./closing
import ./faults { Snapshot }
import ./findings
import ./handoffs
import ./history { ListedEntry }
import ./merging { Holdings }
import ./model/evidence { Stage }
import ./model/retest { Retest }
import ./model/fault { Era, Report, Severity }
import ./model/texts { Name, Note, Title }
import ./paths { ComponentDetails }
import ./people { invited }
import ./repairs
import ./requests
import ./teams

pub data Lab {
  ada: TestClient,  // the architect, who is on no team
  bo: TestClient,   // on Baseband
  tia: TestClient,  // on Transport
  ray: TestClient,  // on Radio
  path: Text,
  ids: Map<Text, Text>,  // of the teams and the components, by name
}

const components = [
  ("Scheduler", "Baseband"), ("Encoder", "Baseband"), ("Fronthaul", "Transport"),
  ("Mixer", "Radio"), ("Amplifier", "Radio"),
]

pub fn Lab.new() -> Lab {
  (ada, _) = invited("ada", :architect)
  var ids = Map<Text, Text>()
  for team in ["Baseband", "Transport", "Radio"] { ids[team] = ada.send(Server.teams.add(team)) }
  path = ada.send(Server.paths.add("Downlink"))
  for (name, team) in components {
    ids[name] =
      ada.send(Server.paths.add_component(path, ComponentDetails { name, team: id_in(ids, team) }))
  }

  Lab {
    ada,
    bo: invited("bo", team: id_in(ids, "Baseband")).0,
    tia: invited("tia", team: id_in(ids, "Transport")).0,
    ray: invited("ray", team: id_in(ids, "Radio")).0,
    path,
    ids,
  }
}

fn id_in(ids: Map<Text, Text>, name: Str) -> Text { ids.get(name) else panic("not in the lab") }

pub fn Lab.id(self, name: Str) -> Text { id_in(@ids, name) }

pub fn report(title: Title = "No carrier", severity: Severity = :major) -> Report {
  Report { title, site: "Rig 4", severity, description: "" }
}

pub fn Lab.open(self, who: TestClient, title: Title = "No carrier", severity: Severity = :major) {
  _ = who.send(Server.faults.open(@path, report(title, severity)))
}

// Puts a component just ahead of another, or else at the end of the path.
pub fn Lab.move(self, component: Str, before: Str?) {
  @ada.send(Server.paths.move_component(@path, @id(component), before.map(name => @id(name))))
}

pub fn Lab.give(self, component: Str, team: Str) { @change(component, team: team) }

// The helpers still know it by its first name.
pub fn Lab.rename(self, component: Str, name: Name) { @change(component, name: name) }

pub fn Lab.change(self, component: Str, name: Name? = none, team: Str? = none) {
  listed = @ada.send(Server.paths.list())[0].components
  was = listed.first_where(it => it.id == @id(component))?.details else panic("not on the path")
  change = Edit.of(was, ComponentDetails {
    name: name else was.name,
    team: team.map(it => @id(it)) else was.team,
  })

  _ = @ada.send(Server.paths.change_component(@path, @id(component), change))
}

// Adds it at the end of the path.
pub fn Lab.add(edit self, component: Name, team: Str) {
  details = ComponentDetails { name: component, team: @id(team) }
  @ids[component] = @ada.send(Server.paths.add_component(@path, details))
}

pub fn Lab.remove(self, component: Str) {
  @ada.send(Server.paths.remove_component(@path, @id(component)))
}

pub fn Lab.add_team(edit self, team: Name) { @ids[team] = @ada.send(Server.teams.add(team)) }

pub fn Lab.holdings(self, team: Str) -> Seen<Holdings> {
  Seen.of(@ada.send(Server.merging.preview(@id(team))))
}

pub fn Lab.merge(self, team: Str, into: Str) {
  @ada.send(Server.merging.merge(@holdings(team), @id(into), "They share a lab now."))
}

// The numbers of the faults on the architect's desk.
pub fn Lab.desk(self) -> List<Int> {
  @ada.send(Server.board.rows(:architect)).map(row => row.number)
}

// The helpers below act on the first fault, unless they're given another's number.

pub fn Lab.record(
  self,
  who: TestClient,
  signal: Signal,
  component: Str,
  number: Int = 1,
  note: Note = "",
) {
  who.send(Server.findings.record(number, @era(number), @id(component), signal, note))
}

pub fn Lab.suspects(self, number: Int = 1) -> List<Text> {
  shown = @ada.send(Server.findings.of_fault(number))
  var names = List<Text>()
  for position, component in shown.components {
    if shown.suspects.has(position) { names.push(component.details.name) }
  }

  names
}

pub fn Lab.stage(self) -> Stage { @ada.send(Server.findings.of_fault(1)).stage }

pub fn Lab.retest(self) -> Retest? { @ada.send(Server.findings.of_fault(1)).retest }

pub fn Lab.seen(self, number: Int = 1) -> Seen<Snapshot> {
  Seen.of(@ada.send(Server.faults.heading(number)).standing)
}

pub fn Lab.era(self, number: Int = 1) -> Seen<Era> {
  Seen.of(@ada.send(Server.findings.of_fault(number)).era)
}

pub fn Lab.hand_off(self, who: TestClient, team: Str, number: Int = 1) {
  who.send(Server.handoffs.hand_off(@seen(number), @id(team)))
}

// Tries that handoff, and says whether it was refused for want of new evidence.
pub fn Lab.needs_evidence(self, who: TestClient, team: Str) -> Bool {
  @hand_off(who, team) fails e and e.message.contains("needs new evidence or the architect's order")
}

pub fn Lab.order(self, who: TestClient, team: Str, number: Int = 1) {
  who.send(Server.handoffs.order(@seen(number), @id(team), "Have another look."))
}

pub fn Lab.owner(self, number: Int = 1) -> Text {
  @ada.send(Server.handoffs.custody(number)).owner_name
}

pub fn Lab.set_aside(self, who: TestClient, index: Int, number: Int = 1) {
  who.send(Server.findings.set_aside(@seen(number), index, "The probe was loose."))
}

pub fn Lab.repair(self, who: TestClient, component: Str, number: Int = 1) {
  who.send(Server.repairs.record(@seen(number), @id(component), "Replaced it."))
}

// What outdated each finding, oldest first, or "" if nothing has.
pub fn Lab.outdaters(self, number: Int = 1) -> List<Text> {
  @ada.send(Server.findings.of_fault(number)).findings.map(it => it.outdated_by else "")
}

pub fn Lab.close(self, who: TestClient, cause: Str?, number: Int = 1) {
  who.send(Server.closing.close(@seen(number), cause.map(name => @id(name)), "It's fixed."))
}

pub fn Lab.close_as_fixed(self, who: TestClient, number: Int = 1) {
  who.send(Server.closing.close_as_fixed(@seen(number), "It has run clean all night."))
}

pub fn Lab.reopen(self, who: TestClient, number: Int = 1) {
  who.send(Server.closing.reopen(@seen(number), "It's back."))
}

pub fn Lab.ask(self, who: TestClient, number: Int = 1) {
  who.send(Server.requests.ask(@seen(number), "We're stuck."))
}

// The newest line comes first.
pub fn Lab.lines(self, number: Int = 1) -> List<ListedEntry> {
  @ada.send(Server.history.list(number))
}

pub fn Lab.line_count(self, number: Int = 1) -> Int { @lines(number).size }

pub fn Lab.summaries(self, number: Int = 1) -> List<Text> {
  @lines(number).map(it => it.event.summary)
}
