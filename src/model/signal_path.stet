import ./texts { Name }

// `team` is the id of the team that owns the component.
pub data Component { key id: Text, name: Name, team: Text }

// The components are in the order that the signal passes through them.
pub data SignalPath { name: Name, components: List<Component> = [] }

// The same path, with all of one team's components given to another.
pub fn SignalPath.given(self, team: Str, to: Str) -> SignalPath {
  components =
    @components.map(it => if it.team == team { Component { ..it, team: to } } else { it })
  SignalPath { ..self, components }
}

pub fn position_of(components: [Component], id: Str) -> Size? {
  claim (result is none) == every component in components { component.id != id }
  claim if result is some(position) {
    components.get(position)?.id == id and every i in 0..position { components[i].id != id }
  }

  components.find_where(component => component.id == id)
}

// As in "Encoder, Fronthaul and Mixer".
pub fn names_of(components: [Component]) -> Text {
  last = components.last() else return ""
  others = components[..components.size - 1].map(it => it.name)
  if others.is_empty() { last.name } else { "{others.join(", ")} and {last.name}" }
}
