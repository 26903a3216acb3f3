import ./texts { Name }

// `team` is the id of the team that owns the component.
pub data Component { key id: Text, name: Name, team: Text }

// The components are in the order that the signal passes through them.
pub data SignalPath { name: Name, components: List<Component> = [] }

pub fn position_of(components: [Component], id: Str) -> Size? {
  components.find_where(component => component.id == id)
}
