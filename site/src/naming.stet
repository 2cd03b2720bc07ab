// How the chair's screen tells a paper's judges apart. Anyone else is sent an empty panel.
import ../../src/panel { SeatedJudge }

// A seated judge, with their address. `label` is their name, followed by that address if another
// judge on the panel shares the name.
pub data Judge { key id: Text, name: Text, email: Text, label: Text, estimated: Int, is_done: Bool }

// The addresses can be two seconds behind the panel, so a judge who has just been added in another
// tab waits for theirs.
pub fn with_addresses(seated: [SeatedJudge], addresses: Map<Text, Text>) -> List<Judge> {
  seated.filter_map(judge => {
    SeatedJudge { id, name, has_namesake, estimated, is_done } = judge
    email = try addresses.get(id)
    label = if has_namesake { "{name} ({email})" } else { name }
    Judge { id, name, email, label, estimated, is_done }
  })
}
