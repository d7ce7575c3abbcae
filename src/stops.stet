// The drills that people have stopped while the disk took no writes. They're kept outside the
// store, which may then refuse even a change that saves nothing. Each report and poll first passes
// them on to the monitors. A restart forgets them, but it also ends every drill.
import ./names { Name }

// The id of the last such drill on each component.
pub type StopList { drill_ids: Map<Name, Text> = Map() }

pub fn StopList.new() -> StopList { StopList {} }

pub locked port UnsavedStops = StopList { add, all }

fn StopList.add(edit self, component: Name, drill_id: Str) { @drill_ids[component] = drill_id }

fn StopList.all(self) -> List<Text> { @drill_ids.values() }
