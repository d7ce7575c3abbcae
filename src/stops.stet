// The drills that a person or an unhealthy server has stopped while the disk took no writes.
// They're kept outside the store, which may then refuse even a change that saves nothing. Each
// report and poll first passes them on to the monitors. A restart forgets them, but it also ends
// every drill.
import ./monitor { Cause }
import ./names { Name }

pub data Stop { drill_id: Text, cause: Cause }

// The last such drill on each component.
pub type StopList { stops: Map<Name, Stop> = Map() }

pub fn StopList.new() -> StopList { StopList {} }

pub locked port UnsavedStops = StopList { add, all }

// A drill keeps its first cause.
fn StopList.add(edit self, component: Name, drill_id: Str, cause: Cause) {
  if @stops.get(component)?.drill_id != drill_id { @stops[component] = Stop { drill_id, cause } }
}

fn StopList.all(self) -> List<Stop> { @stops.values() }
