// The drills that a person or an unhealthy server has stopped while the disk took no writes, and
// any freeze that it refused. They're kept outside the store, which may then refuse even a change
// that saves nothing. Each report and poll first passes them on to the monitors. A restart forgets
// them, but it also ends every drill.
import tasks
import ./catalog { Freeze, FreezeReason }
import ./monitor { Cause }
import ./names { Name }

pub data Stop { drill_id: Text, cause: Cause }
pub data Unsaved { stops: List<Stop>, freeze: Freeze? }

// `stops` has the last such drill on each component.
pub type StopList { stops: Map<Name, Stop> = Map(), freeze: Freeze? = none }

pub fn StopList.new() -> StopList { StopList {} }

// Read this before the store, or a freeze that's saved in between would be found in neither.
pub locked port UnsavedStops = StopList { add, all, hold_freeze, drop_freeze }

const freeze_changed = tasks.Notify.new()

// A drill keeps its first cause, which may be the freeze.
fn StopList.add(edit self, component: Name, drill_id: Str, cause: Cause) {
  if @freeze is none and @stops.get(component)?.drill_id != drill_id {
    @stops[component] = Stop { drill_id, cause }
  }
}

fn StopList.all(self) -> Unsaved { Unsaved { stops: @stops.values(), freeze: @freeze } }

fn StopList.hold_freeze(edit self, reason: FreezeReason, since: Moment) {
  @freeze = Freeze { reason, since: @freeze?.since else since }
  freeze_changed.wake_all()
}

// Call this once a change has saved or lifted the freeze that it had `seen`. A later one stays.
fn StopList.drop_freeze(edit self, seen: Freeze?) {
  if @freeze == seen { @freeze = none }
  freeze_changed.wake_all()
}

pub fn wait_until_freeze_changes(seen: Freeze?) {
  _ = freeze_changed.wait_until(() => UnsavedStops.all().freeze != seen)
}
