// What the drills have shown about each task.
import ./catalog { Fault }
import ./names { Name }

const shelf_life = 720h  // 30 days

// `weight` is how much a drill would add to what's known.
pub table Status | weight: u8 {
  untested       | 2
  outdated       | 1
  weak           | 1
  proven         | 0
}

// The last drill of one fault on one component that either proved the task or hurt it.
pub data Finding {
  component: Name,
  fault: Fault,
  held_up: Bool,
  drill_id: Text,
  found_at: Moment,
  has_changed_since: Bool = false,  // or a later drill has put it in doubt
}

// Time and changes don't clear a weakness. Only a later drill does.
pub fn status(finding: Finding?, now: Moment) -> Status {
  claim (result is :proven)
    == (finding is some(it)
      and it.held_up
      and not it.has_changed_since
      and it.found_at <= now
      and now - it.found_at <= 720h)

  found = finding else return :untested
  if not found.held_up { return :weak }
  is_recent = found.found_at.is_within_last(shelf_life, now)
  if is_recent and not found.has_changed_since { :proven } else { :outdated }
}

// One task's findings.
pub data Coverage { findings: List<Finding> = [] }

pub fn Coverage.find(self, component: Name, fault: Fault) -> Finding? {
  @findings.first_where(finding => finding.component == component and finding.fault == fault)
}

pub fn Coverage.add(edit self, take new: Finding) {
  claim every finding in @findings { finding == old new or (old @findings).has(finding) }

  // A later result replaces the earlier one, so an old pass can't hide a new weakness.
  claim @find((old new).component, (old new).fault) == old new

  @findings.retain(finding => finding.component != new.component or finding.fault != new.fault)
  @findings.push(new)
}

// Call this when the task changes, or any of the `components` that are now behind it. A new release
// of one can change how the task copes with a fault in another, so every finding is affected.
pub fn Coverage.outdate(edit self, components: [Name]) {
  claim every finding in @findings { finding.has_changed_since }

  @findings.retain(finding => components.has(finding.component))
  for edit finding in @findings { finding.has_changed_since = true }
}

// Call this when the task's attempts stopped in a drill, since that may have been a total outage.
pub fn Coverage.doubt(edit self, component: Name, fault: Fault) {
  claim every finding: Finding {
    if finding.component == component and finding.fault == fault {
      finding.has_changed_since or not @findings.has(finding)
    } else {
      @findings.has(finding) == (old @findings).has(finding)
    }
  }

  for edit finding in @findings {
    if finding.component == component and finding.fault == fault {
      finding.has_changed_since = true
    }
  }
}
