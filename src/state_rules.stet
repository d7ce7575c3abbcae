// What `State.rules` checks of every change as the service runs. A change that breaks one of these
// saves nothing, and gets a 500.
part of state

fn guard_change(before: State, after: State, edit tx: Tx) {
  // A new table won't compile until it's listed here. Decide then which rules it needs.
  State {
    people: _,
    components: _,
    tasks: _,
    component_hours: _,
    task_hours: _,
    approvals: _,
    agents: _,
    coverage: _,
    open_drills: _,
    history: _,
    monitors: _,
    last_drilled: _,
    freeze: _,
    pulses: _,
    bids: _,
    traffic: _,
  } = after

  guard_operators_edits(before, after, edit tx)
  guard_agencies_edits(before, after, edit tx)
  guard_listed_components(before, after, edit tx)
  guard_new_drills(before, after, edit tx)
  guard_open_drills(before, after, edit tx)
  guard_history(before, after, edit tx)
  guard_workload(before, after, edit tx)
}

fn guard_operators_edits(before: State, after: State, edit tx: Tx) {
  by_operator = after.people.all_changes(before.people, (_, _, _) => tx.role >= operator_role)
  tx.guard_rule("only an operator says who is in an agency", by_operator)

  is_freeze_allowed = after.freeze == before.freeze or tx.role >= operator_role
  tx.guard_rule("only an operator changes the freeze", is_freeze_allowed)
}

fn guard_agencies_edits(before: State, after: State, edit tx: Tx) {
  State { components, tasks, component_hours, task_hours, approvals, agents, .. } = after
  agency = before.people.get(tx.user_id)?.agency
  own_components = components.all_changes(before.components, (_, was, component) => {
    (was is none or was?.agency == agency) and (component is none or component?.agency == agency)
  })

  tx.guard_rule("only its agency changes a component", own_components)

  own_tasks = tasks.all_changes(before.tasks, (_, was, task) => {
    (was is none or was?.agency == agency) and (task is none or task?.agency == agency)
  })

  tx.guard_rule("only its agency changes a task", own_tasks)

  own_component_hours = component_hours.all_changes(before.component_hours, (name, _, _) => {
    before.components.get(name) is some(component) and agency == component.agency
  })

  own_task_hours = task_hours.all_changes(before.task_hours, (name, _, _) => {
    before.tasks.get(name) is some(task) and agency == task.agency
  })

  tx.guard_rule("only their agency changes hours", own_component_hours and own_task_hours)

  own_approvals = approvals.all_changes(before.approvals, ((name, _), _, changed) => {
    approval = changed else return true
    approval.approved_by == tx.user_id
      and components.get(name) is some(component)
      and agency == component.agency
  })

  tx.guard_rule("only a component's agency approves its drills", own_approvals)

  own_agents = agents.all_changes(before.agents, ((name, _), _, _) => {
    before.components.get(name) is some(component) and agency == component.agency
  })

  tx.guard_rule("only a component's agency enrolls its agents", own_agents)
}

fn guard_listed_components(before: State, after: State, edit tx: Tx) {
  none_unknown = after.tasks.all_changes(before.tasks, (_, _, changed) => {
    task = changed else return true
    task.components.all(name => after.components.has(name))
  })

  none_removed = after.components.all_changes(before.components, (name, _, component) => {
    component is not none or after.tasks_using(name).is_empty()
  })

  tx.guard_rule("a task's components are listed", none_unknown and none_removed)
}

// What a drill needs as it starts. `guard_open_drills` keeps that true for as long as it's open.
fn guard_new_drills(before: State, after: State, edit tx: Tx) {
  open_drills = after.open_drills
  is_approved = open_drills.all_changes(before.open_drills, (name, _, changed) => {
    drill = changed else return true
    after.approval(name, drill.fault) is some(approval)
      and approval.approved_by == drill.approved_by
      and drill.ends_at <= min(approval.until, tx.now + 1s * approval.seconds)
  })

  tx.guard_rule("a drill is approved by its component's owner", is_approved)

  avoids_dates = open_drills.all_changes(before.open_drills, (name, _, changed) => {
    drill = changed else return true
    after.tasks_using(name).all(((_, task)) => {
      not calendar.is_protected(task.protected_dates, tx.now, drill.ends_at)
    })
  })

  tx.guard_rule("a drill avoids its tasks' protected dates", avoids_dates)

  is_alone = open_drills.all_changes(before.open_drills, (name, was, drill) => {
    drill is none
      or (was is none and after.tasks_using(name).all(((_, task)) => {
        task.components.all(other => {
          (other == name or not open_drills.has(other)) and not after.is_resting(other, tx.now)
        })
      }))
  })

  have_rested = open_drills.all_changes(before.open_drills, (name, _, drill) => {
    drill is none or not after.has_resting_task(name, tx.now)
  })

  tx.guard_rule("a task has one drill at a time, and a rest after it", is_alone and have_rested)
}

fn guard_open_drills(before: State, after: State, edit tx: Tx) {
  State { people, components, tasks, approvals, open_drills, .. } = after
  tasks_are_fixed = tasks.all_changes(before.tasks, (_, _, changed) => {
    task = changed else return true
    not task.components.any(name => open_drills.has(name))
  })

  approvals_are_fixed = approvals.all_changes(before.approvals, ((name, fault), _, _) => {
    open_drills.get(name)?.fault.name != fault
  })

  approvers_are_fixed = people.all_changes(before.people, (id, _, _) => {
    open_drills.all().values().all(drill => drill.approved_by != id)
  })

  components_are_fixed =
    components.all_changes(before.components, (name, _, _) => not open_drills.has(name))
  tx.guard_rule(
    "what a drill was planned on doesn't change under it",
    tasks_are_fixed and approvals_are_fixed and approvers_are_fixed and components_are_fixed,
  )
}

fn guard_history(before: State, after: State, edit tx: Tx) {
  is_recorded = after.open_drills.all_changes(before.open_drills, (name, was, _) => {
    drill = was else return true
    after.history.has(drill.id) and after.last_drilled.get((name, drill.fault.name)) == tx.now
  })

  history_is_fixed = after.history.all_old_rows(before.history, _ => false)
  tx.guard_rule("a drill's end is recorded for good", is_recorded and history_is_fixed)
}

fn guard_workload(before: State, after: State, edit tx: Tx) {
  newly_watched = after.monitors.total_change(before.monitors, it => it.monitor.server_count())
  can_keep_up = newly_watched <= 0 or after.watched_servers() <= max_watched
  tx.guard_rule("the drills watch no more servers than we can keep up with", can_keep_up)
}
