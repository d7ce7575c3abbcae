# Notes

## Rules that must always hold

1. No drill runs on our component unless our agency has approved it.
2. No drill runs during the protected dates of any task that it affects.
3. No public task is under two drills at once.
4. Every drill stops by itself within five minutes, even if this service is down.
5. A drill ends when citizens' tasks begin to suffer, which is at the latest once a third of a task's
   20 or more attempts fail. It also ends when health reports are missing. No drill goes on, or proves
   anything, once a server that it watches has told us during it that it's unhealthy.
6. No drill takes a server that its component can't spare.
7. The map calls a result proven only if a whole drill showed it, and nothing has changed since. No task
   is proven by a drill in which it went over its tolerance, even if that could be chance.
8. No drill starts unless every enrolled server behind its tasks has last reported healthy, within
   the past 15 seconds, and none of them says that it's still under an earlier drill's fault.
9. A silent server that's behind none of a drill's tasks doesn't hold it back.
10. No attempt is counted twice.
11. A removed person holds nothing that this service accepts, and removing them never leaves a
    server unwatched.
12. No drill runs outside the hours of its component, or of any task that it affects.
13. While the portal is frozen, no drill starts and no poll gets a lease.
14. Neither hours nor a freeze ever costs an approval or a result, or hides a weakness.
15. The margin for chance never makes a task suffer on counts that a margin of 2 would overlook.
16. Successes from after a drill never make up for failures measured in it.

## Other rules that a user would notice

- An approval stands for many drills of its fault, until its time. A `partial` drill keeps it.
- A component's owner is the agency that listed it. Operators create every account, and are trusted
  not to approve in its name.
- An affected task's agency needn't approve a drill. It can protect dates, and stop one.
- The thresholds for a task that suffers, a missing report and an outdated result are those that
  README.md lists.
- Rule 7 goes by the whole drill. One report, or 15 seconds, may be over the tolerance but within the
  margin, and the task can still be proven.
- A task that's over its tolerance for the whole drill, but within the margin, is `inconclusive`. The
  drill runs to its end, and keeps its approval. If the task was already `proven`, it stays so.
- The margin doesn't allow for chance in the baseline itself. With a short one, as after a restart,
  several in a hundred harmless drills can end as `task_suffered`.
- An outage that's over 30 seconds old stays in the baseline for 5 minutes, and raises the failures that
  are expected. If the baseline still has 90% success, a weak task can then be proven.
- The history is kept for good, and results that are already saved stand.
- When a drill ends early, its agent learns of that at its next poll. So the fault can last up to
  10 seconds more, even into a freeze, or protected dates or hours that were only just set.
- Protected dates are whole days, including the last. They're turned into times when the task is
  saved, so save it again if its zone's rules change.
- New hours are held against the whole of an open drill, including the part that has already run.
- Any agency's hours for its task can keep another's component from ever being drilled.
- A drill whose time is up, but which is waiting for its last reports, is still going. So a freeze
  ends it as `frozen`.
- Failures that are reported after a freeze, new hours or a stop ended a drill don't count against it.
  So a collapse in its last 5 seconds isn't marked `weak`, though nothing is proven either.
- A freeze that the disk refuses ends its drills as they stood at that moment, but they're listed as
  open until their endings can be saved. A restart before then makes them `interrupted`, which
  withdraws their approvals. The freeze itself is only saved if it's sent again.
- A stop that the disk refused (202) only takes its ending at the next call from an agent. If an edit
  ends the drill first, it's `portal_changed`, and the approval stands, so withdraw that too. If no
  agent calls for 15 seconds, it's `reports_missing`.
- A restart before a drill's end could be saved makes it `interrupted`, even if its task had suffered.
  That task isn't marked `weak`.
- Nobody can sign in while the disk takes no writes, though drills go on and `/healthz` says ok. Only
  someone who already has a token can stop one or freeze the portal then.
- If the disk stalls, reports wait behind any edit that's being saved. After 15 seconds of that, drills
  end as `reports_missing`, and lose their approvals.
- An approval lapses when the person who gave it is removed.
- An agent's key is revoked once the person who was shown it has been removed, however long ago that
  was. It's refused as a replaced key is. Its server stays enrolled, and is `silent` at once, until
  it reports with a new key. A new account with the same name doesn't bring the key back.
- A withdrawal that the disk refuses gets a 5xx, and has to be sent again, but its open drill stops
  anyway. Any other edit that the disk refuses has no effect, so stop the drill by hand.
- Approving a fault again ends a drill of it that's open. Saving a task or a component unchanged
  doesn't.
- A component can't be removed while a task depends on it. Removing it removes its approvals and
  agents, and removing a task removes its results. The history keeps both.
- Waiting for a silent server costs no approval or result. It's over once the server reports
  healthy, or its agent is removed.
- Waiting for a server to undo a fault costs no approval or result, and ends no drill that's open.
  Any `drill` but null counts as a fault, even an empty or unknown id. So does another component's
  open drill, though the list of agents doesn't show that one. A new key or a restart forgets the id,
  but the server is then silent until it reports.
- A server's 15 seconds to report in a drill run from its last report, even one from before the
  drill, or else from its enrollment. So a new agent that's slow to start ends the drill as
  `reports_missing`, and costs its approval, which may be another agency's.
- A task keeps its ten minutes' rest even if it moves to other components, or is listed again.
- One task that's too quiet for a baseline holds back every drill on its components.
- A component with no agents holds back no drill on another. Its tasks can be drilled and proven with no
  word of its health.
- `next_opening` leaves out the 10 seconds' wait, which only begins once a window opens. So it can name
  a window that's too short ever to be used.
- A drill that can't start yet doesn't reserve its tasks, so smaller ones may go before it.
- A drill whose fault has lapsed goes on to its end. It can still find a weakness, but proves nothing.
- A drill that neither proves nor hurts a task leaves that task's result as it was, unless it ends
  as `reports_missing` with that task's attempts missing too. That goes by when the drill's 15 seconds
  ran out, however late its end is saved. The outdated result still names the drill that proved it.
- A report that's both measured and taken after a drill's end can fail it, but isn't shown in `during`.
- Each agent's first report is shown in `during`, but doesn't count toward the 20 attempts. Nor does
  one that follows a report which was measured before the drill.
- Within 15 seconds of a drill's end, each server has to send a report that it measured after that.
  Otherwise the drill ends as `reports_missing`.
- A report's counts for a task that doesn't depend on the agent's component are ignored, and the
  reply lists that task.
- The reply to a repeated, overtaken or stale report says so. Its counts are ignored, and it changes
  neither its server's `condition` nor when that was last heard from, even if it ends a drill.
- A report that's sent again after 10 seconds gets `stale_report`, even if it had been counted.
- A report that says unhealthy ends its drills even if a failing disk gets it a 5xx.
- A report with a count over a million is malformed, even if that came of adding a stale report's counts.
  It's refused whole, so its word that the server is unhealthy ends no drill.
- Once a drill is over, for whatever reason, it takes no more counts. So a task's collapse that's
  reported a moment after other bad news isn't in the history, and doesn't make it `weak`.
- If a report that's taken says unhealthy, and its counts also make a task suffer, the ending is
  `task_suffered`.
- Health isn't saved. After a restart, baselines start again, and an interrupted drill has no counts.
- Agents' clocks may be 10 seconds off, so a delay can't always be told from a wrong clock. If the
  drilled server drops the fault in the last seconds, and its report of that arrives after the end,
  the drill still completes.
- Any agency can list a task on another's component, which ends its drill. Only that agency can
  remove the task. Operators can't, since its protected dates would go with it.
- Quotas are for the whole portal, so one agency can fill them.
- A weakness goes when its component is taken off the task. If that's put back, it's `untested`.
- A drill that proves nothing may run every hour for as long as its approval stands. Several such drills
  can keep a task resting, and so keep out for good one that could prove it.
- No route removes an operator or clears a rest. If the clock jumps days ahead during a drill and is
  then put right, its tasks get no drill until that date comes.
- Enrolling a new server doesn't end a drill, though replacing a server's key does. But if the open
  drills would then watch over 200,000 servers, all those that would watch it end as `portal_changed`.
- Drills that are `service_busy` form no queue. Once there's room, each has its usual 10 seconds' wait,
  and the first to poll starts. An approval's time runs on meanwhile.
