# Notes

## Rules that must always hold

1. No drill runs on our component unless our agency has approved it.
2. No drill runs during the protected dates of any task that it affects.
3. No public task is under two drills at once.
4. Every drill stops by itself within five minutes, even if this service is down.
5. A drill ends when citizens' tasks begin to suffer, which is at the latest once a third of a task's
   20 or more attempts fail. It also ends when health reports are missing. No drill goes on, or proves
   anything, once a server that it watches has told us during it that it's unhealthy.
6. No drill takes a server that its component can't spare.
7. The map calls a result proven only if a whole drill showed it, and nothing has changed since. No task
   is proven by a drill in which it went over its tolerance, even if that could be chance.
8. No drill starts unless every enrolled server behind its tasks has last reported healthy, within
   the past 15 seconds, and none of them says that it's still under an earlier drill's fault.
9. A silent server that's behind none of a drill's tasks doesn't hold it back.
10. No attempt is counted twice.
11. A removed person holds nothing that this service accepts, and removing them never leaves a
    server unwatched.
12. No drill runs outside the hours of its component, or of any task that it affects.
13. While the portal is frozen, no drill starts and no poll gets a lease.
14. Neither hours nor a freeze ever costs an approval or a result, or hides a weakness.
15. The margin for chance never makes a task suffer on counts that a margin of 2 would overlook.
16. Successes from after a drill never make up for failures measured in it.

## Other rules that a user would notice

### Agencies, approvals and edits

- Operators create every account, and are trusted not to approve in an agency's name. No route removes
  an operator.
- An affected task's agency needn't approve a drill.
- An approval lapses when the person who gave it is removed.
- A revoked key is refused as a replaced one is, and a new account with the same name doesn't bring it
  back. Its server is `silent` at once, until it reports with a new key.
- Approving a fault again ends a drill of it that's open. Saving a task or a component unchanged
  doesn't.
- Enrolling a new server ends no drill, unless the open drills would then watch over 200,000 servers.
  All those that would watch it then end as `portal_changed`.
- A component can't be removed while a task depends on it. Removing it removes its approvals and
  agents, and removing a task removes its results. The history keeps both.
- Any agency can list a task on another's component, which ends its drill. Only that agency can
  remove the task. Operators can't, since its protected dates would go with it.
- Quotas are for the whole portal, so one agency can fill them.

### Dates, hours and freezes

- Protected dates are turned into times when the task is saved, so save it again if its zone's rules
  change.
- Hours go by their zone's wall clock, and include `from` but not `to`, so windows that touch join up.
- New hours are held against the whole of an open drill, including the part that has already run.
- Any agency's hours for its task can keep another's component from ever being drilled.
- `next_opening` ignores the other obstacles. It also leaves out the 10 seconds' wait, which only begins
  once a window opens, so it can name a window that's too short ever to be used.
- Freezing again changes the reason, but not `since`.
- A drill whose time is up, but which is waiting for its last reports, is still going. So a freeze
  ends it as `frozen`.

### Waiting to start

- A fall is over 2 more failures than are expected. The baseline and its last 30 seconds go by steps of
  10 seconds, so a fall that's 20 to 30 seconds old can be missed.
- A server with no agent owes no reports. So a component with no agents holds back no drill on another,
  and its tasks can be drilled and proven with no word of its health.
- A server that names a drill ends none that's open. Any `drill` but null counts as a fault, even an
  empty or unknown id, or another component's open drill. A new key or a restart forgets the id.
- A task keeps its rest even if it moves to other components, or is listed again. No route clears a
  rest. If the clock jumps days ahead during a drill and is then put right, its tasks get no drill
  until that date comes.
- A drill that can't start yet doesn't reserve its tasks, so smaller ones may go before it.
- A drill that proves nothing may run every hour for as long as its approval stands. Several such drills
  can keep a task resting, and so keep out for good one that could prove it.
- Drills that are `service_busy` form no queue. Once there's room, each has its usual 10 seconds' wait,
  and the first to poll starts. An approval's time runs on meanwhile. Any drill has room to run alone.

### Reports

- A report's counts for a task that doesn't depend on the agent's component are ignored, and the
  reply lists that task.
- The reply to a repeated, overtaken or stale report says so. A report that's sent again after 10
  seconds gets `stale_report`, even if it had been counted. A new key or a restart forgets the last report.
- A report with a count over a million is malformed, even if that came of adding a stale report's counts.
- A server's 15 seconds to report in a drill run from its last report, even one from before the
  drill, or else from its enrollment. So a new agent that's slow to start ends the drill as
  `reports_missing`, and costs its approval, which may be another agency's.
- Within 15 seconds of a drill's end, each server has to send a report that it measured after that.
  Otherwise the drill ends as `reports_missing`.
- A drill whose fault has lapsed goes on to its end. It can still find a weakness, but proves nothing.
- If the drilled server drops the fault in the last seconds, and its report of that arrives after the end,
  the drill still completes, since a delay can't always be told from a wrong clock.
- Once a drill is over, for whatever reason, it takes no more counts. So a collapse that's reported just
  after a stop, a freeze, new hours or other bad news isn't in the history, and doesn't make the task `weak`.
- If a report that's taken says unhealthy, and its counts also make a task suffer, the ending is
  `task_suffered`.

### Judging a task

- Nothing is rounded in the expected failures, the margin or the pace. The 15 seconds in which a task
  may suffer are those up to any report of its attempts, to within a second.
- A report that reaches across a drill's end can count against a task, but never for it. So the whole
  drill and its last 15 seconds are each judged both with and without such reports. To hold up, a task
  has to be within its tolerance both with and without those that reach across the start or the end.
- The 20 attempts that prove a task include no report that reaches across either, or that arrives after
  the end. Nor do they include an agent's first report, or one that follows a report measured before the
  drill, though `during` shows those two.
- To keep a quarter of the pace, those same attempts must number at least `before` times the drill's
  seconds, divided by 1,200. So a baseline of under five minutes, as after a restart, asks for less: one
  of 15 seconds asks for an eightieth of its pace. A drill of 30 seconds needs nearer a third, since its
  first and last reports don't count.
- Counts can't show why traffic fell, so a quiet spell after a rush can keep a sound task from being
  proven. And the pace goes by the whole drill, so a task that loses three quarters of its traffic, or
  nearly all of it for part of the drill, can still be proven.
- A task that's short of the pace, or over its tolerance but within the margin, is `inconclusive`. The
  drill runs to its end, and keeps its approval.
- An `inconclusive` verdict leaves the task's result as it was, even `proven`, with one exception. If the
  drill ended as `reports_missing`, a proven task that had by then gone 10 seconds without an attempt is
  `outdated` for that component and fault. That goes by when the drill's 15 seconds ran out, however late
  its end is saved. The result still names the drill that proved it.
- A weakness goes when its component is taken off the task. If that's put back, it's `untested`.
- The margin doesn't allow for chance in the baseline itself. With a short one, as after a restart,
  several in a hundred harmless drills can end as `task_suffered`.
- An outage that's over 30 seconds old stays in the baseline for 5 minutes, and raises the failures that
  are expected. If the baseline still has 90% success, a weak task can then be proven.

### Restarts and a failing disk

- Health isn't saved. After a restart, baselines start again, and an interrupted drill has no counts.
- A restart before a drill's end could be saved makes it `interrupted`, even if it was frozen or its task
  had suffered. Its approval is withdrawn, and that task isn't marked `weak`.
- A freeze that the disk refuses gets a 5xx, but holds until it's lifted or this service restarts. It's
  only saved if it's sent again. It ends its drills as they stood at that moment, but they're listed as
  open until their endings can be saved. A lifting that gets a 5xx has no effect.
- A stop that the disk refused (202) only takes its ending at the next call from an agent, or when hours
  or a freeze are saved. If any other edit ends the drill first, it's `portal_changed`, and the approval
  stands, so withdraw that too. If no agent calls for 15 seconds, it's `reports_missing`.
- A withdrawal that the disk refuses gets a 5xx, and has to be sent again, but its open drill stops
  anyway. Any other edit that the disk refuses has no effect, so stop the drill by hand.
- A report that says unhealthy ends its drills even if a failing disk gets it a 5xx.
- Nobody can sign in while the disk takes no writes, though drills go on and `/healthz` says ok. Only
  someone who already has a token can stop one or freeze the portal then.
- If the disk stalls, reports wait behind any edit that's being saved. After 15 seconds of that, drills
  end as `reports_missing`, and lose their approvals.
