# Public Portal Failure Drills

An HTTP service that tells a portal's own servers when to rehearse a failure. Agencies list their
components and public tasks, and approve drills. An agent on each server reports health and polls.
The service hands out the drill with the most left to test, ends it if citizens' tasks suffer, and
keeps a map of what's proven. The agent isn't included: its protocol is below.

## Running it

    stet build
    OPERATOR_NAME=operator OPERATOR_PASSWORD='a long first password' tmp/main

It listens on `HOST`:`PORT` (127.0.0.1:8080), and keeps its data in `DATA` (data/). Once it's
deployed, `HOSTS` lists the names that it answers to. Each report and poll logs a line to
standard error, which is about 4 MB a day for each agent, so rotate the log. This runs a first drill:

```sh
call() { curl -s -X "$2" "127.0.0.1:8080$3" -H "Authorization: Bearer $1" ${4:+--json "$4"}; echo; }
field() { python3 -c "import json, sys; print(json.load(sys.stdin)['$1'])"; }
log_in() { curl -s 127.0.0.1:8080/login --json "$1" | field token; }

operator=$(log_in '{"name": "operator", "password": "a long first password"}')
call $operator POST /people '{"name": "ann", "password": "a password for now", "agency": "motor"}'
ann=$(log_in '{"name": "ann", "password": "a password for now"}')

call $ann PUT /components/db '{"servers": 2, "spare": 1}'
call $ann PUT /tasks/renew-license '{"components": ["db"], "time_zone": "America/New_York",
  "protected_dates": [{"first": "2027-04-14", "last": "2027-04-15"}]}'
call $ann PUT /components/db/approvals/slow '{"seconds": 30, "until": "2030-01-01T00:00:00Z"}'
a=$(call $ann PUT /components/db/agents/a | field key)
b=$(call $ann PUT /components/db/agents/b | field key)

# Play both agents. The third poll gets a drill, which ends when the task then starts to fail.
for failed in 0 0 0 30; do
  health='"healthy": true, "measured_at": "'$(date -u +%FT%TZ)'"'
  call $a POST /agent/report "{$health}"
  call $b POST /agent/report "{$health,
    \"tasks\": {\"renew-license\": {\"succeeded\": 100, \"failed\": $failed}}}"
  call $a POST /agent/poll
  sleep 5
done
call $ann GET /history
call $ann GET /map
```

## Routes for people

Send the token from `/login` as a bearer token. Everyone who's signed in may read all but `/people`.
Only the agency that listed a component or a task may change it. Names are up to 64 lower-case
letters, digits and hyphens. An error is `{"error": code, "message": text}`.

| Route | Body, and notes |
|-|-|
| `POST /login`, `POST /logout` | `name`, `password` |
| `PUT /password` | `old_password`, `password`. The reply has a new token |
| `GET`, `POST /people`, `DELETE /people/:id` | `name`, `password`, `agency`. For operators |
| `GET /components`; `GET`, `PUT`, `DELETE /components/:name` | `servers`, how many of them are `spare`, and an optional `release` label. Change that at each deploy |
| `GET /tasks`; `GET`, `PUT`, `DELETE /tasks/:name` | `components` of any agency, `time_zone`, `protected_dates`, and an optional `tolerance` of 0 to 10 percentage points (2) |
| `GET`, `PUT`, `DELETE /components/:name/hours` or `/tasks/:name/hours` | `time_zone`, and 1 to 20 `windows` such as `{"days": ["mon", "tue"], "from": "09:00", "to": "17:00"}`. `to` may be `24:00`, and is on the next day if it's before `from`. `GET` gives `{}` if there are none |
| `GET /components/:name/approvals`; `PUT`, `DELETE …/approvals/:fault` | The fault is `slow` or `missing`. Each drill lasts `seconds` (30 to 300), and is over by `until` |
| `GET /components/:name/agents`; `PUT`, `DELETE …/agents/:server` | `PUT` shows the agent's `key` once, and replaces any earlier one. An agent is `revoked`, and needs a new key, once the person who was shown its key is removed. If its last report named a drill that isn't open, its entry has that id as `drill` |
| `GET /components/:name/readiness` | Each fault's `score`, and the `obstacle` that it's waiting on, if any. With `no_baseline`, `tasks` names all those that lack one, in alphabetical order. `next_opening` is the first moment in the next 30 days, if there is one, at which a drill would fit its approval, the protected dates and the hours. It ignores other obstacles |
| `GET /drills`, `GET /drills/:id`, `GET /history` | Open and past drills, with each task's counts `before` and `during` |
| `POST /drills/:id/stop` | For an operator, the component's agency, or that of an affected task. If the disk takes no writes, it still stops, and the reply is an empty 202 |
| `GET`, `PUT`, `DELETE /freeze` | An operator freezes the portal with a `reason` of 1 to 200 characters, which ends every drill, and lets none start until it's lifted. Freezing again changes the reason, but not `since`. The obstacle is `frozen`. If the disk takes no writes, the reply is a 5xx, but the freeze holds until it's lifted or this service restarts. A lifting that gets a 5xx has no effect |
| `GET /map` | `untested`, `proven`, `outdated` or `weak`, for each task, component and fault |
| `GET /healthz` | Open to anyone |

`/history` and `/map` come in pages: pass a reply's `next` as `?from=`. A portal may have 1,000
components, 1,000 tasks and 5,000 agents, and a task 50 components and 100 protected periods.

## What an agent has to do

Its key is a bearer token, and `GET /agent` says which server that's for. Every 5 seconds:

1. `POST /agent/report`, and send it again if it gets no answer or a 5xx. Send one at a time, in
   order. If its first try is refused as `stale_report`, add its counts to the next. Don't do that
   after a later try, or send it again with a new key, since it may have been counted. It has:
   - `measured_at`, which is later than in the last report, and within 10 seconds of now.
   - `healthy`: whether the server is well, apart from any fault that the agent is applying.
   - `drill`: the id of the drill that it's applying, if any. Go on naming it until the fault is undone.
   - `tasks`: how many attempts `succeeded` and `failed` since the last report, up to a million
     each. Only one agent should count each attempt. Probe a quiet task, so that it has some.
2. `POST /agent/poll`. If the reply's `drill` is null, apply no fault. Otherwise apply its `fault`:
   for `slow`, delay responses by `delay_ms`, and for `missing`, take the server out of service.
   **Undo the fault `lease_ms` after the poll was sent,** unless a later poll has renewed it.

## How drills go

**Starting.** Besides an approval and clear dates, a drill needs:
- To lie, from its start to its planned end, within its component's hours and those of every task that
  depends on it. Having no hours allows any time. Hours go by their zone's wall clock, and include
  `from` but not `to`, so windows that touch join up. The obstacle is `outside_hours`.
- A healthy server to spare. One that's silent, or has no agent, counts as down.
- No unhealthy server behind any task that depends on the component.
- No enrolled server behind those tasks that's `silent`: not heard from in the last 15 seconds, or
  since it was enrolled, or since a restart, or its key is revoked. A server with no agent owes no
  reports. The obstacle is `server_silent`.
- No server behind those tasks whose last report named a drill. The obstacle is `fault_not_undone`.
- For each of those tasks, no other drill now or in the last 10 minutes.
- For each, a baseline: 20 attempts in the last 5 minutes, some in the last 15 seconds, with 90%
  success and no fall in the last 30 seconds. A fall is over 2 more failures than are expected (below).
  Both periods go by steps of 10 seconds, so a fall that's 20 to 30 seconds old can be missed.
- Room to watch those servers. It waits if the open drills would then watch over 100,000 in all, where
  a server counts once for each drill that watches it. So 99 drills of 1,002 servers can run at once,
  and any drill can run alone. The obstacle is `service_busy`, and waiting costs no approval or result.

The obstacles that are shown last are `server_silent`, then `fault_not_undone`, then `service_busy`.

**Choosing.** A drill scores 2 for each untested task, and 1 for each that's outdated or weak. Once
it could start, it waits 10 seconds, and gives way to any that shares a task and scores higher.
One that scores 0 doesn't run, and none runs twice within an hour.

**Ending.** The endings marked * withdraw the approval, so only the owner can let it run again.

| `ending` | When |
|-|-|
| `completed` | Its time is up, and every server and task has been reported on since. A server's report has to have been measured since, too |
| `partial` | The same, but its lease ran out on the way, or a report from the drilled server didn't name it. Reports in its first and last second are excused. It may run again in an hour |
| `task_suffered` * | A task's failures are over those expected plus the margin (below), or are a third of 20 or more attempts, in the whole drill or in the 15 seconds up to any report of its attempts, to within a second |
| `server_unhealthy` * | Any server behind its tasks says so, even in a report that's repeated, overtaken or stale |
| `reports_missing` * | 15 seconds pass with no report from one of the enrolled servers behind its tasks, no attempt at one of the tasks, or no word from the drilled server that it's applying the fault |
| `stopped` * | A person stopped it. NOTES.md has the limits of a stop that the disk refused |
| `interrupted` * | This service restarted, or its clock was set back by a second or more in all |
| `frozen` | An operator froze the portal while it was still going |
| `portal_changed` | Its approval or its tasks changed, a component behind them did, new hours leave out some of it, its approver was removed, or an agent that it watches was removed, replaced or revoked. Or a new agent behind its tasks would have the open drills watch over 200,000 servers |

The *expected* failures are what the task's baseline rate plus its tolerance would give, for the
attempts being judged. The *margin* allows for chance: it's three times the square root of the
expected failures, or 2 if that's more. Nothing is rounded. So if 9 failures are expected, a task
suffers at 19, and not at 18. Whatever its tolerance and margin, it suffers once a third of 20 or
more attempts fail.

A report that was measured by the drill's end belongs in `during`, even if it arrives after that, so
long as the drill is still going. Its successes then help to prove the task. Reports that reach across
the end can count against a task, but never for it. So the whole drill and its last 15 seconds are each
judged both with and without them.

**The map.** A task is `proven` by a completed drill in which it had 20 attempts and stayed within
its tolerance, over the whole drill and with no margin. It has to be within it both with and without
the reports that reach across the drill's start or end. Those don't count toward the 20, and nor does
any that arrives after the end.

The attempts that count toward the 20 must also number at least those in `before`, times the drill's
seconds, divided by 1,200, with nothing rounded. That's a quarter of a five-minute baseline's pace.
With fewer, the task is `inconclusive`, unless it suffered. A fall in traffic doesn't end a drill, or
cost an approval or a result, unless there's no attempt at all for 15 seconds. The rule has limits:
- Counts can't show why traffic fell. A quiet spell after a rush can keep a sound task from being proven.
- It goes by the whole drill. A task that loses three quarters of its traffic, or nearly all of it for
  part of the drill, can still be proven.
- A baseline of under five minutes, as after a restart, asks for less. One of 15 seconds asks for an
  eightieth of its pace.
- The first and last reports don't count, so a drill of 30 seconds needs nearer a third of the pace.

A proven task is `outdated` after 30 days, or when its tolerance, its list of components or any of
those components changes. A task that suffered is `weak` until a later drill proves it, or it stops
depending on that component.

When a drill ends as `reports_missing`, each task that had by then gone 10 seconds without an attempt
is in doubt. If it was `proven` for that component and fault, it's `outdated` until a later drill
proves or hurts it.

## What's proved, and what's tested

The numbers are those of the rules in NOTES.md. The proofs take the libraries' word for the store's
tables and the time zones, and go by this service's clock. Three gaps apply to several rules:
- **A fault can outlast its drill.** A drill is *open* until its end is saved. If it ends early, the
  agent's last *lease*, its permission to apply the fault, may have up to 10 seconds left. That can
  reach into a freeze, or into protected dates or hours that were only just set.
- **Only reports that are *taken* count.** One that's stale, repeated or overtaken can end a drill by
  saying unhealthy, but is otherwise ignored. So it can't keep a drill from starting, and its failures
  can't keep a task from being proven. A malformed report does nothing at all.
- **A report that arrives after a drill's end is placed by its agent's clock,** which may be 10 seconds
  off. If that's slow, up to 10 seconds of successes from after the drill pass for its own, and can make
  up for its failures. If it's fast, a delayed report of the last seconds seems to reach across the end,
  where other agents' later successes can make up for its failures. Either can hide a weakness, or prove
  a task that went over its tolerance. Even by a right clock, the reports that do reach across the end
  are added together, and nothing shows which of their attempts were in the drill.

**Proved for every route and job:**
- (1) Each open drill has an approval for its fault that lasts to its end, from a current member of
  the agency that owns the component.
- (2) No open drill overlaps the saved protected dates of a task that depends on its component. They
  run from the start of the first day to the end of the last, in the task's time zone. It's only tested
  that the dates which were sent are the ones saved, that dates in the years 0, 9998 and 9999 work, and
  that no zone's date goes backward before 2100.
- (3) No task depends on two components that both have an open drill.
- (5) A drill watches every task that depends on its component, by that task's tolerance, against a
  baseline of at least 20 attempts with 90% success. It watches every enrolled server behind them, even
  one that's enrolled while it runs. Once any of those is recorded as unhealthy, it's over. A drill
  that's over stays over, unless the clock is set back.
- (6) A drill starts only on a healthy server of a component that has some to spare, and leaves it as
  many others as it needs. Healthy means enrolled, and reported as such in the last 15 seconds.
- (7) A task is proven only by a drill that ran to its end with no gap in its lease. Every report taken
  from the drilled server in that time named the drill, except in its first and last second. The
  task had at least 20 attempts from within the drill, no fewer than its baseline's times the drill's
  seconds divided by 1,200, and at least 80% success in it.
- (7) A change to a task's tolerance, its list of components or any of those components ends its drill,
  and leaves none of its results proven.
- (7, 16) A task is proven only if the drill's counts for it, added up, are within its tolerance with
  no margin, both with and without the reports that reach across the end.
- (8) A drill starts only if the last report taken from each enrolled server behind its tasks says
  healthy, and came in the last 15 seconds. That a restart forgets earlier reports is only tested.
- (8) A drill starts only if none of those reports names a drill.
- (11) When a person is removed, the servers that they enrolled stay enrolled, and no drill that
  watches one goes on. None of them has a report on record until it has a new key, so rule 8 holds
  their drills back.
- (12) A drill starts only if all of it lies within its component's hours, and those of each task
  that depends on that. It only stays open under new hours if it lies within them too. Reading the
  form, and which weekday a date falls on, are only tested.
- (13) No drill is open while a freeze is saved.

**Proved of the report and poll routes,** apart from reading and writing their JSON. Finding which
server a key is for is only tested, though it's proved never to be a revoked agent's.
- (4) A poll gets a lease only for that server's own open drill. It's at most 10 seconds long, and
  lies within the drill, which lasts at most five minutes.
- (5) There's no lease once the drill is over or while a task is suffering, and none that runs more
  than 15 seconds past the last report on any watched server or task, even if that came before
  the drill. A server that's enrolled during it has 15 seconds from then for its first report.
- (5) A report is taken unless it's over 10 seconds off, or no newer than the last. It then reaches
  every drill on a task that depends on its server. Its counts go once to their own tasks, and it
  hides no other server's or task's silence.
- (5) Taken or not, a report that says unhealthy ends every drill that's still going and watches its
  server. That a late one's ending is `server_unhealthy`, and that other drills go on, is only tested.
- (10) A report that's no newer than the last isn't taken, unless this service's clock has gone back.
  One that isn't taken adds to no count, and changes neither its server's condition nor when that was
  last heard from. A new key or a restart forgets the last report.
- (16) A report that's taken while a drill is going is among that drill's own counts just if it was
  measured, or arrived, by the end.
- (7) Attempts count toward the 20 only if they arrive by the drill's end, and the server's report
  before was both measured and heard after its start. A server has reported on the drill's last
  seconds only once it sends a report that it measured after the end.
- (13) A poll gets no lease and starts no drill during a freeze. For a freeze that the disk refused,
  it's only tested that the service remembers it, and passes it to each poll, until it's lifted.

**Proved of the functions that decide:**
- (5, 15, 16) A task suffers just when its failures are over those expected plus the margin, or are a
  third of 20 or more attempts, in any of four counts: the whole drill and its last 15 seconds, each
  with and without the reports that reach across the end. That's exact at any count, and never stricter
  than a margin of 2. It never suffers if all four are no worse than its baseline. Adding up the
  baseline and the last 15 seconds is only tested.
- (5) Whatever a task's tolerance and margin, its drill is over as `task_suffered` once a third of 20
  or more attempts have failed in any of those counts.
- (7) The map only shows a result as proven if the task passed that drill at most 30 days ago, and no
  change or later drill has outdated it.
- (7) When a drill's end is recorded as `reports_missing`, no task that had gone 10 seconds without an
  attempt as it ended stays proven for that component and fault, and no other result changes. That
  such a result is kept, as `outdated` or `weak`, is only tested.
- (9) The obstacle is `server_silent` only if an enrolled server behind the drill's own tasks hasn't
  just reported healthy. That other silent servers hold it back in no other way is only tested, and
  so is which obstacle is shown first.
- (8) The obstacle is `fault_not_undone` only if a server behind the drill's own tasks has last named
  a drill. What the list of agents shows of that is only tested.
- (14) Recording a drill as `frozen` or `portal_changed` changes no approval and no result. One that
  was already over as `task_suffered` keeps that ending. One that was still going when a freeze began
  ends as `frozen`, however late that freeze is applied to it. It's only tested that every route and job
  first applies a freeze that the disk refused, and that saving hours or a freeze costs nothing else.
- The next opening is the earliest moment in the next 30 days at which a drill would fit its approval,
  the protected dates and the hours. It's left out only if there's no such moment.

**Checked on every change as the service runs:** who may edit what, a drill's length, a task's rest
between drills, that the open drills watch at most 200,000 servers, and that the history is never
rewritten. Who may stop a drill or withdraw an approval is only tested.

**Only tested:**
- That drills do start, their order, and that their endings are recorded and withdraw approvals.
- That a task which suffers is then `weak`, and that going over the margin gets the ending `task_suffered`.
- That a recent fall in a task's success holds a drill back.
- That a stop, a freeze or an unhealthy server ends a drill even if the disk takes no writes, and that
  a clock set back ends one too.
- One drill's leases and outcome, against a plain model, with generated lapses and interruptions.
- That a fall in traffic ends no drill, and costs no approval.
- That reports which are delayed, but still taken, neither hide a collapse nor keep a busy task from
  being proven.
- Sign-in, who may call each route, and that only operators can tell who has an account.
- That a revoked key gets the same 401 as a replaced one, and which agents are shown as `revoked`.
- Which tasks readiness names as having no baseline.
- Behavior under races, crashes and a failing disk.
- That the largest portal that the quotas allow gets through a drill. As measured by hand on four
  cores, it takes about 80 MB, or 140 MB with a full map, besides its history. A round of reports
  takes 1 to 4 seconds, and a round of polls about 1. If every component is bidding, the polls take
  3 to 5 seconds, or up to 7 while some agent is revoked or has yet to report, so the agents then
  fall behind. Giving everything 20 windows of hours adds 1 to 2 seconds to a round of polls.
- That a drill waits just when it would take the watched servers over 100,000.
- That 999 drills behind one gateway of 1,000 servers all complete, 99 at a time. That takes about
  15 minutes, so slow/gateway.py is run by hand. On four cores, a report and a poll together take under
  0.3 seconds, or up to 1 with a gateway of 3,000.
- That a poll and readiness each take under a second with 1,000 tasks of 20 windows on one component.
  They take about 0.02 and 0.2 seconds.

Nothing here can check that an agent obeys its lease, reports truthfully or has its clock exactly
right, or that the agencies' lists are complete.
