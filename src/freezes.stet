// The routes by which an operator ends every drill, and keeps new ones from starting.
import json { Json }
import server/http { Request, Response, SignedIn, Staff }
import server/verbs { Verbs }
import ./catalog { Freeze, FreezeReason }
import ./edits
import ./refusals { Refusals }
import ./state { database }

pub fn add_routes(edit router: http.Router<Text>) {
  router.read("GET /freeze", show)
  router.write("PUT /freeze", save)
  router.write("DELETE /freeze", lift)
}

data FreezeView is Json { frozen: Bool, reason: Text?, since: Moment? }

fn view(freeze: Freeze?) -> FreezeView {
  FreezeView { frozen: freeze is not none, reason: freeze?.reason, since: freeze?.since }
}

fn show(_: SignedIn<Text>) -> FreezeView {
  view(Refusals.all().freeze else database.state().freeze)
}

data FreezeForm is Json { reason: FreezeReason }

fn save(operator: Staff<Text>, request: Request, form: FreezeForm) -> Response {
  refused = Refusals.all()
  response = database.write(request, operator, (state, tx) => {
    tx.allow_when_full()
    refused.save_freeze(edit state, edit tx, form.reason)
    http.json_of(200, view(state.freeze))
  }) catch failure {
    if failure.status < 500 { fail failure }

    // The freeze has to hold even if the disk takes no writes.
    Refusals.hold_freeze(form.reason, database.state().freeze?.since else Clock.now())
    fail failure
  }

  if not response.is_repeat { Refusals.drop_freeze(refused.freeze) }
  response
}

fn lift(operator: Staff<Text>, request: Request) -> Response {
  refused = Refusals.all()
  response = edits.write(request, operator, (state, tx) => {
    tx.allow_when_full()
    state.freeze = none
    http.empty(204)
  })

  if not response.is_repeat { Refusals.drop_freeze(refused.freeze) }
  response
}
