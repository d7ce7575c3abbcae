// The routes by which an agency says when its component or task may be drilled.
import error
import json { Json }
import tzdata
import server/http { Request, Response, SignedIn }
import server/verbs { Verbs }
import ./access
import ./edits
import ./hours { Hours, Windows }
import ./names { Name }
import ./state { database }

pub fn add_routes(edit router: http.Router<Text>) {
  router.read("GET /components/:name/hours", show_for_component)
  router.write("PUT /components/:name/hours", save_for_component)
  router.write("DELETE /components/:name/hours", remove_from_component)
  router.read("GET /tasks/:name/hours", show_for_task)
  router.write("PUT /tasks/:name/hours", save_for_task)
  router.write("DELETE /tasks/:name/hours", remove_from_task)
}

data HoursView is Json { time_zone: Text? = none, windows: Windows? = none }

fn view(saved: Hours?) -> HoursView {
  Hours { time_zone, windows } = saved else return HoursView {}
  HoursView { time_zone, windows }
}

data HoursForm is Json { time_zone: Text, windows: Windows }

fn HoursForm.hours(self) -> Hours {
  _ = error.check_field("time_zone", tzdata.load(@time_zone), "isn't a known time zone")
  Hours { time_zone: @time_zone, windows: @windows }
}

fn show_for_component(_: SignedIn<Text>, request: Request, name: Name) -> HoursView {
  database.read(request, state => {
    _ = error.found(state.components.get(name))
    view(state.component_hours.get(name))
  })
}

fn save_for_component(
  caller: SignedIn<Text>,
  request: Request,
  name: Name,
  form: HoursForm,
) -> Response {
  hours = form.hours()
  edits.write_hours(request, caller, (state, tx) => {
    _ = access.own_component(state, tx.user_id, name)
    edits.before_setting_hours(edit state, edit tx, [name], hours)
    state.component_hours.put(name, hours)
    http.json_of(200, view(hours))
  })
}

fn remove_from_component(caller: SignedIn<Text>, request: Request, name: Name) -> Response {
  database.write(request, caller, (state, tx) => {
    _ = access.own_component(state, tx.user_id, name)
    state.component_hours.remove(name)
    http.empty(204)
  })
}

fn show_for_task(_: SignedIn<Text>, request: Request, name: Name) -> HoursView {
  database.read(request, state => {
    _ = error.found(state.tasks.get(name))
    view(state.task_hours.get(name))
  })
}

fn save_for_task(
  caller: SignedIn<Text>,
  request: Request,
  name: Name,
  form: HoursForm,
) -> Response {
  hours = form.hours()
  edits.write_hours(request, caller, (state, tx) => {
    task = access.own_task(state, tx.user_id, name)
    edits.before_setting_hours(edit state, edit tx, task.components, hours)
    state.task_hours.put(name, hours)
    http.json_of(200, view(hours))
  })
}

fn remove_from_task(caller: SignedIn<Text>, request: Request, name: Name) -> Response {
  database.write(request, caller, (state, tx) => {
    _ = access.own_task(state, tx.user_id, name)
    state.task_hours.remove(name)
    http.empty(204)
  })
}
