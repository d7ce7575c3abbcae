import server/scenarios
import ./portal { add_component, hire, map_of, task_json, with_server }

with scenarios

test "each fault on each of a task's components starts out untested" {
  with_server(() => {
    ann = hire("ann", "motor")
    for name in ["db", "web"] { add_component(ann, name) }
    expect ann.put("/tasks/renew", task_json(["db", "web"])).status() == 201
    expect map_of(ann) == [
      "renew db slow untested",
      "renew db missing untested",
      "renew web slow untested",
      "renew web missing untested",
    ]
  })
}
