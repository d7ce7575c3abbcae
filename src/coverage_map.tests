import server/scenarios
import ./portal { add_component, hire, map_of, task_json, with_server }

with scenarios

test "each fault on each of a task's components starts out untested" {
  with_server(() => {
    ann = hire("ann", "motor")
    for name in ["db", "web"] { add_component(ann, name) }
    expect ann.put("/tasks/renew", task_json(["db", "web"])).status() == 201
    expect map_of(ann) == [
      "renew db slow untested",
      "renew db missing untested",
      "renew web slow untested",
      "renew web missing untested",
    ]
  })
}

test "the map comes in pages of 100 tasks, in order" {
  with_server(() => {
    ann = hire("ann", "motor")
    add_component(ann, "db")
    names = List<Text>.filled_by(101, number => "t{number.zero_pad(3)}")
    for name in names.reversed() {
      expect ann.put("/tasks/{name}", task_json(["db"])).status() == 201
    }

    expect portal.pages_of(ann, "/map", "tasks", "task") == [names[..100], names[100..]]
  })
}
