// The accounts of the agencies' people. Nobody signs up: an operator adds each person.
import json { Json }
import server/http { Anyone, Created, NoLimit, Reply, Request, Response, SignedIn, Staff }
import server/members
import server/verbs { Verbs }
import ./names { Name }
import ./state { Person, database }

pub fn add_routes(edit router: http.Router<Text>) {
  router.write("POST /logout", log_out)

  // These hash a password, so they get a longer time limit.
  router.with(members.slow, group => {
    group.write("POST /login", log_in)
    group.write("POST /people", add_person)
  })
}

// server/members limits guessing itself.
fn log_in(_: Anyone<NoLimit>, request: Request) -> Response {
  members.log_in_by_name(request, database)
}

fn log_out(caller: SignedIn<Text>, request: Request) -> Response {
  members.log_out(request, caller, database)
}

data NewPerson is Json { name: Text, password: Text, agency: Name }
data PersonView is Json { id: Text, name: Text, agency: Name }

fn add_person(operator: Staff<Text>, request: Request, new: NewPerson) -> Response {
  password = members.hash_password(new.password, database)
  database.write(request, operator, (state, tx) => {
    member = members.add_account(edit tx, new.name, password, database)
    state.people.insert(member.id, Person { agency: new.agency })
    Created(PersonView { id: member.id, name: member.name, agency: new.agency }).respond()
  })
}
