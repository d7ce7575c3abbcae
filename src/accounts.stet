// The accounts of the agencies' people. Nobody signs up: an operator adds each person.
import error
import json { Json }
import server/account
import server/http { Anyone, Created, NoLimit, Reply, Request, Response, SignedIn, Staff }
import server/members
import server/verbs { Verbs }
import ./agents
import ./edits
import ./names { Name }
import ./state { Person, database }

pub fn add_routes(edit router: http.Router<Text>) {
  router.write("POST /logout", log_out)
  router.read("GET /people", list_people)
  router.write("DELETE /people/:id", remove_person)

  // These hash a password, so they get a longer time limit.
  router.with(members.slow, group => {
    group.write("POST /login", log_in)
    group.write("PUT /password", change_password)
    group.write("POST /people", add_person)
  })
}

// server/members limits guessing itself.
fn log_in(_: Anyone<NoLimit>, request: Request) -> Response {
  members.log_in_by_name(request, database)
}

fn log_out(caller: SignedIn<Text>, request: Request) -> Response {
  members.log_out(request, caller, database)
}

data PasswordChange is Json { old_password: account.Password, password: account.Password }

// This ends the caller's sessions, and the reply has a new token.
fn change_password(caller: SignedIn<Text>, request: Request, form: PasswordChange) -> Response {
  members.new_password(request, caller, form.old_password, form.password, database, (_, member) => {
    http.json_of(200, member)
  })
}

data NewPerson is Json { name: Text, password: Text, agency: Name }
data PersonView is Json { id: Text, name: Text, agency: Name }

fn add_person(operator: Staff<Text>, request: Request, new: NewPerson) -> Response {
  password = members.hash_password(new.password, database)
  database.write(request, operator, (state, tx) => {
    member = members.add_account(edit tx, new.name, password, database)
    state.people.insert(member.id, Person { agency: new.agency })
    Created(PersonView { id: member.id, name: member.name, agency: new.agency }).respond()
  })
}

data PersonList is Json { people: List<PersonView> }

fn list_people(_: Staff<Text>) -> PersonList {
  state = database.state()
  people = database.members().list().items.filter_map(member => {
    person = try state.people.get(member.id)
    PersonView { id: member.id, name: member.name, agency: person.agency }
  })

  PersonList { people }
}

fn remove_person(operator: Staff<Text>, request: Request, id: Str) -> Response {
  edits.write(request, operator, (state, tx) => {
    _ = error.found(state.people.get(id))
    members.remove_account(edit tx, id, members.as_staff(operator), database)
    edits.before_removing_person(edit state, edit tx, id)
    agents.silence_enrolled_by(edit state, edit tx, id)
    state.people.remove(id)
    http.empty(204)
  })
}
