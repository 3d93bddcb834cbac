// Who is on a satellite's team. A broker can add and remove people.
import avatar { Avatar }
import calls
import text_search
import widgets/combobox
import widgets/dialog
import ../../src/people { Person }
import ../../src/teams { Teammate }

pub view TeamPanel(id: Text, satellite_name: Str, team: List<Teammate>, may_change: Bool) {
  <ul class="list team">
    for teammate in team {
      <li>
        <Avatar name={teammate.name}/>
        <div class="account"><span>{teammate.name}</span><small>{teammate.email}</small></div>
        if may_change { <RemoveButton id={id} teammate={teammate}/> }
      </li>
    }
  </ul>
  if may_change {
    <AddTeammateForm id={id} satellite_name={satellite_name} team={team}/>
  } else {
    <p class="muted">
      "Only these people and the broker can see this satellite. To add a colleague, have them create an account, and then ask the broker."
    </p>
  }
}

view RemoveButton(id: Text, teammate: Teammate) {
  <button
    aria-label="Remove {teammate.email}"
    on.click={
      question = "Take {teammate.name} off the team?"
      if await dialog.confirm(question, accept: "Remove", is_destructive: true) {
        await Server.teams.remove(id, teammate.id)
      }
    }
  >
    "Remove"
  </button>
}

// Anyone can choose any name, so the broker goes by the address that a person has shown is theirs.
// A name is never in the same line of text, where it could hide the address or reorder it.
view AddTeammateForm(id: Text, satellite_name: Str, team: List<Teammate>) {
  var typed = ""
  live everyone = Server.people.list()
  live options = candidates(@everyone else [], team, @typed)

  fn pick(person: Person) {
    @typed = person.email
    Window.place_caret("new-teammate", "")  // Or the field would show the end of a long address.
  }

  fn add() {
    person = copy (@options.first_where(it => it.email == @typed)
      else fail calls.invalid("Choose one of the options.", field: "email"))
    if await dialog.confirm(
      "Add {person.email} to the team?",
      detail: "They'll be able to see and change the parts of {satellite_name}, and give back its mass.",
      accept: "Add",
    ) {
      await Server.teams.add(id, person.id)
      @typed = ""
    }
  }

  <form class="row add-teammate" on.submit={await add()}>
    <div>
      <combobox.Combobox
        id="new-teammate"
        name="email"
        aria-label="Customer to add"
        placeholder="Find a customer by name or email"
        text={@typed}
        options={@options}
        no_options={if @everyone is none { some("") } else { none }}
        option_class="candidate"
        on.input={@typed = value}
        on.pick={pick(value)}
      >
        view row(person) { <div>{person.email}</div><small>{person.name}</small> }
      </combobox.Combobox>
    </div>
    <button class="primary">"Add to the team"</button>
  </form>
}

// The address that was typed comes first, so that accounts which imitate it can't crowd it out.
fn candidates(accounts: [Person], team: [Teammate], typed: Str) -> List<Person> {
  var found = accounts
    .filter(
      it => it.role is :customer and not it.is_disabled and not team.any(on => on.id == it.id)
    )
    .filter(it => text_search.contains("{it.name} ({it.email})", typed))
    .sorted_by(it => (it.email != typed, not text_search.contains(it.email, typed)))
  found.truncate(50)
  found
}
