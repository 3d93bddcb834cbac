// Who is on a satellite's team. A broker can add and remove people.
import avatar { Avatar }
import text_search
import widgets/combobox
import widgets/dialog
import ../../src/people
import ../../src/teams { Teammate }

pub view TeamPanel(id: Text, team: List<Teammate>, may_change: Bool) {
  <ul class="list team">
    for teammate in team {
      <li>
        <Avatar name={teammate.name}/>
        <div>{teammate.name}<small>{teammate.email}</small></div>
        if may_change { <RemoveButton id={id} teammate={teammate}/> }
      </li>
    }
  </ul>
  if may_change {
    <AddTeammateForm id={id} team={team}/>
  } else {
    <p class="muted">
      "Only these people and the broker can see this satellite. To add a colleague, have them create an account, and then ask the broker."
    </p>
  }
}

view RemoveButton(id: Text, teammate: Teammate) {
  <button
    aria-label="Remove {teammate.email}"
    on.click={
      question = "Take {teammate.name} off the team?"
      if await dialog.confirm(question, accept: "Remove", is_destructive: true) {
        await Server.teams.remove(id, teammate.id)
      }
    }
  >
    "Remove"
  </button>
}

// Anyone can choose any name, so each option has the address that they've shown is theirs.
view AddTeammateForm(id: Text, team: List<Teammate>) {
  var typed = ""
  live everyone = Server.people.list()
  live options = if @everyone is some(accounts) {
    some(candidates(accounts, team, @typed))
  } else {
    none
  }

  // allow(unchecked-edit): the field starts empty, and the team only narrows its options.
  <form
    class="row add-teammate"
    on.submit={
      await Server.teams.add(id, form)
      form.reset()
    }
  >
    <div>
      <combobox.SearchableSelect
        name="user_id"
        aria-label="Customer to add"
        placeholder="Find a customer by name or email"
        required
        options={@options}
        on.search={@typed = value}
      />
    </div>
    <button class="primary">"Add to the team"</button>
  </form>
}

fn candidates(accounts: [people.Person], team: [Teammate], typed: Str) -> List<combobox.Option> {
  var found = accounts
    .filter(
      it => it.role is :customer and not it.is_disabled and not team.any(on => on.id == it.id)
    )
    .map(it => combobox.Option { value: it.id, label: "{it.name} ({it.email})" })
    .filter(option => text_search.contains(option.label, typed))
  found.truncate(50)
  found
}
