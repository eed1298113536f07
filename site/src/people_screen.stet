// The admins' list of accounts. For anyone else the query is refused, and they get the error page.
import calls
import icons { Icon }
import extra/data_table { column }
import widgets/menus
import ../../src/people { Person, Standing }
import ../../src/roles { Role }
import ./layout { Field, Shell }

table duties(role: Role) -> Str {
  :viewer    => "Reads bids once they're signed."
  :estimator => "Lists the work, enters quotes and sets allowances."
  :executive => "Reviews and signs bids, but can't change a price."
  :admin     => "Estimates, and manages everyone's accounts, including yours. Can't sign."
}

view PeopleScreen() at "/people" in Shell {
  live everyone = await Server.people.list()
  live columns = [
    column("name", "Name", also_shows: ["email"]),
    column("role", "Role"),
    data_table.actions_column("Change"),
  ]
  live table = data_table.table(@everyone, it => it.id, @columns, default_sort: "name")

  <title>"People"</title>
  <h1>"People"</h1>
  <div class="columns top">
    <div class="wide stack">
      <data_table.Table table={@table} label="People">
        view cell(person, field) { <PersonCell person={person} field={field}/> }
      </data_table.Table>
      if @table.page_count > 1 { <data_table.Footer table={@table}/> }
    </div>
    <InviteForm/>
  </div>
}

view PersonCell(person: Person, field: Str) {
  match field {
    "name" => <div class="titled"><strong>{person.name}</strong><small>{person.email}</small></div>
    "role" => <span class="row">
      {person.role.name}
      if person.is_invited { <span class="badge">"Invited"</span> }
      if person.is_disabled { <span class="badge danger">"Disabled"</span> }
    </span>
    else => if person.may_change { <PersonMenu person={person}/> }
  }
}

view PersonMenu(person: Person) {
  live standing = Standing { id: person.id, role: person.role, is_disabled: person.is_disabled }
  live decision = calls.deciding_on(@standing)

  <menus.Menu class="ghost icon small" aria-label="Change {person.email}">
    view label() { <Icon name={icons.ellipsis}/> }
    for role in Role.all.filter(it => it != person.role) key role {
      <menus.MenuItem on.click={await Server.people.set_role(@decision.seen, role)}>
        "Make {role.name}"
      </menus.MenuItem>
    }
    <menus.MenuItem
      on.click={await Server.people.set_disabled(@decision.seen, not person.is_disabled)}
    >
      if person.is_disabled { "Enable" } else { "Disable" }
    </menus.MenuItem>
    if person.is_invited {
      <menus.MenuItem on.click={await Server.people.withdraw(person.id)}>
        "Withdraw the invitation"
      </menus.MenuItem>
    }
  </menus.Menu>
}

view InviteForm() {
  var role = Role.estimator

  <form
    class="card"
    on.submit={
      await Server.people.invite(form)
      form.reset()
    }
  >
    <h2>"Invite someone"</h2>
    <Field label="Their name" name="name" required autocomplete="off"/>
    <Field label="Their email" name="email" type="email" required autocomplete="off"/>
    <label>
      "Their role"
      <select name="role" value={edit @role}>
        for choice in Role.all { <option value={choice.name}>{choice.name}</option> }
      </select>
    </label>
    <p class="muted">{duties(@role)}</p>
    <button class="primary">"Invite"</button>
  </form>
}
