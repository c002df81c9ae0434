// The team's accounts. For a genealogist the query is refused, and they get the error page.
import avatar { Avatar }
import ../../src/account
import ../../src/roles { Role }
import ../../src/team { Colleague }
import ./layout { Field, Shell }

view TeamScreen() at "/team" in Shell {
  live colleagues = await Server.team.list()
  live me = await Server.account.me()
  live is_admin = @me?.is_admin == true

  <title>"Team"</title>
  <main class="flow">
    <hgroup>
      <h1>"The team"</h1>
      <p>
        "Everyone here can see the living. Genealogists enter records, and archivists release them."
      </p>
    </hgroup>
    <div class="columns">
      <ul class="list wide">
        for colleague in @colleagues {
          <ColleagueRow colleague={colleague} is_admin={@is_admin}/>
        }
      </ul>
      <InvitationForm is_admin={@is_admin}/>
    </div>
  </main>
}

view InvitationForm(is_admin: Bool) {
  <form
    class="card"
    on.submit={
      await Server.team.invite(form)
      form.reset()
    }
  >
    <h2>"Invite someone"</h2>
    <Field label="Their name" name="name" required autocomplete="off"/>
    <Field label="Their email" name="email" type="email" required autocomplete="off"/>
    <label>
      "Their role"
      <select name="role">
        for role in Role.all.filter(it => is_admin or it is :genealogist) key role {
          <option value={role}>{role.name}</option>
        }
      </select>
    </label>
    if is_admin {
      <p class="muted">"An admin can demote or disable any other admin, including you."</p>
    }
    <button class="primary">"Invite"</button>
  </form>
}

view ColleagueRow(colleague: Colleague, is_admin: Bool) {
  <li tabindex="-1">
    <Avatar name={colleague.name}/>
    <div>
      "{colleague.name} ({colleague.email})"
      <small>
        {colleague.role.name}
        if colleague.is_invited { ", invited" }
      </small>
    </div>
    if colleague.may_change {
      for role in Role.all.filter(it => is_admin and it != colleague.role) key role {
        <button
          aria-label="Make {colleague.email} {role.name}"
          on.click={await Server.team.set_role(colleague.id, role)}
        >
          "Make {role.name}"
        </button>
      }
      verb = if colleague.is_disabled { "Enable" } else { "Disable" }
      <button
        aria-label="{verb} {colleague.email}"
        on.click={await Server.team.set_disabled(colleague.id, not colleague.is_disabled)}
      >
        {verb}
      </button>
      if colleague.is_invited {
        <button
          aria-label="Delete {colleague.email}"
          on.click={await Server.team.withdraw(colleague.id)}
        >
          "Delete"
        </button>
      }
    }
  </li>
}
