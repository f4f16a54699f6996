// The dialogs in which an admin invites someone, or gives them another role.
import widgets/dialog
import widgets/toasts
import ../../src/people { Person }
import ../../src/publishers { Listed }
import ../../src/roles { Role }
import ./layout { Field }

pub view InviteDialog(publishers: [Listed], on.close) {
  <dialog.Dialog aria-label="Invite someone" on.close={on.close()}>
    <form
      on.submit={
        await Server.people.invite(form)
        toasts.show("The invitation is on its way.", kind: :success)
        await on.close()
      }
    >
      <h2>"Invite someone"</h2>
      <Field label="Their name" name="name" required autocomplete="off" autofocus/>
      <Field label="Their email" name="email" type="email" required autocomplete="off"/>
      <RoleFields role={:writer} publisher_id="" publishers={publishers}/>
      <footer>
        <button type="button" on.click={on.close()}>"Cancel"</button>
        <button class="primary">"Invite"</button>
      </footer>
    </form>
  </dialog.Dialog>
}

pub view RoleDialog(person: Person, publishers: [Listed], on.close) {
  <dialog.Dialog aria-label="Give a role" on.close={on.close()}>
    <form
      on.submit={
        await Server.people.set_role(person.id, form)
        await on.close()
      }
    >
      <hgroup><h2>{person.name}</h2><p>{person.email}</p></hgroup>
      <RoleFields
        role={if person.role is :newcomer { Role.writer } else { person.role }}
        publisher_id={person.publisher_id}
        publishers={publishers}
      />
      <footer>
        <button type="button" on.click={on.close()}>"Cancel"</button>
        <button class="primary">"Save"</button>
      </footer>
    </form>
  </dialog.Dialog>
}

view RoleFields(role: Role, publisher_id: Str, publishers: [Listed]) {
  var chosen = role

  <label>
    "Their role"
    <select name="role" value={edit @chosen}>
      <option value="writer">"Writer"</option>
      <option value="editor">"Editor at a publisher"</option>
      <option value="admin">"Admin"</option>
    </select>
  </label>
  <fieldset name="publisher_id">
    if @chosen is :editor {
      <label>
        "Their publisher"
        <select name="publisher_id" value={publisher_id}>
          <option value="">"Choose one"</option>
          for publisher in publishers {
            <option value={publisher.id}>{publisher.profile.name}</option>
          }
        </select>
      </label>
    }
  </fieldset>
  if @chosen is :admin {
    <p class="muted">"An admin sees every verse, and can demote or disable any other admin."</p>
  }
}
