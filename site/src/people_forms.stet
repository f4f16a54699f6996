// The dialogs in which an admin invites someone, or gives them another role.
import editing { Draft }
import widgets/toasts
import ../../src/people { Person, Post }
import ../../src/publishers { Listed }
import ./layout { Field }
import ./waiting { RequestDialog }

pub view InviteDialog(publishers: [Listed], on.close) {
  var draft = Draft<Post>.blank()

  <RequestDialog
    label="Invite someone"
    is_waiting={not Server.people.invite.pending.is_empty()}
    on.close={on.close()}
  >
    <form
      edits={edit @draft}
      key={1}
      on.submit={
        await Server.people.invite(form)
        form.reset()
        toasts.show("The invitation is on its way.", kind: :success)
        await on.close()
      }
    >
      <h2>"Invite someone"</h2>
      <Field label="Their name" name="name" required autocomplete="off" autofocus/>
      <Field label="Their email" name="email" type="email" required autocomplete="off"/>
      <PostFields post={edit @draft} publishers={publishers}/>
      <footer>
        <button type="button" on.click={on.close()}>"Cancel"</button>
        <button class="primary">"Invite"</button>
      </footer>
    </form>
  </RequestDialog>
}

pub view RoleDialog(person: Person, publishers: [Listed], on.close) {
  var draft = Draft.of(person.post)

  <RequestDialog
    label="Give a role"
    is_waiting={not Server.people.set_post.pending.is_empty()}
    on.close={on.close()}
  >
    <form
      edits={edit @draft}
      key={person.id}
      on.submit={
        await Server.people.set_post(person.id, form)
        await on.close()
      }
    >
      <hgroup><h2>{person.name}</h2><p>{person.email}</p></hgroup>
      <PostFields post={edit @draft} publishers={publishers}/>
      <footer>
        <button type="button" on.click={on.close()}>"Cancel"</button>
        <button class="primary">"Save"</button>
      </footer>
    </form>
  </RequestDialog>
}

view PostFields(edit post: Draft<Post>, publishers: [Listed]) {
  <label>
    "Their role"
    <select value={edit @post.role}>
      <option value="writer">"Writer"</option>
      <option value="editor">"Editor at a publisher"</option>
      <option value="admin">"Admin"</option>
      <option value="newcomer">"None yet"</option>
    </select>
  </label>
  if @post.role.value() is some(:editor) {
    <div>
      <label>
        "Their publisher"
        <select value={edit @post.publisher_id}>
          <option value="">"Choose one"</option>
          for publisher in publishers {
            <option value={publisher.id}>{publisher.profile.name}</option>
          }
        </select>
      </label>
    </div>
  }
  if @post.role.value() is some(:admin) {
    <p class="muted">"An admin sees every verse, and can demote or disable any other admin."</p>
  }
}
