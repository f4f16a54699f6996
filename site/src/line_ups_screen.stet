// The line-ups that a writer has saved, to send batches of verses with.
import calls
import editing { Draft }
import icons { Icon }
import extra/sortable { Sortable }
import widgets/dialog
import ../../src/publishers { Listed }
import ../../src/saved_line_ups { LineUp, NamedLineUp }
import ./layout { Field }
import ./line_up_parts { AddButton, Candidates, PublisherName, RemoveButton, in_order }
import ./parts { Empty }
import ./shell { Shell }
import ./waiting { RequestDialog }

view LineUpsScreen() at "/line-ups" in Shell {
  live own = await Server.saved_line_ups.list()
  live publishers = await Server.publishers.list()
  var is_adding = false

  <title>"Line-ups"</title>
  <header>
    <hgroup>
      <h1>"Your line-ups"</h1>
      <p>"Save an order of publishers, and send verses to them in batches. Only you see these."</p>
    </hgroup>
    <button class="primary" on.click={@is_adding = true}>
      <Icon name={icons.plus}/>
      "New line-up"
    </button>
  </header>
  if @own.is_empty() {
    <Empty icon={icons.list_ordered} title="No line-ups yet">
      <p>"Save one here, and then tick the verses to send with it, under Verses."</p>
    </Empty>
  }
  <div class="line-ups">
    for named in @own { <LineUpCard named={named} publishers={@publishers}/> }
  </div>
  if @is_adding {
    <NewLineUp publishers={@publishers} on.close={@is_adding = false}/>
  }
}

view LineUpCard(named: NamedLineUp, publishers: [Listed]) {
  live name = named.line_up.name
  live decision = calls.deciding_on(named)
  var is_editing = false

  action delete() {
    skip if running

    detail = "The verses that were sent with it keep their publishers."
    if await dialog.confirm(
      "Delete “{@name}”?",
      detail,
      accept: "Delete it",
      is_destructive: true,
    ) {
      await Server.saved_line_ups.delete(@decision.seen)
    }
  }

  <article class="card saved">
    <h2>{@name}</h2>
    <ol>
      for publisher in in_order(publishers, named.line_up.publisher_ids) {
        <li><PublisherName publisher={publisher}/></li>
      }
    </ol>
    <div class="row">
      <button aria-label="Edit {@name}" on.click={@is_editing = true}>
        <Icon name={icons.pencil}/>
        "Edit"
      </button>
      <button class="ghost" aria-label="Delete {@name}" on.click={delete()}>
        <Icon name={icons.trash_2}/>
        "Delete"
      </button>
    </div>
    if @is_editing {
      <EditLineUp named={named} publishers={publishers} on.close={@is_editing = false}/>
    }
  </article>
}

view NewLineUp(publishers: [Listed], on.close) {
  var draft = Draft<LineUp>.blank()

  <RequestDialog
    label="New line-up"
    is_waiting={not Server.saved_line_ups.add.pending.is_empty()}
    on.close={on.close()}
  >
    <form
      edits={edit @draft}
      key={1}
      on.submit={
        _ = await Server.saved_line_ups.add(form)
        form.reset()
        await on.close()
      }
    >
      <h2>"New line-up"</h2>
      <LineUpFields line_up={edit @draft} publishers={publishers} on.cancel={on.close()}/>
    </form>
  </RequestDialog>
}

view EditLineUp(named: NamedLineUp, publishers: [Listed], on.close) {
  var draft = Draft.of(named.line_up)

  <RequestDialog
    label="Edit line-up"
    is_waiting={not Server.saved_line_ups.update.pending.is_empty()}
    on.close={on.close()}
  >
    <form
      edits={edit @draft}
      key={named.id}
      on.submit={
        await Server.saved_line_ups.update(named.id, form)
        await on.close()
      }
    >
      <h2>"Edit line-up"</h2>
      <LineUpFields line_up={edit @draft} publishers={publishers} on.cancel={on.close()}/>
    </form>
  </RequestDialog>
}

view LineUpFields(edit line_up: Draft<LineUp>, publishers: [Listed], on.cancel) {
  live ids = @line_up.publisher_ids.value() else []

  fn move(moved: sortable.Move<Text>) {
    var order = copy @ids
    moved.apply(edit order, id => id)
    @line_up.publisher_ids.set(order)
  }

  <Field label="Name" value={edit @line_up.name} required autofocus/>
  <p class="muted">"Add publishers, starting with your first choice. Drag to change the order."</p>
  <Sortable
    items={in_order(publishers, @ids)}
    id={publisher => publisher.id}
    name={publisher => publisher.profile.name}
    label="Publishers in order"
    on.move={move(value)}
  >
    view row(publisher) {
      <span class="chosen"><PublisherName publisher={publisher}/></span>
      <RemoveButton
        publisher={publisher.profile.name}
        on.click={@line_up.publisher_ids.set(@ids.filter(id => id != publisher.id))}
      />
    }
  </Sortable>
  <Candidates publishers={publishers}>
    for publisher in publishers if not @ids.has(publisher.id) {
      <AddButton
        publisher={publisher.profile.name}
        on.click={@line_up.publisher_ids.set(@ids + [publisher.id])}
      >
        <span><PublisherName publisher={publisher}/></span>
      </AddButton>
    }
  </Candidates>
  <footer>
    <button type="button" on.click={on.cancel()}>"Cancel"</button>
    <button class="primary">"Save"</button>
  </footer>
}
