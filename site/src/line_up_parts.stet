// The pieces that draw a line-up, whether it's a verse's own or a saved one.
import icons { Icon }
import ../../src/publishers { Listed }

pub fn in_order(publishers: [Listed], ids: [Text]) -> List<Listed> {
  ids.filter_map(id => publishers.first_where(it => it.id == id))
}

// A publisher's name, and what a writer should know before lining them up.
pub view PublisherName(publisher: Listed, has_seen_it: Bool = false) {
  {publisher.profile.name}
  if publisher.profile.is_paused { " " <span class="muted">"(paused)"</span> }
  if has_seen_it { " " <span class="muted">"(has seen it)"</span> }
  if not publisher.has_editors { " " <span class="muted">"(no editors yet)"</span> }
}

// `publishers` are all the studio's, and `children` has an AddButton for each that can be added.
pub view Candidates(publishers: [Listed], children: view()) {
  if publishers.is_empty() {
    <p class="alert">"Ask an admin to add the studio's publishers."</p>
  }
  <div class="row candidates">children()</div>
}

pub view AddButton(publisher: Str, children: view(), ...button) {
  <button type="button" class="small" aria-label="Line up {publisher}" ...>
    <Icon name={icons.plus}/>
    children()
  </button>
}

pub view RemoveButton(publisher: Str, ...button) {
  <button type="button" class="ghost icon small" aria-label="Remove {publisher}" ...>
    <Icon name={icons.x}/>
  </button>
}
