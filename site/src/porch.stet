// What goes around the screens that need no account.
import icons { Icon }
import ./layout { Layout }

pub view Porch(children: view()) in Layout { <Frame>children()</Frame> }

pub view Frame(children: view()) {
  <div class="porch">
    <aside>
      <p class="brand"><Icon name={icons.feather}/>"First Look"</p>
      <blockquote>
        "One verse, one reader at a time,\nA while to weigh each word and rhyme.\nTo keep it, say before you're due;\nIf not, it waits for someone new."
      </blockquote>
      <p>"Greeting card verses, offered to one publisher at a time."</p>
    </aside>
    <main class="stack">children()</main>
  </div>
}
