// The bar around the screens that need an account.
import avatar { Avatar }
import icons { Icon }
import router
import widgets/menus
import ../../src/account
import ../../src/roles { Role }
import ./layout { Layout }

table Section | label: Str   | address: Href | icon: icons.Drawing {
  verses      | "Verses"     | "/"           | icons.feather
  line_ups    | "Line-ups"   | "/line-ups"   | icons.list_ordered
  sales       | "Sales"      | "/sales"      | icons.receipt
  publishers  | "Publishers" | "/publishers" | icons.store
  people      | "People"     | "/people"     | icons.users
  offers      | "On offer"   | "/"           | icons.inbox
  purchases   | "Purchases"  | "/purchases"  | icons.library_big
}

table sections_for(role: Role) -> List<Section> {
  :newcomer => []
  :writer   => [:verses, :line_ups, :sales, :publishers]
  :editor   => [:offers, :purchases]
  :admin    => [:verses, :line_ups, :sales, :publishers, :people]
}

pub view Shell(children: view()) in Layout {
  live me = await Server.account.me()

  // This also notices a turn that runs out while the screen is open.
  task live { await Server.follow_changes() }

  <div class="shell">
    <header>
      <a class="brand" href="/"><Icon name={icons.feather}/>"First Look"</a>
      <nav>
        for section in sections_for(@me.role) key section {
          <a href={section.address} aria-current={if is_showing(section) { "page" }}>
            <Icon name={section.icon}/>
            {section.label}
          </a>
        }
      </nav>
      <AccountMenu name={@me.name}/>
    </header>
    <main class="flow">children()</main>
  </div>
}

// A verse's own screens count as part of the list on the first screen.
fn is_showing(section: Section) -> Bool {
  first = router.segments().first() else ""
  first.replace("-", "_") == section.name or (first.is_empty() and section is :verses | :offers)
}

view AccountMenu(name: Str) {
  <div class="row">
    <menus.Menu class="ghost" aria-label="Account">
      view label() {
        <Avatar name={name}/>
        <span class="wide-only">{name}</span>
      }
      <menus.MenuLink href="/account">"Your account"</menus.MenuLink>
      <menus.MenuItem on.click={Server.sign_out("/")}>"Sign out"</menus.MenuItem>
    </menus.Menu>
  </div>
}
