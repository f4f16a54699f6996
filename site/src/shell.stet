// The bar around the screens that need an account.
import avatar { Avatar }
import icons { Icon }
import router
import widgets/menus
import ../../src/account
import ./layout { Layout }

pub view Shell(children: view()) in Layout {
  live me = await Server.account.me()

  // This also notices a turn that runs out while the screen is open.
  task live { await Server.follow_changes() }

  <div class="shell">
    <header>
      <a class="brand" href="/"><Icon name={icons.feather}/>"First Look"</a>
      <nav>
        if @me.role is :editor {
          <a href="/" aria-current={current("verses")}><Icon name={icons.inbox}/>"On offer"</a>
        }
        if @me.role is :writer | :admin {
          <a href="/" aria-current={current("verses")}><Icon name={icons.feather}/>"Verses"</a>
          <a href="/publishers" aria-current={current("publishers")}>
            <Icon name={icons.store}/>
            "Publishers"
          </a>
        }
        if @me.role is :admin {
          <a href="/people" aria-current={current("people")}><Icon name={icons.users}/>"People"</a>
        }
      </nav>
      <AccountMenu name={@me.name}/>
    </header>
    <main class="flow">children()</main>
  </div>
}

// The first screen counts as part of "verses".
fn current(section: Str) -> Literal? {
  if (router.segments().first() else "verses") == section { "page" } else { none }
}

view AccountMenu(name: Str) {
  <div class="row">
    <menus.Menu class="ghost" aria-label="Account">
      view label() {
        <Avatar name={name}/>
        <span class="wide-only">{name}</span>
      }
      <menus.MenuLink href="/account">"Change password"</menus.MenuLink>
      <menus.MenuItem on.click={Server.sign_out("/")}>"Sign out"</menus.MenuItem>
    </menus.Menu>
  </div>
}
