// The frame around every screen that needs an account.
import avatar { Avatar }
import icons { Icon }
import messages { translate }
import router
import widgets/dialog
import ../../src/account
import ./layout { LanguageLink, Layout }

pub view Shell(children: view()) in Layout {
  live me = await Server.account.me()

  // Two families stand at one handover, and each should see the other's entry arrive.
  task live { await Server.follow_changes() }

  <div class="shell side">
    <header>
      <a class="brand" href="/"><Icon name={icons.scale}/>{translate("Weight Book")}</a>
      if @me.is_mediator or @me.family is not none { <Links is_mediator={@me.is_mediator}/> }
      <div class="row">
        <a class="me" href="/account" aria-label={translate("Your account")}>
          <Avatar name={@me.name}/>
          <span class="wide-only">
            {@me.name}
            <small>
              {
                if @me.is_mediator {
                  translate("Mediator")
                } else {
                  @me.family?.name else translate("No family yet")
                }
              }
            </small>
          </span>
        </a>
        <LanguageLink/>
      </div>
    </header>
    <main class="flow">children()</main>
  </div>
  <dialog.ConfirmDialog/>
}

view Links(is_mediator: Bool) {
  <nav>
    <NavLink to="/"><Icon name={icons.house}/>{translate("Today")}</NavLink>
    <NavLink to="/lots"><Icon name={icons.book_open}/>{translate("Lots")}</NavLink>
    <NavLink to="/losses"><Icon name={icons.trending_down}/>{translate("Losses")}</NavLink>
    <NavLink to="/money"><Icon name={icons.banknote}/>{translate("Money")}</NavLink>
    <NavLink to="/terms"><Icon name={icons.handshake}/>{translate("Terms")}</NavLink>
    if is_mediator {
      <NavLink to="/families"><Icon name={icons.users}/>{translate("Families")}</NavLink>
    }
  </nav>
}

view NavLink(to: Href, children: view()) {
  live is_current = "/{router.segments().first() else ""}" == "{to}"

  <a href={to} aria-current={if @is_current { "page" }}>
    children()
  </a>
}
