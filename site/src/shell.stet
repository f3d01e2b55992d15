// The frame around the screens that need an account.
import avatar { Avatar }
import drafts
import icons { Icon }
import router
import widgets/dialog
import widgets/menus
import widgets/toasts
import widgets/tooltips
import ../../src/account
import ../../src/shortcuts
import ./alerts { AlertToasts }
import ./layout { Layout }

pub view Shell(children: view()) in Layout {
  live name = await Server.account.my_name()
  live is_staff = await Server.account.is_staff()
  live alerts = await Server.shortcuts.alerts(none)
  live alert_count = @alerts.ids.size
  live section = router.segments().first() else ""

  // Shows what the rest of the crew has done meanwhile.
  task live { await Server.follow_changes() }

  <div class="shell">
    <header>
      <a class="brand" href="/"><Icon name={icons.route}/>"Shortcuts on the Wall"</a>
      <nav>
        <a href="/" aria-current={if @section == "" { "page" }}>
          <Icon name={icons.trophy}/>
          "Competitions"
          if @alert_count > 0 {
            <span
              class="badge danger"
              aria-label={@alert_count.with_noun("new shortcut", "new shortcuts")}
            >
              "{@alert_count}"
            </span>
          }
        </a>
        if @is_staff {
          <a href="/people" aria-current={if @section == "people" { "page" }}>
            <Icon name={icons.users}/>
            "People"
          </a>
        }
      </nav>
      <AccountMenu name={@name}/>
    </header>
    <main class="flow">
      children()
      <drafts.UnsavedDrafts/>
    </main>
  </div>
  <dialog.ConfirmDialog/>
  <toasts.ToastList/>
  <AlertToasts alerts={@alerts}/>
  <tooltips.Tooltips/>
}

view AccountMenu(name: Str) {
  <div class="row">
    <menus.Menu class="ghost" aria-label="Account of {name}">
      view label() {
        <Avatar name={name}/>
        <span class="wide-only named">{name}</span>
      }
      <menus.MenuLink href="/account">"Change password"</menus.MenuLink>
      <menus.MenuItem on.click={Server.sign_out("/")}>"Sign out"</menus.MenuItem>
    </menus.Menu>
  </div>
}
