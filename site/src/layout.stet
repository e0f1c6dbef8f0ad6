// What the screens share.
import avatar { Avatar }
import drafts
import icons { Icon }
import router
import widgets/dialog
import widgets/toasts
import ../../src/account
import ./sign_in { SignInAgain }

// Goes around every screen.
pub view Layout(children: view()) {
  <title>"Years the Trees Remember"</title>
  if Server.session_ended { <SignInAgain/> }

  // An invisible screen keeps its typing and its scroll position.
  <div class.signed-out={Server.session_ended}>
    children()
    <drafts.UnsavedDrafts/>
    <dialog.ConfirmDialog/>
    <toasts.ToastList/>
  </div>

  // The last title wins, and the screen's may be private.
  if Server.session_ended { <title>"Sign in again"</title> }
}

// Goes around the screens that need an account.
pub view Shell(children: view()) in Layout {
  live me = await Server.account.me()

  task live { await Server.follow_changes() }

  <div class="shell">
    <header>
      <a class="brand" href="/" aria-label="Years the Trees Remember">
        <Icon name={icons.tree_deciduous}/><span>"Years the Trees Remember"</span>
      </a>
      <nav>
        if @me.role is not :newcomer {
          <NavLink section="" icon={icons.chart_column} label="Pattern"/>
          <NavLink section="undated" icon={icons.hourglass} label="Undated"/>
          <NavLink section="samples" icon={icons.list} label="Samples"/>
          <NavLink section="cross-check" icon={icons.list_checks} label="Checks"/>
          <NavLink section="log" icon={icons.scroll_text} label="Log"/>
        }
        if @me.role is :lab_head {
          <NavLink section="people" icon={icons.users} label="People"/>
        }
      </nav>
      <div class="row">
        <a class="me" href="/account" aria-label="Your account">
          <Avatar name={@me.name}/>
          <span class="wide-only">{@me.name}</span>
        </a>
        <button class="ghost small" on.click={Server.sign_out("/")}>"Sign out"</button>
      </div>
    </header>
    children()
  </div>
}

view NavLink(section: Str, icon: icons.Drawing, label: Str) {
  live is_current = (router.segments().first() else "") == section

  // A hole in an address can't be empty.
  live address: Href = if section == "" { "/" } else { "/{section}" }

  <a href={@address} aria-current={if @is_current { "page" }}>
    <Icon name={icon}/>{label}
  </a>
}

// An input and its label. If what's typed is refused, Stet puts the reason after the label, inside
// the div.
pub view Field(label: Str, ...input) {<div><label>{label} <input .../></label></div>}
