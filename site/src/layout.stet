// What the screens share.
import avatar { Avatar }
import browser
import icons { Icon }
import router
import widgets/dialog
import widgets/menus
import widgets/toasts
import widgets/tooltips
import ../../src/family { Me }
import ./sign_in { SignInAgain }

// Goes around every screen.
pub view Layout(children: view()) {
  <title>"Room in Mama's Box"</title>
  if Server.session_ended { <SignInAgain/> }

  // An invisible screen keeps its typing and its scroll position.
  <div class.signed-out={Server.session_ended}>children()</div>

  // The last title wins, and the screen's may be private.
  if Server.session_ended { <title>"Sign in again"</title> }
}

// Goes around the forms that need no account.
pub view Doorstep(children: view()) in Layout { <main class="flow narrow">children()</main> }

// Goes around the screens that need an account.
pub view Shell(children: view()) in Layout {
  live me = await Server.family.me()

  // Shows what the rest of the family has done meanwhile.
  task live { await Server.follow_changes() }

  // `PriceForm` saves when its field loses the focus. A link takes the focus by itself, but Back
  // and Forward don't. This listens here, once, since there may be 200 of those forms.
  task blur_on_back_or_forward {
    window.on_popstate(_ => {
      if document.active_element?.as<HTMLInputElement>() is some(field) { field.blur() }
    })
  }

  <div class="shell">
    <header>
      <a class="brand" href="/">
        <Icon name={icons.package_open}/>
        <span>"Room in Mama's Box" <small>{@me.family_name}</small></span>
      </a>
      if @me.role is :mama | :child { <Navigation me={@me}/> }
      <AccountMenu me={@me}/>
    </header>
    <main class="flow">children()</main>
  </div>
  <dialog.ConfirmDialog/>
  <toasts.ToastList/>
  <tooltips.Tooltips/>
}

view Navigation(me: Me) {
  <nav>
    <NavLink href="/" section="" icon={icons.package_open} label="Box"/>
    if me.role == :mama {
      <NavLink href="/shopping" section="shopping" icon={icons.shopping_basket} label="Shopping"/>
      <NavLink href="/things" section="things" icon={icons.store} label="Things"/>
      <NavLink href="/family" section="family" icon={icons.users} label="Family"/>
    } else {
      <NavLink href="/wishes/{me.id}" section="wishes" icon={icons.heart} label="My wishes"/>
    }
    <NavLink href="/sent" section="sent" icon={icons.ship} label="Sent"/>
  </nav>
}

view NavLink(section: Str, icon: icons.Drawing, label: Str, ...a) {
  live is_current = (router.segments().first() else "") == section

  <a aria-current={if @is_current { "page" }} ...>
    <Icon name={icon}/>{label}
  </a>
}

view AccountMenu(me: Me) {
  <div class="row end">
    <menus.Menu aria-label="Account" class="ghost icon">
      view label() { <Avatar name={me.name}/> }
      <menus.MenuLink href="/account">"Change password"</menus.MenuLink>
      <menus.MenuItem on.click={Server.sign_out("/")}>"Sign out"</menus.MenuItem>
    </menus.Menu>
  </div>
}

// An input and its label. If what's typed is refused, Stet puts the reason after the label, inside
// the div.
pub view Field(label: Str, ...input) {<div><label>{label} <input .../></label></div>}

// Mama may be on a computer that the family shares, so an amount that she types isn't kept on it.
// What she types replaces the amount that's there.
pub view AmountInput(...input) {
  <input
    inputmode="decimal"
    autocomplete="off"
    data-never-store=""
    on.mount={element.on_focus(_ => element.select())}
    ...
  />
}

pub view AmountField(label: Str, ...input) {<div><label>{label} <AmountInput .../></label></div>}
