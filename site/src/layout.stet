// What the screens share.
import avatar { Avatar }
import icons { Icon }
import router
import widgets/dialog
import widgets/toasts
import widgets/tooltips
import ../../src/blog
import ./sign_in { SignInAgain }
import ../../src/account

// Goes around every screen.
pub view Layout(children: view()) {
  <title>"Subscriber Time"</title>
  if Server.session_ended { <SignInAgain/> }

  // An invisible screen keeps its typing and its scroll position.
  <div class.signed-out={Server.session_ended}>children()</div>

  // The last title wins, and the screen's may be private.
  if Server.session_ended { <title>"Sign in again"</title> }
}

// Goes around the screens that a visitor can see.
pub view Porch(children: view()) in Layout { <main class="flow narrow porch">children()</main> }

// Goes around the screens that need an account.
pub view Shell(children: view()) in Layout {
  live name = await Server.account.my_name()
  live blog_name = await Server.blog.name()
  live is_blogger = await Server.account.is_blogger()

  // This also moves the timelines on at midnight.
  task live { await Server.follow_changes() }

  <div class="shell">
    <header>
      <a class="brand" href="/"><Icon name={icons.hourglass}/><span>{@blog_name}</span></a>
      if @is_blogger {
        <nav>
          <NavLink section="readers"><Icon name={icons.users}/>"Readers"</NavLink>
          <NavLink section="breaks"><Icon name={icons.circle_pause}/>"Breaks"</NavLink>
          <NavLink section="people"><Icon name={icons.key_round}/>"Accounts"</NavLink>
          <NavLink section="settings"><Icon name={icons.settings}/>"Settings"</NavLink>
        </nav>
      } else {
        <nav>
          <NavLink section=""><Icon name={icons.calendar_range}/>"Your time"</NavLink>
          <NavLink section="account"><Icon name={icons.user}/>"Account"</NavLink>
        </nav>
      }
      <div class="row">
        <a class="me" href="/account" aria-label="Your account">
          <Avatar name={@name}/>
          <span class="wide-only">{@name}</span>
        </a>
        <button class="ghost small" on.click={Server.sign_out("/")}>"Sign out"</button>
      </div>
    </header>
    <main class="flow">children()</main>
  </div>
  <dialog.ConfirmDialog/>
  <toasts.ToastList/>
  <tooltips.Tooltips/>
}

view NavLink(section: Str, children: view()) {
  live is_current = (router.segments().first() else "") == section

  <a href="/{section}" aria-current={if @is_current { "page" }}>
    children()
  </a>
}

// An input and its label. If what's typed is refused, Stet puts the reason after the label, inside
// the div.
pub view Field(label: Str, ...input) {<div><label>{label} <input .../></label></div>}

// A browser's own email field refuses or respells some addresses that an import takes.
pub view EmailField(label: Str, ...input) {
  <Field
    label={label}
    inputmode="email"
    autocapitalize="none"
    autocorrect="off"
    spellcheck="false"
    ...
  />
}
