// What the screens share.
import icons { Icon }
import router
import widgets/dialog
import widgets/toasts
import ../../src/account
import ./sign_in { SignInAgain }

// Goes around every screen, including the sign-in form.
view Layout(children: view()) {
  <title>"Sinsir family trees"</title>
  if Server.session_ended { <SignInAgain/> }

  // An invisible screen keeps its typing and its scroll position.
  <div class="shell" class.signed-out={Server.session_ended}>children()</div>
  <dialog.ConfirmDialog/>
  <toasts.ToastList/>

  // The last title wins, and the screen's may be private.
  if Server.session_ended { <title>"Sign in again"</title> }
}

// Adds the bar along the top, for visitors and for the team.
pub view Shell(children: view()) in Layout {
  live me = await Server.account.me()

  task live { await Server.follow_changes() }

  <header>
    <Brand/>
    if @me is some(me) {
      <Links is_archivist={me.is_archivist}/>
      <div class="row">
        <a href="/account">{me.name}</a>
        <button class="ghost" on.click={Server.sign_out("/")}>"Sign out"</button>
      </div>
    } else {
      <div class="row">
        <a class="button ghost" href="/">"All families"</a>
        <a class="button ghost" href="/workroom">"Staff sign-in"</a>
      </div>
    }
  </header>
  children()
}

pub view NarrowPage(children: view()) in Shell { <main class="flow narrow">children()</main> }

// "Sinsir" is Irish for ancestors.
view Brand() {
  <a class="brand" href="/"><Icon name={icons.tree_deciduous}/>"Sinsir"</a>
}

view Links(is_archivist: Bool) {
  live area = router.segments().first() else "families"

  <nav>
    <a href="/" aria-current={if @area == "families" { "page" }}>
      <Icon name={icons.library}/>"Families"
    </a>
    <a href="/workroom" aria-current={if @area == "workroom" { "page" }}>
      <Icon name={icons.notebook_pen}/>"Workroom"
    </a>
    if is_archivist {
      <a href="/team" aria-current={if @area == "team" { "page" }}>
        <Icon name={icons.users}/>"Team"
      </a>
    }
  </nav>
}

// An input and its label. If what's typed is refused, Stet puts the reason after the label, inside
// the div.
pub view Field(label: Str, ...input) {<div><label>{label} <input .../></label></div>}

// A dialog that holds a form. Escape or a click outside may be a slip, so it asks before it throws
// any typing away.
pub view FormDialog(label: Str, children: view(), on.close) {
  var has_typing = false

  fn dismiss() {
    may_close = not @has_typing
      or await dialog.confirm(
        "Discard what you've typed?",
        accept: "Discard it",
        decline: "Keep editing",
        is_destructive: true,
      )
    if may_close { await on.close() }
  }

  <dialog.Dialog
    aria-label={label}
    class="stack"
    on.input={@has_typing = true}
    on.close={await dismiss()}
  >
    children()
  </dialog.Dialog>
}

// The end of a dialog's form.
pub view Buttons(label: Str, on.cancel) {
  <footer>
    <button type="button" on.click={on.cancel()}>"Cancel"</button>
    <button class="primary">{label}</button>
  </footer>
}
