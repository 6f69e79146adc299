// What the screens share.
import avatar { Avatar }
import drafts
import icons { Icon }
import router
import widgets/dialog
import widgets/toasts
import widgets/tooltips
import ../../share/temperature { Scale }
import ../../src/account
import ./sign_in { SignInAgain }

// Goes around every screen.
pub view Layout(children: view()) {
  <title>"Rings in the Glaze"</title>
  if Server.session_ended { <SignInAgain/> }

  // An invisible screen keeps its typing and its scroll position.
  <div class.signed-out={Server.session_ended}>children()</div>
  <dialog.ConfirmDialog/>
  <toasts.ToastList/>
  <tooltips.Tooltips delay={50ms}/>

  // The last title wins, and the screen's may be private.
  if Server.session_ended { <title>"Sign in again"</title> }
}

// Goes around the screens that help someone to sign in.
pub view Doorway(children: view()) in Layout { <main class="flow narrow">children()</main> }

// Goes around the screens that need an account.
pub view Shell(children: view()) in Layout {
  live me = await Server.account.me()
  live section = router.segments().first() else "recipes"

  // Other people's tiles redraw the charts and crystals as they come in.
  task live { await Server.follow_changes() }

  <div class="shell">
    <header>
      <a class="brand" href="/"><Icon name={icons.target}/>"Rings in the Glaze"</a>
      <nav>
        <a href="/" aria-current={if @section == "recipes" { "page" }}>
          <Icon name={icons.flask_conical}/>"Recipes"
        </a>
        <a href="/plans" aria-current={if @section == "plans" { "page" }}>
          <Icon name={icons.flame}/>"Plans"
        </a>
        if @me.is_host {
          <a href="/people" aria-current={if @section == "people" { "page" }}>
            <Icon name={icons.users}/>"People"
          </a>
        }
      </nav>
      <div class="row">
        <ScaleSwitch chosen={@me.scale}/>
        <a href="/account" aria-label="Your account" data-tip="Your account">
          <Avatar name={@me.name}/>
        </a>
        <button
          class="ghost icon"
          aria-label="Sign out"
          data-tip="Sign out"
          on.click={Server.sign_out("/")}
        >
          <Icon name={icons.log_out}/>
        </button>
      </div>
    </header>
    <main class="flow">children() <drafts.UnsavedDrafts/></main>
  </div>
}

view ScaleSwitch(chosen: Scale) {
  <div class="segmented" role="group" aria-label="Temperature scale">
    for scale in Scale.all {
      <button
        aria-label="Show {scale.symbol}"
        aria-pressed={scale == chosen}
        on.click={await Server.account.set_scale(scale)}
      >
        {scale.symbol}
      </button>
    }
  </div>
}

// An input and its label. If what's typed is refused, Stet puts the reason after the label, inside
// the div.
pub view Field(label: Str, ...input) {<div><label>{label} <input .../></label></div>}

// Cancel discards the form's draft. Leaving in any other way keeps it.
pub view FormButtons(submit: Str, on.cancel) {
  <footer>
    <button
      type="button"
      on.click={
        form.reset()
        on.cancel()
      }
    >
      "Cancel"
    </button>
    <button class="primary">{submit}</button>
  </footer>
}
