// The frame around the screens.
import avatar { Avatar }
import icons { Icon }
import router
import widgets/dialog
import widgets/toasts
import widgets/tooltips
import ../../src/account
import ../../src/board
import ./sign_in { SignInAgain }

// Goes around every screen, including the sign-in form.
pub view Layout(children: view()) {
  <title>"Fault Board"</title>
  if Server.session_ended { <SignInAgain/> }

  // An invisible screen keeps its typing and its scroll position.
  <div class.signed-out={Server.session_ended}>children()</div>
  <dialog.ConfirmDialog/>
  <tooltips.Tooltips/>

  // The last title wins, and the screen's may be private.
  if Server.session_ended { <title>"Sign in again"</title> }
}

// Goes around the screens that need no account.
pub view Lobby(children: view()) in Layout { <main class="flow narrow">children()</main> }

// Goes around the screens that need an account.
pub view Shell(children: view()) in Layout {
  live me = await Server.account.me()

  task live { await Server.follow_changes() }

  <div class="shell">
    <header>
      <a class="brand" href="/"><Icon name={icons.radio_tower}/>"Fault Board"</a>
      <nav>
        <a href="/" aria-current={current_if("") else current_if("faults")}>
          <Icon name={icons.activity}/>"Faults"
        </a>
        <a href="/teams" aria-current={current_if("teams")}><Icon name={icons.users}/>"Teams"</a>
        <a href="/paths" aria-current={current_if("paths")}>
          <Icon name={icons.waypoints}/>"Paths"
        </a>
        if @me.is_architect {
          <a href="/people" aria-current={current_if("people")}>
            <Icon name={icons.contact}/>"People"
          </a>
        }
      </nav>
      <div class="row">
        if @me.is_architect { <DeskLink/> }
        <a class="button ghost" href="/account" aria-label="Your account">
          <Avatar name={@me.name}/>
          <span class="wide-only">{@me.name}</span>
        </a>
        <button
          class="ghost icon"
          aria-label="Sign out"
          data-tip="Sign out"
          on.click={Server.sign_out("/")}
        >
          <Icon name={icons.log_out}/>
        </button>
      </div>
    </header>
    <main class="flow">children()</main>
  </div>
  <toasts.ToastList/>
}

// This shows only while a fault is waiting for an architect.
view DeskLink() {
  live sizes = Server.board.sizes()
  live waiting = (@sizes else []).first_where(it => it.queue is :architect)?.size else 0

  if @waiting > 0 {
    <a class="button ghost" href="/?queue=architect" aria-label="Your desk {@waiting}">
      <Icon name={icons.gavel}/><span class="wide-only">"Your desk "</span>
      <span class="badge disputed">"{@waiting}"</span>
    </a>
  }
}

fn current_if(section: Str) -> Literal? {
  if (router.segments().first() else "") == section { "page" } else { none }
}
