// What the screens share.
import avatar { Avatar }
import icons { Icon }
import router
import widgets/dialog
import widgets/tooltips
import ../../src/account
import ../../src/call_offs
import ../../src/follow_ups
import ./call_off_button { CallOffDialog }
import ./open_button { OpenDialog }
import ./sign_in { SignInAgain }
import ./warnings { MyWarnings, OutOfTouch, needs_my_word }

// Goes around every screen.
pub view Layout(children: view()) {
  <title>"Unit Opening Roster"</title>
  if Server.session_ended { <SignInAgain/> }

  // An invisible screen keeps its typing and its scroll position.
  <div class.signed-out={Server.session_ended}>children()</div>

  // The last title wins, and the screen's may be private.
  if Server.session_ended { <title>"Sign in again"</title> }
}

// Goes around the screens that need no account.
pub view VisitorLayout(children: view()) in Layout {
  <main class="flow narrow">children()</main>
}

// Goes around the screens for people who are signed in.
pub view Shell(children: view()) in Layout {
  live me = await Server.account.me()
  live my_warnings = await Server.call_offs.my_warnings()

  task live { await Server.follow_changes() }

  // Nothing is saved when a day ends, so a screen that's left open wouldn't otherwise notice.
  task follow_the_clock {
    loop {
      await sleep(5m)
      Server.refresh()
    }
  }

  <div class="shell" class.one-opening={router.segments().first() == "openings"}>
    <header>
      <a class="brand" href="/"><Icon name={icons.warehouse}/>"Unit Opening Roster"</a>
      <nav>
        <a href="/" aria-current={current_if("")}><Icon name={icons.clipboard_list}/>"Roster"</a>
        <a href="/past" aria-current={current_if("past")}><Icon name={icons.archive}/>"Past"</a>
        if @me.is_manager { <FollowUpLink/> }
        <a href="/sites" aria-current={current_if("sites")}><Icon name={icons.map_pin}/>"Sites"</a>
        if @me.is_manager {
          <a href="/people" aria-current={current_if("people")}>
            <Icon name={icons.users}/>"People"
          </a>
        }
      </nav>
      <div class="row">
        <a href="/account" aria-label="Your account"><Avatar name={@me.name}/></a>
        <button class="ghost" on.click={Server.sign_out("/")}>"Sign out"</button>
      </div>
    </header>
    <main class="flow">
      <OutOfTouch/>
      <MyWarnings warnings={@my_warnings}/>
      children()
    </main>
  </div>
  if @my_warnings.any(entry => needs_my_word(entry)) { <title>"Leave the lock alone"</title> }
  <CallOffDialog/>
  <OpenDialog/>
  <dialog.ConfirmDialog/>
  <tooltips.Tooltips/>
}

view FollowUpLink() {
  live count = Server.follow_ups.count()

  <a href="/follow-up" aria-current={current_if("follow-up")}>
    <Icon name={icons.flag}/>
    "Follow up"
    if @count is some(count) and count > 0 { " " <span class="badge number">{count}</span> }
  </a>
}

fn current_if(section: Str) -> Literal? {
  if (router.segments().first() else "") == section { "page" } else { none }
}

// An input and its label. If what's typed is refused, Stet puts the reason after the label, inside
// the div.
pub view Field(label: Str, ...input) {<div><label>{label} <input .../></label></div>}
