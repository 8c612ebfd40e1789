// What the screens share.
import icons { Icon }
import locale
import router
import widgets/dialog
import widgets/toasts
import widgets/tooltips
import ../../src/account
import ../../src/roles { Role }
import ./sign_in { SignInAgain }
import ./words { say }

// Goes around every screen, including the sign-in form.
pub view Layout(children: view()) {
  <title>{say(:app_name)}</title>
  if Server.session_ended { <SignInAgain/> }

  // An invisible screen keeps its typing and its scroll position.
  <div class.signed-out={Server.session_ended}>
    children()
    <dialog.ConfirmDialog/>
    <toasts.ToastList/>
    <tooltips.Tooltips/>
  </div>

  // The last title wins, and the screen's may be private.
  if Server.session_ended { <title>"Sign in again"</title> }
}

// Goes around the screens that need no account.
pub view Plain(children: view()) in Layout { <main class="flow narrow">children()</main> }

// Goes around the screens that need one.
pub view Shell(children: view()) in Layout {
  live me = await Server.account.me()

  // Shows what the rest of the team has recorded meanwhile.
  task live { await Server.follow_changes() }

  <div class="shell">
    <header>
      <a class="brand" href="/" aria-label={say(:app_name)}>
        <Icon name={icons.recycle}/><span>{say(:app_name)}</span>
      </a>
      <nav>
        if @me.allowed.has(:tally) {
          <NavLink to="tallies"><Icon name={icons.tally_5}/>{say(:tallies)}</NavLink>
        }
        <NavLink to="curve"><Icon name={icons.chart_spline}/>{say(:curve)}</NavLink>
        <NavLink to="slipped"><Icon name={icons.trending_down}/>{say(:slipped)}</NavLink>
        <NavLink to="plan"><Icon name={icons.calendar_days}/>{say(:plan)}</NavLink>
        <NavLink to="lanes"><Icon name={icons.signpost}/>{say(:lanes)}</NavLink>
        if @me.allowed.has(:record_visit) {
          <NavLink to="visits"><Icon name={icons.door_open}/>{say(:visits)}</NavLink>
        }
        if @me.allowed.has(:manage) {
          <NavLink to="people"><Icon name={icons.users}/>{say(:people)}</NavLink>
        }
      </nav>
      <div class="row">
        <LanguageLink/>
        <a class="button ghost" href="/account" aria-label="Account">
          <Icon name={icons.circle_user}/>
          <span class="user-name">{@me.name}</span>
        </a>
      </div>
    </header>
    <main class="flow">children()</main>
  </div>
}

// Each language is named in English, since some office computers have no font for Marathi.
pub view LanguageLink() {
  live is_marathi = locale.language() == "mr"
  live other = if @is_marathi { "English" } else { "Marathi" }

  <a class="button ghost" href="?lang={if @is_marathi { "en" } else { "mr" }}" aria-label={@other}>
    <Icon name={icons.languages}/>
    <span class="language">{@other}</span>
  </a>
}

view NavLink(to: Str, children: view()) {
  <a href="/{to}" aria-current={if router.segments().first() == to { "page" }}>
    children()
  </a>
}

// An input and its label. If what's typed is refused, Stet puts the reason after the label, inside
// the div.
pub view Field(label: Str, ...input) {<div><label>{label} <input .../></label></div>}

pub table role_title(role: Role) -> Str {
  :collector       => "Collector"
  :outreach_worker => "Outreach worker"
  :coordinator     => "Coordinator"
}
