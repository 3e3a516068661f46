// What goes around the screens.
import avatar { Avatar }
import icons { Icon }
import locale
import messages
import router
import widgets/dialog
import widgets/toasts
import widgets/tooltips
import ../../src/account
import ../../src/review
import ./sign_in { SignInAgain }

table Say       | text: Literal? {
  app_name      | `Learning a New Model`
  sign_in_again | `Sign in again`
  sign_out      | `Sign out`
  my_sheet      | `Sheet`
  review        | `Review`
  ladders       | `Ladders`
  earnings      | `Earnings`
  orders        | `Orders`
  payroll       | `Payroll`
  models        | `Models`
  people        | `People`
  bad_date      | `That date isn't complete, or doesn't exist.`
}

Say is translated

// Goes around every screen.
pub view Layout(children: view()) {
  <title>{say(:app_name)}</title>
  if Server.session_ended { <SignInAgain/> }

  // An invisible screen keeps its typing and its scroll position.
  <div class.signed-out={Server.session_ended}>children()</div>
  <dialog.ConfirmDialog/>
  <toasts.ToastList/>
  <tooltips.Tooltips/>

  // The last title wins, and the screen's may be private.
  if Server.session_ended { <title>{say(:sign_in_again)}</title> }
}

// The frame of a screen that needs no account.
pub view Lobby(children: view(), has_language_link: Bool = true) {
  <main class="flow narrow lobby">
    <Brand/>
    children()
    if has_language_link { <p class="language"><LanguageLink/></p> }
  </main>
}

// Goes around the screens of someone who is signed in.
pub view Shell(children: view()) in Layout {
  live me = await Server.account.me()

  task live { await Server.follow_changes() }

  <div class="shell side">
    <header>
      <Brand/>
      <nav>
        if @me.is_supervisor {
          <NavLink section="review">
            <Icon name={icons.inbox}/>{say(:review)}<WaitingBadge/>
          </NavLink>
          <NavLink section="orders"><Icon name={icons.calculator}/>{say(:orders)}</NavLink>
          <NavLink section="payroll"><Icon name={icons.wallet}/>{say(:payroll)}</NavLink>
          <NavLink section="models"><Icon name={icons.boxes}/>{say(:models)}</NavLink>
          <NavLink section="people"><Icon name={icons.users}/>{say(:people)}</NavLink>
        } else {
          <NavLink section="sheet"><Icon name={icons.clipboard_pen}/>{say(:my_sheet)}</NavLink>
          <NavLink section="ladders">
            <Icon name={icons.chart_no_axes_column_decreasing}/>{say(:ladders)}
          </NavLink>
          <NavLink section="earnings"><Icon name={icons.wallet}/>{say(:earnings)}</NavLink>
        }
      </nav>
      <div class="row">
        <a class="me" href="/account" aria-label={@me.name}>
          <Avatar name={@me.name}/>
          <span class="wide-only">{@me.name}</span>
        </a>
        <button class="ghost icon end" aria-label={say(:sign_out)} on.click={Server.sign_out("/")}>
          <Icon name={icons.log_out}/>
        </button>
      </div>
    </header>
    <main class="flow">children()</main>
  </div>
}

// Each language is named in itself, so that someone who can't read the other can find it.
pub view LanguageLink() {
  if locale.language().starts_with("zh") {
    <a href={here_in("en")} lang="en">"English"</a>
  } else {
    <a href={here_in("zh")} lang="zh">"中文"</a>
  }
}

// The query says what's open on a screen, and the fragment has a mailed link's code.
fn here_in(language: Str) -> Href {
  if router.fragment().is_empty() { return router.with_current_query("?lang={language}") }
  router.with_current_query("?lang={language}#{router.fragment()}")
}

view WaitingBadge() {
  live count = Server.review.waiting_count()

  if @count is some(waiting) and waiting > 0 {
    <span class="badge primary waiting-count">"{waiting}"</span>
  }
}

view Brand() {
  <a class="brand" href="/"><Icon name={icons.chart_no_axes_column_decreasing}/>{say(:app_name)}</a>
}

view NavLink(section: Str, children: view()) {
  <a href="/{section}" aria-current={if router.segments().first() == section { "page" }}>
    children()
  </a>
}

// An input and its label. If what's typed is refused, Stet puts the reason after the label, inside
// the div.
pub view Field(label: Str, ...input) {<div><label>{label} <input .../></label></div>}

// Takes the place of all that follows it, while the screen's date field holds something that isn't
// a date. A browser sends no event for that, so style.css does the work.
pub view DateCheck() { <p class="empty bad-date">{say(:bad_date)}</p> }
