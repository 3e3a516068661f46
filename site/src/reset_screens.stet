// A form that asks for a link by email, and the form that a reset link or an invitation opens.
import messages
import router
import ../../src/reset
import ./layout { Field, Layout, Lobby }

table Say  | text: Literal? {
  forgot   | `Forgot your password?`
  email    | `Email`
  send     | `Send a link`
  sent     | `If that address has an account, a link is on its way. We send at most one every ten minutes. If your invitation has expired, ask to be invited again.`
  back     | `Back`
  choose   | `Choose a password`
  is_set   | `Your password has been set.`
  sign_in  | `Sign in with it`
  password | `Password`
  set      | `Set password`
  new_link | `Get a new link`
}

Say is translated

view ForgotPassword() at "/forgot-password" in Layout {
  var is_sent = false

  <title>{say(:forgot)}</title>
  <Lobby>
    <h1>{say(:forgot)}</h1>
    <form
      class="card"
      on.submit={
        @is_sent = false
        await Server.reset.send_link(form)
        @is_sent = true
      }
    >
      <Field label={say(:email)} name="email" type="email" required autocomplete="email" autofocus/>
      <button class="primary">{say(:send)}</button>
      <p role="status">
        if @is_sent { {say(:sent)} }
      </p>
      <a href="/">{say(:back)}</a>
    </form>
  </Lobby>
}

// The mailed link is /reset#CODE. Opening a second one in the same tab changes only the code.
view ChoosePassword() at "/reset" in Layout {
  var is_set = false

  // The server draws this screen first, and never sees the code, so its language link would drop
  // that. The link waits for a second draw, since a first one that differs from the server's loses
  // a password that's being typed.
  var has_script = false

  task take_over {
    await next_draw()
    @has_script = true
  }

  <title>{say(:choose)}</title>
  <Lobby has_language_link={@has_script}>
    <h1>{say(:choose)}</h1>
    if @is_set and router.fragment().is_empty() {
      <p role="status">{say(:is_set)}</p>
      // Someone else may be signed in on this browser.
      <button class="primary" autofocus on.click={Server.sign_out("/")}>{say(:sign_in)}</button>
    } else {
      <form
        class="card"
        on.submit={
          await Server.reset.set_password(router.fragment(), form)
          @is_set = true
          router.replace("/reset")
        }
      >
        <Field
          label={say(:password)}
          name="password"
          type="password"
          required
          autocomplete="new-password"
        />
        <button class="primary">{say(:set)}</button>
        <a href="/forgot-password">{say(:new_link)}</a>
      </form>
    }
  </Lobby>
}
