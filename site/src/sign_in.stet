// Signing in, which loads the page afresh at the same address.
import messages
import ../../src/account
import ./layout { Field }

table Say       | text: Literal? {
  welcome       | `Welcome`
  pitch         | `Hand in what you built each day. Your first units of a new model pay extra.`
  email         | `Email`
  password      | `Password`
  sign_in       | `Sign in`
  forgot        | `Forgot your password?`
  no_account    | `No account yet? Ask an admin for an invitation.`
  sign_in_again | `Sign in again`
  session_ended | `Your session has ended.`
  leave         | `Start over`
}

Say is translated

pub view SignInForm() {
  <div class="card stack sign-in">
    <hgroup><h1>{say(:welcome)}</h1><p>{say(:pitch)}</p></hgroup>
    <form on.submit={await Server.account.sign_in(form)}>
      <Field label={say(:email)} name="email" type="email" required autocomplete="username"/>
      <Field
        label={say(:password)}
        name="password"
        type="password"
        required
        autocomplete="current-password"
      />
      <button class="primary">{say(:sign_in)}</button>
      // This loads a new page, so that SignInAgain doesn't stay over it.
      <a href="/forgot-password" rel="external">{say(:forgot)}</a>
    </form>
    <small class="muted">{say(:no_account)}</small>
  </div>
}

// For a session that ends while a screen is open. The same member signs in with no reload.
pub view SignInAgain() {
  // Escape does nothing, since there's no screen to go back to.
  <dialog aria-label={say(:sign_in_again)} class="sign-in-again" on.cancel={}>
    <SignInForm/>

    // This follows the form so that it doesn't get the focus, where a typed space would press it.
    <div class="row">
      <p>{say(:session_ended)}</p>
      <button class="end" on.click={Nav.reload()}>{say(:leave)}</button>
    </div>
  </dialog>
}
