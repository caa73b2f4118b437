// Signing in, which loads the page afresh at the same address.
import ../../src/account
import ./form_parts { Field }
import ./layout { app_name }

pub view SignInForm() {
  <div class="card stack sign-in">
    <BrailleBell/>
    <hgroup>
      <h1>{app_name}</h1>
      <p>
        "Know the last safe day for every school, so that braille books are there when class starts."
      </p>
    </hgroup>
    <form on.submit={await Server.account.sign_in(form)}>
      <Field label="Email" name="email" type="email" required autocomplete="username"/>
      <Field
        label="Password"
        name="password"
        type="password"
        required
        autocomplete="current-password"
      />
      <button class="primary">"Sign in"</button>
      // This loads a new page, so that SignInAgain doesn't stay over it.
      <a href="/forgot-password" rel="external">"Forgot your password?"</a>
    </form>
    <p class="muted">"New here? Ask your production manager for an invitation."</p>
  </div>
}

// The raised dots of b, e, l and l. A cell has dots 1 to 3 down its left side, and 4 to 6 down its
// right.
const bell_cells: List<List<Int>> = [[1, 2], [1, 5], [1, 2, 3], [1, 2, 3]]

view BrailleBell() {
  <svg class="braille" viewBox="0 0 104 30" width="156" aria-hidden="true">
    for i, raised in bell_cells key i {
      for dot in 0..6 {
        <circle
          class.raised={raised.has(dot + 1)}
          cx={i * 28 + dot / 3 * 10 + 4}
          cy={dot % 3 * 10 + 5}
          r="3.5"
        />
      }
    }
  </svg>
}

// For a session that ends while a screen is open. The same member signs in with no reload.
pub view SignInAgain() {
  // Escape does nothing, since there's no screen to go back to.
  <dialog aria-label="Sign in again" class="sign-in-again" on.cancel={}>
    <SignInForm/>

    // This follows the form so that it doesn't get the focus, where a typed space would press it.
    <div class="row">
      <p>"Your session has ended."</p>
      <button class="end" on.click={Nav.reload()}>"Continue as a visitor"</button>
    </div>
  </dialog>
}
