// What a visitor sees: a few words on the method, beside the sign-in form.
import ./sign_in { SignInForm }

pub view Welcome() {
  <main class="welcome">
    <div class="stack">
      <svg viewBox="0 0 320 56" aria-hidden="true">
        <path d="M1 54v-6h318v6M80 48v6M160 48v6M240 48v6" class="axis"/>
        <path d="M188 2v52" class="middle"/>
        for x in [96, 150, 172, 204, 226, 262] {
          <circle cx={x} cy="35" r="8" class.mine={x == 150}/>
        }
      </svg>
      <h1>"Where the Pass Mark Falls"</h1>
      <p class="lead">
        "Of a hundred barely qualified candidates, how many would get this question right?"
      </p>
      <p class="muted">
        "Each judge answers that alone, then sees the panel's spread and may revise once. The middle estimates add up to the pass mark. For an account, ask your board's chair to invite you."
      </p>
    </div>
    <SignInForm/>
  </main>
}
