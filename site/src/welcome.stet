// What a visitor sees, at whichever address they came to.
import ./layout { Brand }
import ./sign_in { SignInForm }

pub view Welcome() {
  <main class="welcome">
    <div class="stack">
      <Brand/>
      <p class="pitch">"Keep only what someone " <span>"still believes in."</span></p>
      <ol>
        <li><strong>"Add anything."</strong>" Every task gets a grace period."</li>
        <li>
          <strong>"Sponsor a few."</strong>" After that, a task stays only while someone backs it."
        </li>
        <li>
          <strong>"Let the rest fade."</strong>" They wait on a shelf, in case you were wrong."
        </li>
      </ol>
    </div>
    <SignInForm/>
  </main>
}
