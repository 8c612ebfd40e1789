// What a visitor sees.
import ./layout { LanguageLink }
import ./sign_in { SignInForm }
import ./words { say }

pub view Welcome() {
  <main class="welcome">
    <div class="stack">
      <h1>{say(:app_name)}</h1>
      <p>{say(:about)}</p>
      <Sketch/>
    </div>
    <div class="stack">
      <SignInForm/>
      <p class="muted">{say(:ask_for_invitation)}</p>
      <p class="muted"><LanguageLink/></p>
    </div>
  </main>
}

// The idea of a rise and a fade, with no real figures in it.
pub view Sketch() {
  <svg class="sketch" viewBox="0 0 400 150" aria-hidden="true">
    <path class="lift" d="M70 120 C90 120 92 22 125 22 C190 22 220 116 390 120 Z"/>
    <path class="start" d="M10 120 H390 M70 12 V126"/>
    <path class="line" d="M10 120 H70 C90 120 92 22 125 22 C190 22 220 116 390 120"/>
    <text x="70" y="143" text-anchor="middle">"the talk"</text>
    <text x="390" y="143" text-anchor="end">"weeks later"</text>
  </svg>
}
