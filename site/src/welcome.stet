// What a visitor sees.
import icons { Icon }
import ./sign_in { SignInForm }

pub view Welcome() {
  <main class="welcome">
    <div class="stack">
      <Icon name={icons.radio_tower} class="tower"/>
      <h1>"Fault Board"</h1>
      <p>
        "Follow the signal through the base station, narrow down the suspects, and hand a fault over only where the evidence points."
      </p>
      <div class="sketch" aria-hidden="true">
        <span class="good">"Good"</span>
        <span class="suspect">"Suspect"</span>
        <span class="bad">"Bad"</span>
      </div>
    </div>
    <SignInForm/>
  </main>
}
