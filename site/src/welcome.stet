// What a visitor sees.
import icons { Icon }
import ./sign_in { SignInForm }

pub view Welcome() {
  <main class="welcome">
    <div class="pitch">
      <Icon name={icons.cog}/>
      <h1>"Agreeing on the Cause"</h1>
      <p>"For the board that has to find out why a gearbox failed."</p>
      <ol>
        <li>"List the possible causes, and the inspections that you could make."</li>
        <li>"Vote on what each cause predicts, before anyone knows the answer."</li>
        <li>"See which causes survive each finding, and what to inspect next."</li>
      </ol>
    </div>
    <SignInForm/>
  </main>
}
