// What a visitor sees: what the app is for, and the way in.
import icons { Icon }
import ./sign_in { SignInForm }

pub view Welcome() {
  <main class="welcome">
    <div class="banner">
      <Icon name={icons.footprints} class="mark"/>
      <h1>"The Week That's Left"</h1>
      <p class="lead">
        "Missed a run? The rest of your week rearranges itself around what matters most."
      </p>
      <ol>
        <li><Icon name={icons.list_ordered}/>"Your coach ranks the week's workouts."</li>
        <li>
          <Icon name={icons.calendar_check}/>
          "You tick the days you're free, and log what you finish."
        </li>
        <li><Icon name={icons.shuffle}/>"The plan reshapes, and keeps your hard days apart."</li>
      </ol>
    </div>
    <SignInForm/>
  </main>
}
