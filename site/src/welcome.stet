// What a visitor sees: what the app is for, beside the form for signing in.
import ./layout { Logo }
import ./sign_in { SignInForm }
import ./squares { Squares }

pub view Welcome() {
  <main class="welcome">
    <div class="stack">
      <p class="masthead"><Logo/>"Theme Answer Partners"</p>
      <h1>"Half a theme? Someone has the other half."</h1>
      <div class="stack example">
        <div class="entry">
          <Squares length={11} text="Piece of cake"/>
          <Squares length={11} color={:blue}/>
        </div>
        <div class="entry">
          <Squares length={9} text="Easy as pie"/>
          <Squares length={9} color={:blue}/>
        </div>
      </div>
      <ol class="steps">
        <li><b>"Answer a theme."</b> " Other writers see only how long your answers are."</li>
        <li><b>"Meet your match."</b> " We find who has the lengths that pair with yours."</li>
        <li><b>"Share a byline."</b> " Your set goes to the editor with both names on it."</li>
      </ol>
    </div>
    <SignInForm/>
  </main>
}
