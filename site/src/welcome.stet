// What a visitor sees.
import icons { Icon }
import ./sign_in { SignInForm }

pub view Welcome() {
  <main class="welcome">
    <div class="pitch">
      <p class="house"><Icon name={icons.gavel}/>"Complaints desk"</p>
      <h1>"What the bidder was told"</h1>
      <p>
        "Is your lot not what was described, in maker, date, material or condition? Tell us, and we'll rebuild its description as it stood at the second of your bid."
      </p>
      <ol>
        <li>"You say what differs."</li>
        <li>"A clerk checks the catalog, your bid and every notice."</li>
        <li>"A manager decides, and you see the wording that they went by."</li>
      </ol>
    </div>
    <SignInForm/>
  </main>
}
