// What a visitor sees: what the game is, and a way in.
import icons { Icon }
import ./sign_in { SignInForm }

pub view Welcome() {
  <div class="welcome">
    <div class="pitch">
      <h2>"Saturday Skins"</h2>
      <p>"Every hole is a prize, and it rolls on until someone wins one outright."</p>
      <ul>
        <li><Icon name={icons.pencil}/>"Enter your own score with one tap."</li>
        <li><Icon name={icons.check}/>"A playing partner vouches for it."</li>
        <li><Icon name={icons.trophy}/>"Handicaps and carries are worked out for you."</li>
      </ul>
      <svg viewBox="0 0 400 130" aria-hidden="true">
        <path d="M0 85Q90 45 200 75T400 60V130H0Z" fill="#1d6b43"/>
        <ellipse cx="270" cy="112" rx="150" ry="34" fill="#3f9a63"/>
        <ellipse cx="290" cy="104" rx="10" ry="3.5" fill="#0c2c1d"/>
        <path d="M290 104V8" stroke="#f7f3e6" stroke-width="2.5"/>
        <path d="M291 8L335 22L291 36Z" fill="#f0c14b"/>
        <circle cx="238" cy="108" r="5" fill="#ffffff"/>
      </svg>
    </div>
    <SignInForm/>
  </div>
}
