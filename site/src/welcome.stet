// What a visitor sees, whichever address they came to.
import ../../src/roadhouse
import ./sign_in { SignInForm }

pub view Welcome() {
  live roadhouse_name = Server.roadhouse.name()

  <main class="welcome">
    <div class="pitch">
      <p class="eyebrow">{@roadhouse_name else ""}</p>
      <h1>"Company on the Track"</h1>
      <p>"It's a long way to the next fuel. Don't cross it alone if someone's going your way."</p>
      <ol>
        <li>"Put up your track and the days you could leave."</li>
        <li>"The board gathers everyone who can go together."</li>
        <li>"The mechanic confirms your convoy and sees you off."</li>
      </ol>
    </div>
    <SignInForm/>
    <Landscape/>
  </main>
}

view Landscape() {
  <svg
    class="landscape"
    viewBox="0 0 1200 200"
    preserveAspectRatio="xMidYMax slice"
    aria-hidden="true"
  >
    <circle class="sun" cx="520" cy="108" r="74"/>
    <path class="ranges" d="M0 130 90 118l40-34h130l36 36 230 12 240-8 44-30h90l30 26 270 8v72H0z"/>
    <path class="plain" d="M0 152q300-14 600-6t600-2v56H0z"/>
    <path class="road" d="M0 178h1200"/>
    <FourWheelDrive x={450}/>
    <FourWheelDrive x={560}/>
    <FourWheelDrive x={670}/>
  </svg>
}

view FourWheelDrive(x: Int) {
  <g class="vehicle" transform="translate({x} 134)">
    <path fill-rule="evenodd" d="M2 32V8h44l8 11 16 2v11zM8 11v8h15v-8zM27 11v8h22l-6-8z"/>
    <path d="M6 2h34v4H6zM-2 14h4v14h-4zM69 20h4v13h-4z"/>
    <circle cx="16" cy="34" r="8"/>
    <circle cx="56" cy="34" r="8"/>
  </g>
}
