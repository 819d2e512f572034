// The whole picture, from the wallpaper at the back to the bed at the front.
import ../game
import ../rules/light { lamp }
import ./camera
import ./mobile { Mobile }
import ./paths
import ./wall { Wall }

pub view Bedroom() {
  live bulb = paths.coordinates(light.cast(camera.current.eye, lamp))

  <svg
    class="bedroom"
    viewBox={camera.current.frame}
    role="img"
    aria-label="A lamp, a mobile of spoons and socks, and its shadow on the wall"
  >
    <Wallpaper/>
    <NightWindow/>
    <Wall/>
    <Mobile eye={camera.current.eye}/>
    // The bedside is drawn around the place where the light really is.
    <g class="bedside" transform="translate({@bulb})">
      <Lamp/>
      <ChildInBed is_cheering={game.is_awake}/>
    </g>
  </svg>
}

// This reaches far past the frame, to fill a window of any shape.
view Wallpaper() {
  <radialGradient
    id="lamplight"
    cx="0"
    cy="0"
    r="1"
    gradientUnits="userSpaceOnUse"
    gradientTransform="translate(1200 780) scale(2500 1900)"
  >
    <stop offset="0" stop-color="#fff0c4"/>
    <stop offset="0.35" stop-color="#fbd592"/>
    <stop offset="0.54" stop-color="#dc9c68"/>
    <stop offset="0.72" stop-color="#7d4f62"/>
    <stop offset="0.87" stop-color="#412e55"/>
    <stop offset="1" stop-color="#2a2148"/>
  </radialGradient>
  <pattern id="wallpaper" width="360" height="420" patternUnits="userSpaceOnUse">
    <rect width="180" height="420" fill="white" opacity="0.035"/>
    <path
      fill="#b5763f"
      opacity="0.13"
      d="M90 80l7 18 18 7-18 7-7 18-7-18-18-7 18-7zM270 290l7 18 18 7-18 7-7 18-7-18-18-7 18-7z"
    />
  </pattern>
  <rect x="-9000" y="-9000" width="20000" height="20000" fill="url(#lamplight)"/>
  <rect x="-9000" y="-9000" width="20000" height="20000" fill="url(#wallpaper)"/>
}

view NightWindow() {
  <g transform="translate(-1480 -40)">
    <rect fill="#16204d" width="520" height="620" rx="14"/>
    <path fill="#f4efd0" d="M150 70a85 85 0 1 0 70 130 75 75 0 0 1-70-130z"/>
    <path
      stroke="#dfe6ff"
      stroke-width="11"
      stroke-linecap="round"
      d="M350 90h0M440 200h0M330 240h0M90 410h0M190 520h0M400 420h0"
    />
    <path
      fill="none"
      stroke="#5d4f86"
      stroke-width="26"
      stroke-linejoin="round"
      d="M0 0h520v620h-520zM260 0v620M0 310h520M-40 632h600"
    />
  </g>
}

view Lamp() {
  <radialGradient id="glow">
    <stop offset="0" stop-color="#fff3c4" stop-opacity="0.95"/>
    <stop offset="0.25" stop-color="#ffd27a" stop-opacity="0.38"/>
    <stop offset="1" stop-color="#ffb45a" stop-opacity="0"/>
  </radialGradient>
  <circle r="520" fill="url(#glow)"/>
  <path fill="#3a2438" d="M-200 470h400v2500h-400z"/>
  <rect fill="#4b2f42" x="-160" y="540" width="320" height="170" rx="14"/>
  <circle fill="#c99a5b" cy="625" r="17"/>
  <rect fill="#94603f" x="-235" y="440" width="470" height="50" rx="16"/>
  <path
    fill="#2f8f8b"
    d="M-28 130c0 90-82 110-82 210q0 70 50 100h120q50-30 50-100c0-100-82-120-82-210z"
  />
  <path fill="#8fdccb" opacity="0.6" d="M-14 170c-8 70-70 90-66 180 14-80 66-100 66-180z"/>
  <rect fill="#c99a5b" x="-34" y="88" width="68" height="56" rx="10"/>
  <path fill="#fffdf0" d="M-28 90c0-34-40-44-40-90a68 68 0 0 1 136 0c0 46-40 56-40 90z"/>
}

// The bulb is bare because the child is wearing the lampshade.
view ChildInBed(is_cheering: Bool) {
  <path fill="#3a2438" d="M255 560a40 40 0 0 1 80 0v2400h-80z"/>
  <ellipse fill="#b9a8cf" cx="410" cy="770" rx="95" ry="135" transform="rotate(-18 410 770)"/>
  <g class="child" class.cheering={is_cheering}>
    <g class="arm">
      <path stroke="#c9566a" stroke-width="58" stroke-linecap="round" d="M590 725l150-55"/>
      <circle fill="#d99a6c" cx="778" cy="655" r="31"/>
    </g>
    <path fill="#e0697a" d="M430 900q0-235 115-235t110 235z"/>
    <circle fill="#3b2230" cx="530" cy="570" r="112"/>
    <circle fill="#d99a6c" cx="562" cy="582" r="98"/>
    <circle fill="#d99a6c" cx="470" cy="596" r="22"/>
    <circle fill="#e2786c" cx="545" cy="612" r="19"/>
    <circle fill="#241735" cx="575" cy="568" r="11"/>
    <circle fill="#241735" cx="632" cy="554" r="10"/>
    <path
      fill="#5c2333"
      d={
        if is_cheering {
          "M582 612l58-16q0 50-24 52t-34-36z"
        } else {
          "M590 620q26 6 44-12-12 32-44 12z"
        }
      }
    />
    <g transform="rotate(-14 535 510)">
      <path fill="#f3d9a4" d="M465 380h140l70 135h-280z"/>
      <path stroke="#dcb877" stroke-width="6" d="M500 380l-35 135M535 380v135M570 380l35 135"/>
      <path
        stroke="#2f8f8b"
        stroke-width="22"
        stroke-linecap="round"
        stroke-dasharray="0 28"
        d="M395 520h281"
      />
    </g>
  </g>
  <pattern
    id="quilt"
    width="260"
    height="260"
    patternUnits="userSpaceOnUse"
    patternTransform="scale(1 0.55) rotate(45)"
  >
    <rect width="260" height="260" fill="#2c2c62"/>
    <path d="M0 0h130v260h130v-130h-260z" fill="#373878"/>
  </pattern>
  <path
    fill="url(#quilt)"
    stroke="#6a62a8"
    stroke-width="10"
    d="M335 850c250-20 360-20 480-90s230 30 420 50 260-70 380-40 130 50 250 50v2200h-1530z"
  />
  <path fill="#3a2438" d="M1850 720a40 40 0 0 1 80 0v2300h-80z"/>
}
