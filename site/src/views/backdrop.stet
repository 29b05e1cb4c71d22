// The sky, the houses and the fence. The middle of the picture is at x = 0, and a narrow screen
// shows less of each side.

pub view Backdrop() {
  <defs>
    <linearGradient id="sky" x2="0" y2="1">
      <stop stop-color="#a5dcf5"/>
      <stop offset="0.8" stop-color="#f0f9ee"/>
    </linearGradient>
    <pattern id="fence" width="24" height="60" y="236" patternUnits="userSpaceOnUse">
      <path d="M 0 18 h 24 v 6 h -24 Z M 0 42 h 24 v 6 h -24 Z" fill="#e9dfc6"/>
      <path d="M 4 60 V 9 l 8 -8 l 8 8 V 60 Z" fill="#fbf5e4"/>
    </pattern>
  </defs>
  <rect x="-450" width="900" height="320" fill="url(#sky)"/>
  <circle cx="-215" cy="40" r="42" fill="#fff6c9" opacity="0.5"/>
  <circle cx="-215" cy="40" r="28" fill="#fff1a8"/>
  <Cloud x={-330} y={112}/>
  <Cloud x={130} y={50}/>
  <House x={-450} top={150}/>
  <House x={-290} top={188}/>
  <House x={190} top={180}/>
  <House x={370} top={140}/>
  <path
    d="M -450 296 V 226 q 40 -50 90 -8 q 40 -24 70 14 q 50 -26 90 4 q 50 -44 100 -4 q 50 -22 100 0 q 50 -34 100 -2 q 40 -20 80 4 q 50 -30 90 -4 q 50 -60 100 -14 q 40 -30 80 4 V 296 Z"
    fill="#b4dcae"
  />
  <rect x="-450" y="236" width="900" height="60" fill="url(#fence)"/>
  <rect x="-450" y="294" width="900" height="30" fill="var(--tarmac)"/>
}

view Cloud(x: Int, y: Int) {
  <path
    d="M {x} {y} a 14 14 0 0 1 8 -26 a 24 24 0 0 1 44 -6 a 17 17 0 0 1 26 12 a 10 10 0 0 1 2 20 Z"
    fill="white"
    opacity="0.75"
  />
}

view House(x: Int, top: Int) {
  <path d="M {x} 296 V {top} l 45 -30 l 18 12 v -14 h 11 v 21 l 16 11 V 296 Z" fill="#c3dfea"/>
  <path d="M {x + 20} {top + 12} h 16 v 20 h -16 Z m 34 0 h 16 v 20 h -16 Z" fill="#eef8fa"/>
}
