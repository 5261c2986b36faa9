.pot, .bubble { transform-box: fill-box; transform-origin: bottom; }
.pot.speaking { animation: heave 0.31s ease-in-out infinite alternate; }
.mud { fill: #57413a; }
.ripple { fill: none; stroke: #70574d; stroke-width: 3; }
.bubble { fill: #80665a; stroke: #a08676; stroke-width: 1.5; animation: swell 2.9s ease-out infinite; }
.cheek { fill: #f0806e; opacity: 0.4; }
.mouth { fill: #2a1212; stroke: #6b3427; stroke-width: 4; stroke-linejoin: round; transition: d 0.14s; }
.eye { animation: blink 5s infinite; }
.closed-eye { fill: none; stroke: #2a1614; stroke-width: 5; stroke-linecap: round; }

@keyframes heave {
  to { scale: 1.025 0.975; }
}

@keyframes swell {
  from { scale: 0; }
  80% { scale: 1; opacity: 1; }
  85%, to { scale: 1.4; opacity: 0; }
}

@keyframes blink {
  95%, to { scale: 1; }
  97% { scale: 1 0.1; }
}
