.star { fill: #fff3df; opacity: 0.55; }
.moon { fill: #ffe9c2; }
.pool { fill: #e6926a; opacity: 0.55; }
.steam { opacity: 0; animation: drift 9s linear infinite; }

@keyframes drift {
  20% { opacity: 1; }
  to { translate: 20px -240px; }
}

.skin { fill: var(--target); }
.haunch { fill: #3fae93; }
.smile { fill: none; stroke: #1b5a4c; stroke-width: 2; stroke-linecap: round; }
.throat { fill: #e0fff3; transform-box: fill-box; transform-origin: top; }
.speaking .throat { animation: croak 0.31s ease-out infinite alternate; }

@keyframes croak {
  to { scale: 1.6; }
}
