.speech { fill: var(--attempt); pointer-events: none; }
.from-frog { fill: var(--target); }
.balloon { animation: pop 0.2s cubic-bezier(0.3, 1.6, 0.6, 1); }
text { fill: #2a1614; font: italic 700 30px var(--font-heading); text-anchor: middle; }
.spark { opacity: 0; animation: burst 0.8s ease-out; }

.puff {
  fill: #fff3df40;
  stroke: #fff3df;
  stroke-width: 2;
  opacity: 0;
  animation: rise 0.55s ease-out;
  pointer-events: none;
}

@keyframes pop {
  from { scale: 0.6; }
}

@keyframes burst {
  from, 70% { opacity: 1; }
  to { translate: 170px 0; }
}

@keyframes rise {
  from, 60% { opacity: 0.9; }
  to { translate: 0 -170px; }
}
