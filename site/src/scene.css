.scene { position: sticky; top: 0; height: 100dvh; user-select: none; }
svg { display: block; width: 100%; height: 100%; touch-action: pan-y pinch-zoom; }

h1 {
  position: absolute;
  top: 22px;
  left: 26px;
  margin: 0;
  font: italic 400 clamp(1rem, 3.3vh, 2rem) / 1.05 var(--font-heading);
  color: var(--attempt);
  pointer-events: none;
}

h1 em { display: block; font-size: 2.3em; font-style: normal; font-weight: 700; color: var(--short); }

.spindle { stroke: #3b2a2c; stroke-width: 8; stroke-linecap: round; pointer-events: none; }
.character { cursor: pointer; }
.knob { fill: #f0c27a; }
.stacked { transition: translate 0.3s; cursor: ew-resize; }

/* This is a group of its own, since Chromium drops an SVG element's `translate` while its
   `transform` is being animated. */
.landing { animation: land 0.35s ease-out; }

/* This is the lid's own color, in shadow. */
.underside { color: color-mix(in oklab, currentColor 55%, #1a0c10); }

@keyframes land {
  from { transform: translateY(-70px); opacity: 0; }
}

@media (width < 1000px) {
  .scene { position: relative; height: clamp(200px, 30vh, 340px); }
  h1 { top: 14px; left: 14px; font-size: 1rem; }
}
