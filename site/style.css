@import "stet/look";

@palette { color: #f0b860 }

:root { --font-heading: "Iowan Old Style", Palatino, Georgia, "Liberation Serif", serif }

body { margin: 0; background: #15141f }

.app { display: grid; height: 100dvh }

.stage { position: relative; min-width: 0; min-height: 0 }

.stage h1 {
  position: absolute;
  z-index: 1;
  inset: 1rem auto auto 1.5rem;
  margin: 0;
  color: #f7ecd8;
  font-size: 1.75rem;
  font-style: italic;
  font-weight: 400;
  pointer-events: none;
}

#room { position: absolute; inset: 0; width: 100%; height: 100%; touch-action: pan-y }

.grabbable { cursor: grab }

.twist { position: absolute; inset: auto auto 0.9rem 1.5rem; margin: 0; pointer-events: none }

.stirs { position: absolute; inset: auto 1.5rem 0.9rem auto; margin: 0; pointer-events: none }
