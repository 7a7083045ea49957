@import "stet/look";

@palette { color: #f0b860; gray: cool }

:root {
  --font-heading: "Iowan Old Style", Palatino, Georgia, "Liberation Serif", serif;
  --cream: #f7ecd8;
  --dusk: #b9b4cb;
  --panel: #191826;
}

body { margin: 0; background: var(--panel) }

/* On a narrow screen the parts are stacked, and the page scrolls. */
.app { display: grid; grid-template-columns: minmax(0, 1fr); background: var(--panel) }
.app { --background: #12111c; --muted: #242236; --secondary: #2e2b44; --accent: #3a3655; --border: #302d46; --popover: #242236 }
.app p { margin: 0 }

.title { padding: 0.9rem 1.25rem }
.title h1 { margin: 0 0 0.4rem; color: var(--cream); font-size: 2rem; font-style: italic; font-weight: 400; line-height: 1 }
.title p { color: var(--dusk) }

.stage { position: relative; aspect-ratio: 5 / 4 }

#room { position: absolute; inset: 0; width: 100%; height: 100%; touch-action: pan-y; outline-offset: -3px }

.movable { cursor: move }
.grabbable { cursor: grab }
.grabbable:active { cursor: grabbing }

.room-bar { display: flex; flex-wrap: wrap; align-items: center; gap: 0.4rem 0.5rem; padding: 0.6rem 1.25rem }

/* The count shares its row only with Arrange unless there is plenty of room, so nothing moves as it grows. */
.stirs { flex: 1 0 calc(100% - 6.75rem); color: var(--dusk); font: italic 1.2rem var(--font-heading) }
.stirs strong { color: var(--cream); font-variant-numeric: tabular-nums }

.arrange { display: flex; flex: none; align-items: center; gap: 0.5rem; width: 6.25rem; min-height: 2rem; margin: 0 }

.sun { display: flex; flex: auto; align-items: center; gap: 0.5rem; margin: 0; color: #f0b860 }
.sun input { flex: auto; width: 3rem }

.bench { padding: 0.5rem 20px 1rem }
.bench [role="tablist"] { gap: 0 }
.bench [role="tab"] { flex: 1 1 0; flex-direction: column; justify-content: center; gap: 0; min-width: 0; height: auto; padding: 0.3rem 0; line-height: 1.25 }
.bench [role="tab"] b { font-size: 1rem }
.bench [role="tab"] small { color: #f0b860; font-size: 0.6875rem }
.bench [role="tab"] .in-drawer { color: #8f8aa5 }
.bench section { display: grid; gap: 0.5rem }
.bench p { color: var(--dusk); font-size: 0.8125rem; font-variant-numeric: tabular-nums }

.pendant { display: grid; gap: 1rem; margin-top: 0.9rem }

.whereabouts { display: flex; align-items: center; justify-content: space-between; gap: 0.5rem }
.whereabouts button { flex: 0 0 6.5rem }
.bench .place { color: var(--cream) }

.buttons { display: flex; gap: 0.4rem }
.buttons > :not(.icon) { flex: auto }

.segmented { display: flex; flex-wrap: nowrap; width: auto }
.segmented > button { flex: auto; padding-inline: 0.2rem }

/* A finger on the slice never scrolls, so it mustn't fill a short screen. */
#slice { width: 100%; height: min(280px, 100svh - 80px); border-radius: 12px; touch-action: none }

.bench h2 { margin: 0; color: var(--cream); font: italic 1.1rem var(--font-heading) }

.fate-through { --swatch: linear-gradient(90deg, #f0605a, #f5c84c, #62d07a, #55a8f0, #a578f0) }
.fate-bounced { --swatch: #6f7fc8 }
.fate-glanced { --swatch: var(--cream) }
.fate-inside { --swatch: #4a4664 }

.light-bar { display: flex; height: 8px; overflow: hidden; border-radius: 4px }
.light-bar span { background: var(--swatch) }

.fates { margin: 0; padding: 0; color: var(--dusk); font-size: 0.8125rem }
.fates li { display: flex; align-items: center; gap: 0.5rem; margin: 0 }
.fates li::before { content: ""; width: 14px; height: 8px; border-radius: 4px; background: var(--swatch) }
.fates b { margin-left: auto; color: var(--cream); font-weight: 500; font-variant-numeric: tabular-nums }

/* A tooltip may lie over a control, and mustn't take its click. */
.tip { pointer-events: none }

.help[open] { display: grid; gap: 0.9rem; background: var(--panel) }
/* This gets the focus, which would otherwise scroll a short screen to the end of the help. */
.help > button { position: sticky; bottom: 0; margin: 0; box-shadow: 0 0.75rem 0 1.25rem var(--panel) }
.help dl { margin: 0 }
.help h2 { margin: 0; font-size: 1.5rem; font-style: italic; font-weight: 400 }

/* A tall phone keeps the room in view while the glass is recut. */
@media (max-aspect-ratio: 3 / 5) {
  .stage { position: sticky; top: 0; z-index: 1 }
  html { scroll-padding-top: 82vw }
}

/* On a wide screen the room fills the window, with the title in its corner. */
@media (min-width: 760px) and (orientation: landscape) {
  .app { height: 100dvh; grid-template: auto minmax(0, 1fr) auto / minmax(0, 1fr) 340px }
  .stage { grid-area: 1 / 1 / 3 / 2; aspect-ratio: auto }
  .title { grid-area: 1 / 1; z-index: 1; width: clamp(9.5rem, 16.5vw, 16rem); padding-right: 0; pointer-events: none; text-shadow: 0 1px 6px #14121f }
  .title h1 { font-size: clamp(1.4rem, 2.6vw, 2.6rem) }
  .title p { font-size: clamp(0.75rem, 1.1vw, 1rem) }
  .room-bar { grid-area: 3 / 1; min-height: 56px }
  .bench { grid-area: 1 / 2 / 4 / 3; overflow-y: auto }
}

@media (min-width: 1180px) {
  .stirs { flex: auto }
  .sun { flex: 0 0 9rem }
}
