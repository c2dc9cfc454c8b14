@import "stet/look";

@palette { color: #b8233c; gray: warm }

:root {
  --font-heading: "Iowan Old Style", "Palatino Linotype", Georgia, "DejaVu Serif", serif;
  --radius: 10px;
  --cloth: light-dark(#fbf3e4, #1f1814);
  --gingham: light-dark(#c9433f0b, #ffffff04);
  --paper: light-dark(#fffdf7, #2c231d);
  --paper-edge: light-dark(#e6d6ba, #4a3c31);
  --tablecloth:
    repeating-linear-gradient(0deg, var(--gingham) 0 28px, transparent 28px 56px),
    repeating-linear-gradient(90deg, var(--gingham) 0 28px, transparent 28px 56px),
    var(--cloth);
}

body { background: var(--tablecloth) }

.kitchen {
  display: grid;
  grid-template: auto minmax(0, 1fr) / minmax(0, 1fr);
  gap: 1rem;
  max-width: 80rem;
  min-height: 100dvh;
  margin-inline: auto;
  padding: 1rem 1.5rem;
}

.masthead { display: flex; flex-wrap: wrap; align-items: center; gap: 0.5rem 1rem }
.masthead .name { flex: 1 }
.masthead p { margin: 0; color: var(--muted-foreground) }
.masthead h1 { margin: 0; font-size: clamp(1.05rem, 2.4vw, 1.7rem); letter-spacing: -0.02em }
.masthead em { white-space: nowrap; color: var(--primary-text) }

.servings { display: flex; flex-wrap: wrap; padding: 3px; border: 1px solid var(--paper-edge); border-radius: 2rem; background: var(--paper) }
.servings a { flex: 1; padding: 0.4rem 1rem; border-radius: 2rem; color: inherit; font-weight: 600; text-align: center; text-decoration: none }
.servings a:hover { background: var(--cloth) }
.servings a[aria-current] { background: var(--primary); color: var(--primary-foreground) }

main { display: grid; grid-template-columns: minmax(0, 1fr) 21.5rem; gap: 1.5rem }

.counter { display: grid; grid-template: auto minmax(0, 1fr) auto / minmax(0, 1fr); gap: 0.4rem }
.counter > header { display: flex; flex-wrap: wrap; align-items: center; justify-content: space-between }
.tools { display: flex; gap: 0.3rem }
.tray-title { display: flex; align-items: center }
.tray-title hgroup { margin-right: 0.5rem }
.tray-title h2 { margin: 0; font-size: 1.15rem }
.tray-title p { margin: 0; color: var(--muted-foreground); font-size: 0.85rem }

.stage { display: contents }

.tray {
  position: relative;
  border: 10px solid #5f7078;
  border-radius: 28px;
  background: radial-gradient(ellipse at 35% 25%, #51626b, #36444c);
  box-shadow: inset 0 3px 14px #0008, 0 0 0 2px #8a9aa1, 0 10px 22px #3b241033;
}

.tray > svg { position: absolute; inset: 0; width: 100%; height: 100%; border-radius: 18px }

.panel {
  display: flex;
  flex-direction: column;
  gap: 1rem;
  padding: 1rem 1.15rem;
  border: 1px solid var(--paper-edge);
  border-radius: 20px;
  background: var(--paper);
  box-shadow: 0 6px 18px #3b241014;
}

.panel section { display: grid; gap: 0.65rem }
.panel section + section { padding-top: 1rem; border-top: 2px dotted var(--paper-edge) }
.panel header { display: flex; align-items: baseline; justify-content: space-between }
.panel h2 { margin: 0; font-family: var(--font-heading); font-size: 1.15rem }

.leaflet { width: min(42rem, 100vw - 1.5rem); max-width: none; border-radius: 20px; background: var(--paper) }
.leaflet h2 { font-family: var(--font-heading); font-size: 1.4rem }

/* In a large window the page itself never scrolls, though the panel may. */
@media (width > 52rem) and (height > 40rem) {
  .kitchen { height: 100dvh }
  .panel { overflow-y: auto }

  /* A wider one would reach across to the slab. */
  [role="tooltip"] { max-width: 13rem }
}

@media (max-width: 52rem), (max-height: 40rem) {
  .kitchen { gap: 0.5rem; padding: 0.5rem }
  .servings { order: 1; width: 100% }
  .servings a { padding-inline: 0 }
  main, .counter { display: contents }
  .stage { display: grid; grid-template: minmax(0, 1fr) auto / minmax(0, 1fr); gap: 0.5rem }
  .tray { border-width: 5px; border-radius: 22px }
  .counter .tools { margin-left: auto }
  .panel { padding-inline: 0.6rem }
}

/* On a phone that's upright, the slab and its message stick to the top, and the controls slide under them. */
@media (max-width: 52rem) and (orientation: portrait), (width < 480px) {
  .kitchen { display: flex; flex-direction: column }
  .counter > header, .panel { order: 1 }

  /* The stage leaves 21rem for the controls, but not at the cost of a Giant's 24-pixel squares.
     It always leaves room for the masthead. */
  main { --stage-height: min(var(--slab-shape) * 96vw + 6rem, max(100svh - 21rem, 26.25rem), 100svh - var(--masthead-room, 7rem)) }

  /* With a large font, the masthead wraps. */
  @media (width < 20rem) { main { --masthead-room: 10.5rem } }

  .stage {
    position: sticky;
    top: 0;
    z-index: 3;
    height: var(--stage-height);
    margin: -0.5rem;
    padding: 0.5rem;
    background: var(--tablecloth);
  }

  /* A control that gets the focus comes out from under the stage. */
  :is(.counter > header, .panel) * { scroll-margin-top: calc(var(--stage-height) + 0.5rem) }
}

/* On a phone that's sideways, or in any short window, they fill the left side, and everything else scrolls past on the right.
   The least width is in pixels, since a larger font leaves even less height to stack them in. */
@media (orientation: landscape) and (width >= 480px) and ((max-width: 52rem) or (max-height: 40rem)) {
  .kitchen { grid-template: auto auto 1fr / minmax(0, 1fr) min(24rem, 53%) }
  .stage { position: sticky; top: 0.5rem; grid-area: 1 / 1 / -1; height: calc(100dvh - 1rem) }
  .masthead h1 { font-size: 1.05rem }
  .wide-only { display: none }

  /* A wider one would reach across to the slab. */
  [role="tooltip"] { max-width: 8.5rem }
}

@media (prefers-reduced-motion: reduce) {
  * { animation: none !important; transition: none !important }
}
