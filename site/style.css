@import "stet/look";
@import "./layout.css";

@palette { color: #b8233c; gray: warm }

:root {
  --font-heading: "Iowan Old Style", "Palatino Linotype", Georgia, "DejaVu Serif", serif;
  --radius: 10px;
  --cloth: light-dark(#fbf3e4, #1f1814);
  --gingham: light-dark(#c9433f0b, #ffffff04);
  --paper: light-dark(#fffdf7, #2c231d);
  --paper-edge: light-dark(#e6d6ba, #4a3c31);
  --tablecloth:
    repeating-linear-gradient(0deg, var(--gingham) 0 28px, transparent 28px 56px),
    repeating-linear-gradient(90deg, var(--gingham) 0 28px, transparent 28px 56px),
    var(--cloth);
}

body { background: var(--tablecloth) }

.masthead { display: flex; flex-wrap: wrap; align-items: center; gap: 0.5rem 1rem }
.masthead .name { flex: 1 }
.masthead p { margin: 0; color: var(--muted-foreground) }
.masthead h1 { margin: 0; letter-spacing: -0.02em }
.masthead em { white-space: nowrap; color: var(--primary-text) }

.servings { display: flex; flex-wrap: wrap; padding: 3px; border: 1px solid var(--paper-edge); border-radius: 2rem; background: var(--paper) }
.servings a { flex: 1; border-radius: 2rem; color: inherit; font-weight: 600; text-align: center; text-decoration: none }
.servings a:hover { background: var(--cloth) }
.servings a[aria-current] { background: var(--primary); color: var(--primary-foreground) }

.counter > header { display: flex; flex-wrap: wrap; align-items: center; justify-content: space-between }
.tools { display: flex; gap: 0.3rem }
.tray-title { display: flex; align-items: center }
.tray-title hgroup { margin-right: 0.5rem }
.tray-title h2 { margin: 0; font-size: 1.15rem }
.tray-title p { margin: 0; color: var(--muted-foreground); font-size: 0.85rem }

.tray {
  position: relative;
  border-style: solid;
  border-color: #5f7078;
  background: radial-gradient(ellipse at 35% 25%, #51626b, #36444c);
  box-shadow: inset 0 3px 14px #0008, 0 0 0 2px #8a9aa1, 0 10px 22px #3b241033;
}

.tray > svg { position: absolute; inset: 0; width: 100%; height: 100%; border-radius: 18px }

.panel {
  display: flex;
  flex-direction: column;
  gap: 1rem;
  border: 1px solid var(--paper-edge);
  border-radius: 20px;
  background: var(--paper);
  box-shadow: 0 6px 18px #3b241014;
}

.panel section { display: grid; gap: 0.65rem }
.panel section + section { padding-top: 1rem; border-top: 2px dotted var(--paper-edge) }
.panel header { display: flex; align-items: baseline; justify-content: space-between }
.panel h2 { margin: 0; font-family: var(--font-heading); font-size: 1.15rem }

.leaflet { width: min(42rem, 100vw - 1.5rem); max-width: none; border-radius: 20px; background: var(--paper) }
.leaflet h2 { font-family: var(--font-heading); font-size: 1.4rem }

@media (prefers-reduced-motion: reduce) {
  * { animation: none !important; transition: none !important }
}
