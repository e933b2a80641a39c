@import "stet/look";
@palette { color: #f2a93b; gray: cool }

html, body { margin: 0; height: 100%; overflow: hidden; background: #1b2440; }
canvas { position: fixed; inset: 0; width: 100%; height: 100%; touch-action: none; }
.no-gpu { position: fixed; top: 45%; left: 50%; translate: -50%; }

.gates { position: fixed; inset: 0; overflow: clip; pointer-events: none; }
.gate {
  position: absolute; display: grid; place-items: center; width: 26px; height: 26px; padding: 0;
  border: 1px solid #a9bde655; border-radius: 50%; background: #0b1226b0; color: #cfdcf7;
  pointer-events: auto; cursor: pointer; transition: scale 0.15s, background 0.3s, color 0.3s;
}
.gate svg { width: 13px; height: 13px; }
.gate:hover, .gate:focus-visible { scale: 1.2; border-color: #ffd58a; }
.gate.bridge { translate: 3px -50%; }
.gate.alley { translate: -50% -115%; }
.gate.bridge:not(.open) { background: #b3261ed9; color: white; }
.gate.alley.open { background: #f2b756e0; color: #2a1a05; }
