@import "stet/look";
@palette { color: #f2a93b; gray: cool }

/* These rules are for a roomy window. The layouts, at the end, set the measures and adapt the rest. */

/* Fingers never magnify the page, since a pinch on the town couldn't undo that. */
html, body { margin: 0; height: 100%; overflow: hidden; background: #1b2440; touch-action: none; }
main { color: #dbe5fa; font-size: 14px; -webkit-user-select: none; user-select: none; }
h1, h2, output, .census dd {
  font-family: "Iowan Old Style", Palatino, Georgia, serif; font-weight: 400; color: #ffe2ad;
}
.no-gpu { position: fixed; top: 45%; left: 50%; translate: -50%; pointer-events: none; }

/* The town, and the buttons beside its bridges and alleys. */
.town-layer { position: fixed; inset: 0; pointer-events: none; }
.town-layer :is(canvas, button) { pointer-events: auto; }
canvas { display: block; width: 100%; height: 100%; cursor: grab; }
canvas.laying { cursor: crosshair; }

.gates { position: absolute; inset: 0; overflow: clip; }
.gate {
  position: absolute; display: grid; place-items: center; width: 26px; height: 26px; padding: 0;
  border: 1px solid #a9bde655; border-radius: 50%; background: #0b1226b0; color: #cfdcf7;
  cursor: pointer; transition: scale 0.15s, background 0.3s, color 0.3s;
}
.gate svg { width: 13px; height: 13px; }
.gate:hover, .gate:focus-visible { scale: 1.2; border-color: #ffd58a; }
.gate.bridge { translate: 3px -50%; }
.gate.alley { translate: -50% -115%; }
.gate.bridge:not(.open) { background: #b3261ed9; color: white; }
.gate.alley.open { background: #f2b756e0; color: #2a1a05; }

/* A tip whose count is out of date takes a frame to go. */
main:has(.gate[aria-describedby]:not([data-tip])) .floating-panel { visibility: hidden; }

/* The words along the top. A shade keeps them readable when a bright crowd passes under them. */
.title, .census { position: fixed; margin: 0; pointer-events: none; text-shadow: 0 1px 8px #060b1c; }
.title { top: var(--title-top); left: 22px; }
.title::before {
  content: ""; position: fixed; inset: 0 0 auto; z-index: -1; height: 150px;
  background: linear-gradient(#060b1c99, #060b1c00);
}
.title h1 { margin: 0; font-size: var(--title-size); line-height: 1.2; letter-spacing: 0.01em; }
.title p { margin: 2px 0 0; }
.census { top: var(--census-top); right: 22px; display: flex; gap: 12px; text-align: right; }
.census div { min-width: 80px; }
.census dt { font-size: 12px; color: inherit; }
.census dd { margin: 0; font-size: var(--census-size); line-height: 1.2; font-variant-numeric: lining-nums tabular-nums; }

/* The panels. */
.dock { position: fixed; inset: auto 16px 16px; z-index: 1; display: flex; align-items: end; justify-content: space-between; gap: 8px; pointer-events: none; }
.zoom { position: relative; flex: auto; margin-bottom: -8px; pointer-events: auto; }
.choices { display: grid; gap: 8px; width: 300px; }
.choices .panel { width: auto; }
.changes { display: flex; flex-direction: column-reverse; align-items: start; gap: 8px; }
.changes button { pointer-events: auto; }
.drifts { display: flex; gap: 8px; }
.drifts button[aria-pressed=true] { background: #f2b756; color: #2a1a05; }
.zoom button, .changes button { border: 1px solid #a9bde622; background: #0a1024cc; color: inherit; }
.panel {
  width: 300px; padding: 10px 14px; box-sizing: border-box; pointer-events: auto;
  border: 1px solid #a9bde622; border-radius: 12px; background: #0a1024cc;
}
.panel header { display: flex; justify-content: space-between; align-items: baseline; }
.panel output { font-size: 18px; line-height: 1.2; }
.panel input { display: block; width: 100%; margin: 2px 0; }
.panel p { margin: 0; font-size: 12.5px; line-height: 1.45; color: #a9b8d8; }
.panel b { font-weight: 500; color: #f1f5ff; white-space: nowrap; }
.panel button.small:not(.ghost) { border-color: #a9bde633; background: #a9bde614; color: inherit; }
.panel button.small:not(.ghost):hover { background: #a9bde62b; }

.playback { display: grid; grid-template-columns: auto 1fr; align-items: center; gap: 4px 6px; padding-top: 4px; }
.playback div { grid-column: 1 / -1; display: flex; flex-wrap: wrap; gap: 8px; }
.playback div button { flex: auto; }

.companion { position: fixed; top: var(--card-top); right: 16px; z-index: 1; width: 250px; }
.companion header { align-items: center; margin-right: -6px; }
.companion h2 { margin: 0; font-size: 18px; }
.companion dl { margin: 6px 0 10px; font-size: 12.5px; }
.companion dl div { display: flex; justify-content: space-between; gap: 6px; white-space: nowrap; }
.companion dt, .companion dd { margin: 0; color: inherit; font: inherit; }
.companion dt::before { content: ""; display: inline-block; width: 20px; margin-right: 8px; vertical-align: middle; }
.companion .route::before { border-top: 2px solid #46efd6; }
.companion .shortest::before { border-top: 3px dotted white; }
.companion > button { width: 100%; }

/* A report or a refusal. The town can be touched through it. */
.notice {
  position: fixed; z-index: 2; width: min(300px, 100vw - 16px); margin: 0; padding: 5px 12px;
  box-sizing: border-box; border: 1px solid #ffd58a55; border-radius: 10px; background: #0a1024e6;
  font-size: 12.5px; line-height: 1.35; color: #f1f5ff; pointer-events: none;
}
.notice.refusal { border-color: #ff8f85; background: #3d1016e6; }

/* Controls that are left alone fade away, and the touch that wakes them doesn't press one. */
.gates, .dock, .title p { transition: opacity 0.3s; }
.idle :is(.gates, .dock, .title p) { opacity: 0; transition-duration: 2.5s; }
.idle :is(.gates, .dock) * { pointer-events: none; }
.idle canvas { cursor: none; }

/* The zoom buttons need room between the panels, whatever the layout. */
@media (width <= 760px) {
  .zoom { display: none; }
}

/*
 * The layouts. Every window gets just one of these five.
 *
 *   Roomy     Over 700 wide and over 480 high. Any other window is small.
 *   Sideways  Small, at least 568 wide, and wider than it's high, such as 600 by 400.
 *   Tall      Any other small window that's over 540 high, such as 390 by 844.
 *   Short     Under 568 wide, over 440 high and at most 540, such as 320 by 480.
 *   Tiny      Under 568 wide, and at most 440 high, such as 480 by 320.
 *
 * A window gets its layout's block, and the rules that are shared in the blocks around that. No
 * block undoes another, and each layout gives all five of the measures that the rules above use.
 */

/* Roomy: the panels are in the corners, and the card is under the census. */
@media (width > 700px) and (height > 480px) {
  main { --title-top: 18px; --title-size: 28px; --census-top: 18px; --census-size: 22px; --card-top: 84px; }
}

/* The four small layouts keep closer to the window's edges, and have a more compact card. */
@media (width <= 700px), (height <= 480px) {
  .title { left: 14px; }
  .title p { font-size: 12px; }
  .census { right: 14px; }
  .dock { inset: auto 8px 8px; }

  /* There may be no room for a second row of buttons, so a count can take two lines instead. */
  .changes { flex-flow: row wrap-reverse; }
  .drifts { flex: 1 1 186px; max-width: max-content; }
  .drifts button + button { flex-shrink: 1; }
  .put-back { flex: 1 1 72px; max-width: max-content; }
  .changes:has(.put-back):has(button + button) button { padding: 0 7px; line-height: 1.1; text-wrap: balance; }

  .companion { right: 8px; display: grid; grid-template-columns: 1fr auto; gap: 0 8px; }
  .companion dt::before { width: 14px; margin-right: 6px; }
  .companion :is(header, p) { grid-column: 1 / -1; }
  .companion dl { margin-bottom: 0; }
  .companion > button { align-self: end; }

  /* Sideways: the panels are side by side, and a card and a notice each get half of the width above them. */
  @media (width >= 568px) and (orientation: landscape) {
    main { --title-top: 12px; --title-size: 23px; --census-top: 12px; --census-size: 19px; --card-top: 58px; }
    .companion, .notice { width: min(300px, 50% - 12px); }
  }

  /* The other three have no room for two things side by side, so they stack them. */
  @media (width < 568px), (orientation: portrait) {
    .census { left: 14px; justify-content: space-between; text-align: left; }
    .census div:last-child { text-align: right; }
    .dock { flex-direction: column; align-items: stretch; }
    .panel, .choices { width: auto; }
    .companion { left: 8px; }

    /* In any of the three, a window that's wider than it's high leaves some town beside the stack. */
    @media (orientation: landscape) {
      .choices, .playback, .companion { max-width: 320px; }
    }

    /* Tall: the card fits between the census and the buttons. */
    @media (height > 540px) {
      main { --title-top: 12px; --title-size: 23px; --census-top: 66px; --census-size: 19px; --card-top: 114px; }
    }

    /* Short: the card would lie over the buttons there, so it takes the place of the words. */
    @media (440px < height <= 540px) {
      main { --title-top: 12px; --title-size: 23px; --census-top: 66px; --census-size: 19px; --card-top: 8px; }
      main:has(.companion) :is(.title, .census) { display: none; }
    }

    /* Tiny: everything closes up, even with buttons sized for fingers, and the card takes the place of the choices too. */
    @media (height <= 440px) {
      main { --title-top: 4px; --title-size: 18px; --census-top: 27px; --census-size: 16px; --card-top: 8px; }
      main:has(.companion) :is(.title, .census, .choices) { display: none; }
      .title p { display: none; }
      .dock, .choices { gap: 4px; }
      .panel { padding-block: 4px; }
      .panel p { line-height: 1.25; }
    }
  }
}
