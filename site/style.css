@import "stet/look";
@palette { color: #e8a92c; gray: cool }

:root { --font-size: 14px; --spacing: 3.5px; --night: #0b0f1a; --panel: #111725; --line: #242d42; }
html, body { margin: 0; height: 100%; background: var(--night); }

/* These are the colors in src/rules/districts.stet. */
.district-pearl { --ink: #eef0f6; }
.district-coral { --ink: #ff7a6b; }
.district-jade { --ink: #52e0a0; }
.district-iris { --ink: #b893ff; }
.district-amber { --ink: #ffc145; }
.district-azure { --ink: #55c4ff; }

/* The frame */
.page { display: grid; grid-template: auto minmax(0, 1fr) / minmax(0, 1fr) 390px; height: 100dvh; background: var(--night); }
.page > header { grid-column: 1 / -1; display: flex; flex-wrap: wrap; align-items: center; gap: 8px 20px; padding: 9px 16px; background: var(--panel); border-bottom: 1px solid var(--line); }
h1 { margin: 0; font: 600 21px/1.2 Georgia, "Times New Roman", serif; color: #ffd77a; white-space: nowrap; }
.tally { display: flex; gap: 18px; margin: 0 0 0 auto; color: var(--muted-foreground); font-variant-numeric: tabular-nums; white-space: nowrap; }
.tally strong { color: var(--foreground); }
header select { width: auto; }
.lessons, .playback { --gap: 6px; }
.question { margin: 0; padding: 8px 16px; text-align: center; font: italic 15.5px/1.3 Georgia, "Times New Roman", serif; color: #d8dcea; }
main { display: flex; flex-direction: column; min-height: 0; overflow-y: auto; }

/* The land */
.stage { position: relative; flex: 1; min-height: 160px; overflow: hidden; }
canvas { position: absolute; inset: 0; width: 100%; height: 100%; touch-action: none; cursor: crosshair; }
.notice { position: absolute; pointer-events: none; inset: 0; display: grid; place-content: center; margin: 0; padding: 16px; background: var(--night); }

canvas.movable { cursor: grab; }
.ring { position: absolute; pointer-events: none; aspect-ratio: 1; translate: -50% -50%; border: 2px solid white; border-radius: 50%; box-shadow: 0 0 0 1px #0008, inset 0 0 0 1px #0008; }
.ring.colored { border-color: var(--ink); }
.caption, .readout, .hint { position: absolute; margin: 0; padding: 3px 9px; border-radius: 7px; background: #0b0f1ac4; pointer-events: none; white-space: nowrap; }
.caption { translate: -50% -50%; text-align: center; }
.caption.name small { color: #d8dcea; }
.readout { left: 8px; bottom: 8px; font-size: 12.5px; font-variant-numeric: tabular-nums; }
canvas:not(.steered):focus { outline: none; }
canvas.steered:focus { outline: 2px solid #ffd77a; outline-offset: -2px; }
canvas:not(.steered:focus) ~ .steering { display: none; }
.steering.ring { width: 6px; background: white; }
.hint { top: 8px; left: 8px; font-size: 12.5px; }
.key { display: flex; gap: 12px; }
.key span::before { content: ""; display: inline-block; width: 10px; height: 10px; margin-right: 5px; border-radius: 50%; background: var(--ink); }
.key .sea { --ink: #1a5a92; }
.key .plain-land { --ink: #74a553; }
.key .peak { --ink: #ffc23d; }

/* The tools */
.toolbar { display: grid; gap: 7px; padding: 9px 16px; background: var(--panel); border-top: 1px solid var(--line); }
.toolbar .row { --gap: 6px 9px; }
.toolbar label { display: flex; align-items: center; align-self: center; gap: 7px; margin: 0; white-space: nowrap; }
.toolbar input[type=range] { width: 64px; }
.toolbar input[role=switch] { margin: 0; align-self: center; translate: none; }
.toolbar .segmented button { padding-inline: 6px; }
.toolbar .undo { --gap: 0; }
.reach { min-width: 4.4em; font-variant-numeric: tabular-nums; }
.swatches { display: grid; grid-template-columns: repeat(auto-fit, minmax(112px, 1fr)); gap: 6px; }
.swatches button { display: grid; gap: 0; padding: 4px 9px; text-align: start; justify-content: start; border: 1px solid var(--line); border-left: 5px solid var(--ink); border-radius: 6px; }
.swatches button[aria-pressed=true] { border-color: var(--ink); background: color-mix(in srgb, var(--ink) 16%, transparent); }
.custom select { width: auto; }
.toolbar .custom input[type=range] { width: 130px; }
/* Two lines are no taller than the row, so the land stays put when the custom changes. */
.custom p { flex: 1 1 260px; margin: -3px 0; line-height: 1.15; }
.custom strong { color: var(--ink); }

/* The census */
aside { padding: 4px 14px 2px; overflow-y: auto; background: var(--panel); border-left: 1px solid var(--line); }
aside > header { display: flex; align-items: center; gap: 8px; }
aside > header [role=tablist] { flex: 1; }
.side-of-report { display: grid; grid-template-columns: minmax(0, 1fr); gap: 6px; margin: 4px 0 0; padding: 0; }
h2 { margin: 0 0 4px; font-size: 14px; }
h2 small { font-weight: 400; font-size: 11.5px; }
.chart { display: block; width: 100%; max-width: 480px; fill: none; }
.chart text { fill: var(--muted-foreground); font-size: 10.5px; }
.chart .rule { stroke: var(--line); }
.chart .diagonal { stroke: var(--muted-foreground); stroke-dasharray: 3 4; }
.chart .curve { stroke: var(--ink); stroke-width: 2; stroke-linejoin: round; }
.chart .curve.district-pearl { stroke-width: 4.5; opacity: 0.85; }
@media (pointer: fine) { aside [role=tab] { min-height: 0; padding-block: 4px; font-size: 12.5px; } }
.over-time [role=tabpanel] { margin: 4px 0 0; padding: 0; }
.standings, .fairness { --background: var(--panel); --row-background: var(--panel); --card: var(--panel); }
:is(.standings, .fairness) table { font-size: 13px; font-variant-numeric: tabular-nums; }
:is(.standings, .fairness) :is(td, th) { padding: 3px 5px; height: auto; white-space: nowrap; }
.standings button { font: inherit; }
.fairness td { padding-block: 1px; }
.fairness strong { color: var(--ink); }
.name { display: grid; line-height: 1.2; }
.name strong { color: var(--ink); }
.name small { color: var(--muted-foreground); font-size: 11.5px; }

/* The people who are followed */
.letter-a { --mark: #ff7ab8; }
.letter-b { --mark: #5ce6e6; }
.letter-c { --mark: #f7f05a; }
.letter-d { --mark: #ff9c4a; }
.letter-e { --mark: #a9b8ff; }
.letter-f { --mark: #b0f06e; }
.letter { display: inline-grid; place-content: center; width: 20px; height: 20px; border-radius: 50%; background: var(--mark); color: var(--night); font-size: 12px; font-weight: 700; }
.pins { position: absolute; z-index: 2; inset: 0; width: 100%; height: 100%; pointer-events: none; }
.pin { fill: var(--mark); filter: drop-shadow(0 0 1px #000) drop-shadow(0 0 1px #000); }
.pin line { stroke: var(--mark); stroke-width: 2; }
.pin.shown .head { stroke: white; stroke-width: 2; }
.pin text { fill: var(--night); font-size: 12px; font-weight: 700; }
.cards [role=tabpanel] { margin: 6px 0 0; padding: 0; font-size: 13px; line-height: 1.38; font-variant-numeric: tabular-nums; }
.cards header { display: flex; align-items: center; justify-content: space-between; gap: 8px; }
.cards h2 { margin: 0; }
.cards h2 strong { color: var(--ink); }
.cards p { margin: 0; }
/* It's as tall as the figures that will take its place. */
.cards .counting { height: 113px; }
.cards .fortune strong { font-size: 17px; color: var(--mark); }
.gifts { --gap: 6px; margin-top: 3px; }
/* Quick taps are more gifts, and don't zoom the page. */
.gifts button { touch-action: manipulation; }
.chart .rule.sea { stroke: #2f78b8; stroke-width: 2; }
.life polyline { stroke: var(--mark); stroke-width: 1.25; stroke-linejoin: round; opacity: 0.75; }
.life.shown polyline { stroke-width: 2.25; opacity: 1; }
.chart .life :is(circle, text) { fill: var(--mark); font-weight: 700; }
.nobody { margin: 4px 0; }

.help { width: min(36rem, 92vw); }
.help h2 { font-size: 18px; outline: none; }
.help h3 { font-size: 15px; }
.help li + li { margin-top: 6px; }

/* The tools keep to one row on a projector that's 1280 wide. */
@media (860px < width < 1340px) {
  .toolbar .segmented button { padding-inline: 4px; }
  .toolbar input[type=range] { width: 54px; }
}

/* A touch screen's controls are taller, so on a short one the report makes room for them. */
@media (pointer: coarse) and (width > 860px) and (height < 840px) {
  aside [role=tab] { min-height: 32px; padding-block: 4px; font-size: 12.5px; }
  .fortunes { max-height: 190px; }
}

/* A large phone is wider than this when it's held sideways. */
@media (max-width: 860px), (pointer: coarse) and (max-height: 480px) {
  .page { display: block; height: auto; }
  .tally { margin: 0; }
  .playback { --gap: 2px; }
  .playback button { padding-inline: 7px; }
  /* A swipe on the land draws, so it leaves 44 pixels above or below it wherever the page is scrolled. */
  .stage { flex: none; align-self: center; width: min(100%, (100svh - 88px) * 8 / 5); aspect-ratio: 8 / 5; }
  aside { border-left: 0; }
  .caption { font-size: 11px; padding: 1px 5px; }
  .caption small, .key { display: none; }
  .toolbar .segmented button { padding-inline: 8px; }
  .toolbar .segmented span { position: absolute; clip-path: inset(50%); }
}
