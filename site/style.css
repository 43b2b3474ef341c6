@import "stet/look";

@palette { color: #24508f; gray: warm }

:root {
  --radius: 6px;
  --font-heading: "Iowan Old Style", Palatino, Georgia, "Liberation Serif", serif;
  --table: light-dark(#ebe7de, #171614);
  --approved: light-dark(#1c7048, #5fc796);
  --changed: light-dark(#b4560b, #f0a35c);
  /* Paper is white in both themes, so what's drawn on it has fixed colors. */
  --pencil: #2f6fc4;
}

.app { min-height: 100dvh; display: flex; flex-direction: column; background: var(--table) }

.top-bar {
  position: sticky; top: 0; z-index: 5;
  display: flex; align-items: center; gap: 0.4rem;
  min-height: 3.5rem; padding: 0.5rem 1.5rem;
  background: var(--background); border-bottom: 1px solid var(--border);
}
.top-bar h1 { display: flex; align-items: center; gap: 0.5rem; margin: 0; font-size: 1.25rem; white-space: nowrap }
.top-bar h1 svg { color: var(--primary-text) }
.job-title { flex: 1; min-width: 4rem; margin-inline: 0.6rem; border-color: transparent; background: none; box-shadow: none; text-overflow: ellipsis }
.job-title:hover { border-color: var(--border) }

.workspace { flex: 1; display: flex }
.workspace > main { flex: 1; min-width: 0; padding: 1.25rem 1.5rem 1.5rem }

.board-head { display: flex; flex-wrap: wrap; justify-content: space-between; align-items: end; gap: 1rem; margin-bottom: 1.5rem }

.summary { display: flex; flex-wrap: wrap; gap: 0.5rem 2rem; margin: 0 }
.summary dt { font-size: 0.75rem; color: var(--muted-foreground) }
.summary dd { margin: 0; font: 600 1.7rem/1.15 var(--font-heading) }

.no-figures {
  display: grid; align-content: center; gap: 0.6rem; width: min(22rem, 100%); aspect-ratio: 210 / 297;
  margin: 3rem auto; padding: 2.5rem; background: var(--background); box-shadow: 0 6px 16px -6px #0004; text-align: center;
}
.no-figures h2 { margin: 0; font: 600 1.4rem var(--font-heading) }

/* The sheets on the table. */

.sheets {
  display: grid; grid-template-columns: repeat(auto-fill, minmax(13.5rem, 1fr)); gap: 1.5rem 1.25rem;
  margin: 0; padding: 0; list-style: none;
}
.sheet { position: relative; margin: 0 }
.sheet .paper { box-shadow: 0 1px 2px #0003, 0 6px 16px -6px #0004 }
.sheet header { display: flex; align-items: center; gap: 0.25rem; margin-top: 0.5rem; font-size: 0.75rem }
/* "sideways" goes under the name if there's no room beside it. */
.sheet-name { display: flex; flex-wrap: wrap; align-items: baseline; column-gap: 0.25rem; line-height: 1 }
.sheet h3 { margin: 0; font-size: 1rem; line-height: 1; white-space: nowrap }
.sheet.locked .paper { outline: 3px solid var(--approved) }
.sheet .enlarge { margin-inline-start: auto }
.lock.is-on { background: var(--approved); border-color: var(--approved); color: var(--background) }
.lock.is-on svg { color: inherit }
/* Nothing about an amended sheet is green, until it has been approved again. */
.unapproved { --approved: var(--changed) }
.summary .unapproved dd { color: var(--changed) }
.approval { display: flex; flex-wrap: wrap; justify-content: space-between; align-items: center; gap: 0.25rem; margin: 0.4rem 0 0; font-size: 0.85rem; color: var(--changed) }
.approval button { background: var(--background); border-color: var(--changed) }

/* A sheet's drawing, whose lengths are millimetres of paper. */

.paper { display: block; width: 100%; height: auto; font-family: Arial, "Liberation Sans", Helvetica, sans-serif }
/* Whatever font the device has, its capitals are made as high as sheet_drawing.stet expects. */
.paper text { fill: black; font-size-adjust: cap-height 0.716 }
.paper .heading { text-anchor: middle }
.paper .caption { font-weight: bold }
.paper .sight { fill: none; stroke: #a9cdf0; stroke-width: 0.4 }
/* Only the inner half of this line is drawn, since the outer half may be in a margin. */
.paper .outline { fill: none; stroke: #9aa7b5; stroke-width: 0.6; stroke-dasharray: 1.5 1.5; clip-path: inset(0) fill-box }
.sketch polygon { fill: white; stroke: black; stroke-width: 0.55; stroke-linejoin: round }
.sketch polyline { fill: none; stroke: black; stroke-width: 0.3 }
.sketch .chain { stroke-dasharray: 6 1.2 1.2 1.2 }
.sketch text { text-anchor: middle }
.figure-button { fill: transparent; cursor: pointer; outline: none }
.figure-button:is(:hover, :focus-visible), .highlight { fill: var(--pencil); fill-opacity: 0.12; stroke: var(--pencil); stroke-width: 1 }

/* The table of figures. */

.figure-table { display: grid; grid-template-columns: minmax(0, 1fr); gap: 0.75rem; padding: 1rem; background: var(--background); border-radius: var(--radius) }
.figure-table > :last-child { max-height: max(20rem, 100dvh - 16rem) }
.sheet-cell { display: inline-flex; vertical-align: middle; align-items: center; gap: 0.35rem }
.sheet-cell > span { display: flex; color: var(--muted-foreground) }

/* What has changed, and what could be better. */

.changes-panel {
  position: sticky; top: 3.5rem; flex: none; width: 19rem; height: calc(100dvh - 3.5rem); overflow: auto;
  padding: 1.5rem 1.25rem; background: var(--background); border-inline-start: 1px solid var(--border);
}
.changes-panel h2 { margin: 0 0 1rem; font: 600 1.25rem var(--font-heading) }
.changes-panel h3 { margin: 0 0 0.4rem; font-size: 0.85rem }
.changes-panel :is(ul, ol) { margin: 0 0 1.25rem; padding: 0; list-style: none }

.changes-panel .row > button { flex: 1 1 40% }

.steps li { position: relative; margin: 0 0 1rem; padding-inline-start: 2.2rem; counter-increment: step; color: var(--muted-foreground) }
.steps li::before {
  content: counter(step); position: absolute; inset-inline-start: 0; display: grid; place-items: center;
  width: 1.5rem; height: 1.5rem; border: 1px solid; border-radius: 50%; color: var(--primary-text);
}
.steps strong { display: block; color: var(--foreground) }

.changes li { margin: 0; padding: 0.7rem 0; border-top: 1px solid var(--border) }
.changes p { display: flex; justify-content: space-between; align-items: center; margin: 0 }
.changes .detail { margin-top: 0.25rem; font-size: 0.85rem; color: var(--muted-foreground) }
.renumbered { columns: 2; font-size: 0.8rem; color: var(--muted-foreground) }
.renumbered-figures { font-size: 0.85rem }
:is(.renumbered, .renumbered-figures) li { margin: 0 }

.verdict {
  padding: 0.1rem 0.45rem; border-radius: 3px; background: #b4560b; color: white;
  font-size: 0.68rem; font-weight: 700; letter-spacing: 0.05em; text-transform: uppercase;
}
.verdict[data-verdict="new"] { background: var(--pencil) }
.verdict:is([data-verdict="renumbered"], [data-verdict="withdrawn"]) { background: #dcd7cc; color: #4b463c }
.sheet .verdict { position: absolute; top: -0.5rem; left: 0.5rem }
.sheet:not(.locked):has([data-verdict="redrawn"], [data-verdict="recaptioned"]) .paper { outline: 3px solid var(--changed) }
.sheet:not(.locked):has([data-verdict="new"]) .paper { outline: 3px solid var(--pencil) }

.hint {
  display: flex; justify-content: space-between; align-items: center; gap: 1rem; margin: 0 0 1.25rem; padding: 0.5rem 0.9rem;
  background: var(--background); border: 1px solid var(--changed); border-radius: var(--radius);
}

/* Dialogs. */

:root:has(:modal) { overflow: hidden }
.wide-dialog { width: min(56rem, 100vw - 1.5rem); max-width: none }
.wide-dialog h2 { font: 600 1.4rem var(--font-heading) }
.wide-dialog footer { flex-wrap: wrap }
.apart { margin-inline-end: auto }

.two-sides { display: grid; grid-template-columns: minmax(0, 1fr) 20rem; gap: 1.5rem }
.fields { display: grid; grid-template-columns: repeat(3, minmax(0, 1fr)); gap: 0.8rem; align-content: start; align-items: end }
.fields.in-pairs { grid-template-columns: repeat(2, minmax(0, 1fr)) }
.fields > small { margin-top: -0.4rem }
.span-2 { grid-column: span 2 }
.fields > .beside-field { margin-bottom: 0.35rem }
.span-all { grid-column: 1 / -1 }
.artwork { display: grid; grid-template-columns: repeat(auto-fit, minmax(12rem, 1fr)); gap: 0.8rem; align-items: end }
.partners { display: grid; gap: 0.35rem }
.partners > span { font-weight: 500 }

.preview {
  display: flex; flex-direction: column; justify-content: safe center; gap: 0.4rem;
  height: 29rem; overflow: auto; padding: 1rem;
  background: var(--table); border-radius: var(--radius); text-align: center; font-size: 0.85rem;
}
:is(.preview, .forecast) p { margin: 0 }
.preview .paper { flex: none; width: 14.5rem; margin: 0 auto 0.4rem; box-shadow: 0 1px 4px #0004 }
.landing { font-weight: 600 }
.forecast { display: grid; gap: 0.5rem }
.problem {
  display: grid; gap: 0.5rem; justify-items: start; padding: 0.7rem 0.8rem; text-align: start;
  background: var(--background); border: 1px solid var(--destructive); border-radius: var(--radius);
}
.offer {
  display: grid; gap: 0.7rem; padding: 0.8rem; text-align: start;
  background: var(--background); border: 1px solid var(--changed); border-radius: var(--radius);
}
.offer h3 { margin: 0; font-size: 1em }
.offer dl { display: block; margin: 0 }
.offer dt { font-size: 0.75rem; font-weight: 600; color: var(--muted-foreground) }
.offer dd { margin: 0.1rem 0 0 }
.offer dd + dt { margin-top: 0.6rem }
.forecast details { text-align: start }
.obstacles { display: grid; gap: 0.5rem }
input:invalid { border-color: var(--destructive) }

.close-up { width: min(62rem, 100vw - 1.5rem) }
.close-up .two-sides { grid-template: 80dvh / minmax(0, 1fr) 22rem }
.close-up .two-sides > :first-child { background: var(--table); outline: 0.6rem solid var(--table); border-radius: var(--radius) }
.particulars { display: flex; flex-direction: column; gap: 0.5rem; min-height: 0 }
.particulars header { display: flex; align-items: center }
.particulars :is(h2, p) { margin-block: 0 }
.particulars ul { flex: 1; overflow: auto; margin: 0; padding: 0; list-style: none }
.particulars li { margin: 0; padding: 0.7rem 0; border-top: 1px solid var(--border) }
.particulars .muted { font-size: 0.78rem }

.paste { width: min(40rem, 100vw - 1.5rem) }
.amend { width: min(30rem, 100vw - 1.5rem) }
.amend h2 { outline: none }
.paste textarea { height: 14rem; font-family: ui-monospace, monospace }

/* Tablets and phones. */

@media screen and (width < 62rem) {
  .top-bar h1 span { position: absolute; clip-path: inset(50%) }
  .workspace { flex-direction: column }
  .changes-panel { position: static; width: auto; height: auto; border: 0 }
  .changes-panel:has(.changes) { order: -1 }
}

@media screen and (width < 44rem) {
  .top-bar { gap: 0; padding-inline: 0.75rem }
  .top-bar > button { padding-inline: 0.6rem }
  .top-bar > button span { position: absolute; width: 1px; overflow: hidden; clip-path: inset(50%) }
  .job-title { margin-inline: 0; min-width: 2rem }
  .workspace > main { padding-inline: 0.9rem }
  .summary { column-gap: 1rem }
  .summary dd { font-size: 1.35rem }
  .sheets { grid-template-columns: repeat(auto-fill, minmax(9.5rem, 1fr)); gap: 1.25rem 0.9rem }
  .sheet-name span { display: none }
  .sheet header { gap: 0 }
  .sheet h3 { font-size: 0.85rem }
  .sheet .approval { font-size: 0.75rem }
  .sheet .approval button { padding-inline: 0.4rem }
  .two-sides { grid-template-columns: minmax(0, 1fr) }
  .preview { height: auto }
  .close-up .two-sides { grid-template: 55dvh auto / minmax(0, 1fr) }
}

/* On paper, each sheet is a page of its true size. */

@media screen { .print-only { display: none } }

@page a4 { size: A4; margin: 0 }
@page letter { size: letter; margin: 0 }

@media print {
  :root { background: white }
  dialog, [popover], .top-bar, .board-head, .hint, .alert, .changes-panel, .figure-table, .sheet > :not(.paper), .sight, .sketch > *, .figure-button,
  .only-changed .sheet:not(:has(.verdict)) { display: none }
  body, .app, .workspace, .workspace > main, .workspace [role="tabpanel"], .sheets { display: block; min-height: 0; margin: 0; padding: 0; background: none }
  .sheet { break-inside: avoid }
  .sheet .paper { box-shadow: none; outline: none !important }
  body:has(.on-a4) { page: a4 }
  body:has(.on-letter) { page: letter }
  .on-a4 .paper { width: 210mm; max-width: none; height: 297mm }
  .on-letter .paper { width: 215.9mm; max-width: none; height: 279.4mm }
}
