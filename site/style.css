@import "stet/look";

@palette { color: #c2410c; gray: warm }

:root {
  --radius: 8px;
  --paper: light-dark(#f5efe4, #16130f);
  --panel: light-dark(#fffdf9, #201c17);
  --grid: light-dark(#00000012, #ffffff14);

  --drop: light-dark(#cf2a1e, #ff7466);
  --tip: light-dark(#8244c4, #8f5bd0);
  --falling: light-dark(#0b7fae, #5cc8f2);
  --rest: light-dark(#ebe5d9, #332d25);
}

body { background: var(--paper); font-variant-numeric: tabular-nums }

.page { max-width: 88rem; min-height: 100dvh; margin: 0 auto; padding: 0 clamp(.75rem, 2.5vw, 2rem) 3rem }
.page.dropping { outline: 3px dashed var(--primary); outline-offset: -6px }
.page > main { display: grid; grid-template-columns: minmax(0, 1fr); gap: 1rem }
.panel { padding: .85rem 1rem; border: 1px solid var(--border); border-radius: 12px; background: var(--panel) }

.bench { display: grid; grid-template-columns: minmax(0, 1fr) 19.5rem; gap: 1rem; scroll-margin: .75rem }
@media (width < 56rem) { .bench { grid-template-columns: minmax(0, 1fr); gap: .5rem } }

.masthead { display: flex; flex-wrap: wrap; gap: .5rem; align-items: center; padding: .75rem 0 }
.masthead select { width: auto; max-width: 100% }
@media (width < 56rem) { .masthead > .name { flex-basis: 100% } }
@media (width < 32rem) { .masthead select { width: 100% } .masthead > button { flex: 1 } }
.name { display: flex; gap: .5rem; align-items: center; margin: 0 auto 0 0; color: var(--primary-text); font-weight: 800; letter-spacing: .06em; text-transform: uppercase }

/* Each channel, activity and kind of event has one color wherever it's shown. */
.channel-total { --channel: var(--foreground) }
.channel-x { --channel: light-dark(#c77700, #f2b045) }
.channel-y { --channel: light-dark(#0f9170, #43cfa8) }
.channel-z { --channel: light-dark(#3d63d8, #86a3ff) }

.activity-rest { --activity: var(--rest) }
.activity-ride { --activity: light-dark(#47748f, #3f6c88) }
.activity-handling { --activity: #efb62e }
.activity-gap { --activity: repeating-linear-gradient(135deg, var(--rest) 0 3px, transparent 3px 7px) }

.swatch::before { content: ""; display: inline-block; width: .7rem; height: .7rem; margin-right: .3rem; border-radius: 2px; vertical-align: -1px; background: var(--activity) }

.kind-drop { --kind: #cf2a1e }
.kind-tip { --kind: #8244c4 }
.kind-knock { --kind: #a86200 }
.kind-bump { --kind: #47748f }
.kind-turn, .kind-unseen { --kind: #77706a }

/* An event's place in the ranking, which is the same on the chart and in the report. */
.rank, button.rank { display: inline-grid; place-content: center; min-width: 1.4rem; height: 1.4rem; min-height: 0; padding: 0 .25rem; border-radius: 1rem; background: var(--kind); color: white; font-size: .75rem; font-weight: 700 }

@media print {
  body { background: none }
  .page { min-height: 0; padding: 0; print-color-adjust: exact }
  .masthead > :not(.name, dialog), header button, .segmented, .buttons, button.link, .hint, input[type="range"] { display: none !important }
  .bench > * { break-inside: avoid }
}
