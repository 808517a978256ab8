.lane { position: relative; height: 1.35rem; margin-top: 3px }
.lane b { position: absolute; right: 100%; top: 50%; translate: -.5rem -50%; font-weight: 400; white-space: nowrap }

.band {
  position: absolute;
  inset-block: 0;
  min-width: 2px;
  overflow: clip;
  container-type: inline-size;
  background: var(--activity, var(--rest));
  color: var(--foreground);
  line-height: 1.35rem;
  text-align: center;
  white-space: nowrap;
}
.activity-handling { z-index: 1; color: #241a00 }
.activity-ride { color: white }
.wrong { background: var(--tip); color: white }
.wrong + .wrong { box-shadow: inset 2px 0 var(--panel) }

.holder { --activity: light-dark(oklch(.84 .08 var(--hue)), oklch(.44 .08 var(--hue))) }
.holder.unstated { --activity: transparent }
.band.unstated, .swatch.unstated::before { outline: 1px dashed var(--muted-foreground); outline-offset: -1px }
.band.holder + .band { box-shadow: inset 1px 0 var(--panel) }
.band.holder span { display: block; padding: 0 .2rem; overflow: hidden; text-overflow: ellipsis }
.swatch.holder { overflow-wrap: anywhere }
@container (width < 3.6rem) { .band span { visibility: hidden } }

.times { position: relative; height: 1.5rem }
.times span { position: absolute; top: .3rem; translate: -50%; white-space: nowrap }
@media (width < 44rem) { .minor { display: none } }
