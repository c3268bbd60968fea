.stall {
  --room-for-keys: 2rem;
  position: relative;
  isolation: isolate;
  display: grid;
  grid-template:
    "header header header header header" auto
    ". visitor stage panel ." minmax(0, 1fr)
    "counter counter counter counter counter" 11dvh
    / 1fr minmax(0, 22rem) min(40vw, 64dvh, max(10rem, 100vw - 26rem)) clamp(17rem, 36vw, 22rem) 1fr;
  height: 100dvh;
  min-height: calc(20rem + var(--room-for-keys));
  overflow: clip;
}

header {
  grid-area: header;
  display: grid;
  grid-template-columns: 1fr auto 1fr;
  align-items: center;
  height: 3rem;
  padding-inline: 1.25rem;
  background: var(--ink);
  color: var(--linen);
}
h1 { margin: 0; font-size: 1.15rem; font-style: italic; font-weight: 400 }
header button { justify-self: end; width: auto; padding-block: 0.5rem; font-size: 0.875rem; text-decoration: underline; text-underline-offset: 3px }
.progress { margin: 0; font-size: 0.9rem }
.progress b { margin-inline-end: 0.5rem; color: var(--gold); font-size: 1.1rem }

/* The wheel's pointer sums need its drawing to fill its box, so the box keeps the frame's shape.
   It's never taller than the window. */
.stage { grid-area: stage; container-type: size; display: grid; place-items: end center; margin-block: 2.5rem -0.6rem; z-index: 1 }
.stage > div { width: min(100cqw, 76cqh, 72dvh) }

.finished { display: block; width: 100%; overflow: visible }
.sold { animation: leave 0.7s 0.8s ease-in forwards }

.counter { grid-area: counter }

.panel {
  grid-area: panel;
  align-self: center;
  display: flex;
  flex-direction: column;
  gap: 0.8rem;
  margin: 2rem 1rem 0;
  padding: 1.25rem;
  border-radius: 1rem;
  background: var(--paper);
  box-shadow: var(--card-shadow);
}
.panel h2 { margin: 0; font-size: 1.5rem }
.panel p { margin: 0; color: var(--faded-ink) }
.panel .primary { min-height: 2.9rem; margin-top: auto; font-size: 1.05rem }

.endings { display: flex; gap: 0.35rem; margin-top: auto }
.endings button { flex: auto; height: auto; padding-inline: 0.25rem }
.endings .primary { flex-grow: 3 }

.fuse { height: 0.6rem; margin-block: auto 1.15rem; border-radius: 1rem; background: var(--rule); overflow: hidden }
.fuse div { height: 100%; background: var(--rust) }

@keyframes leave { to { translate: -220px 0; opacity: 0 } }

@media (pointer: coarse) and (max-width: 600px), (pointer: coarse) and (max-height: 520px) {
  .stall { --room-for-keys: 0rem }
}

@media (max-width: 860px) {
  .panel { padding-inline: 0.75rem }
}

@media (max-height: 520px) {
  .stall { grid-template-rows: auto minmax(0, 1fr) 1.3rem }
  .stage { margin-top: 0 }
  .panel { gap: 0.4rem; margin-top: 0; padding: 0.75rem }
  .roomy-only { display: none }
}

/* The stall is stacked on an upright screen, and wherever there's no room for three columns. */
@media (max-aspect-ratio: 5/4), (width < 35.5rem) {
  .stall {
    grid-template: "header" auto "visitor" auto "stage" minmax(0, 1fr) "counter" calc(15rem + var(--room-for-keys)) / minmax(0, 1fr);
    min-height: calc(38rem + var(--room-for-keys));
  }
  header { display: flex; justify-content: space-between }
  h1, .roomy-only { display: none }
  .stage { margin-top: 0 }
  .panel { grid-area: counter; place-self: stretch center; gap: 0.35rem; width: min(28rem, 100% - 1rem); margin: 1.6rem 0 0.5rem; padding: 0.75rem }
}
