@import "stet/look";

@palette { color: #f2b01e; gray: warm }

:root {
  --radius: 8px;
  --paper: light-dark(#f7f2e7, #14181f);
  --panel: light-dark(#fffdf8, #1d232d);
  --ink: light-dark(#27313d, #e8ecf2);
  --steel: #f6b926;
  --outline: light-dark(#27313d, #0b0f16);
  --goal: light-dark(#0b7a55, #5fe0ad);
  --held: light-dark(#6b3fc9, #b9a0ff);
  --held-paint: #c3adff;
  --push: light-dark(#d1301f, #ff6b57);
  --pull: light-dark(#1560d4, #5aa2ff);
}

html, body { background: var(--paper) }

/* The picture is as large as it can be while two rows of the heap still show below it. */
.page {
  max-width: calc(max(600px, (100dvh - 245px) * 1000 / 660) + 460px);
  margin: 0 auto;
  padding: 0 20px 12px;
}

.masthead { display: flex; flex-wrap: wrap; align-items: center; gap: 8px 16px; padding: 12px 0 }
.masthead h1 { margin: 0 auto 0 0; font-size: 1.35rem; font-weight: 800; letter-spacing: -0.02em }
.masthead h1 span { padding: 0 0.3em; border-radius: 4px; background: var(--steel); color: #27313d }

.jobs button, .tools button:not(.primary) { border: 1px solid var(--border); background: var(--panel) }
.jobs button:hover, .tools button:enabled:hover { border-color: var(--ink) }

.jobs { display: flex; gap: 5px }
.jobs button { position: relative; min-width: 36px; padding-inline: 8px; font-weight: 700 }
.jobs button[aria-current="true"] { border-color: var(--ink); background: var(--ink); color: var(--paper) }

.mark {
  position: absolute;
  inset: -6px -5px auto auto;
  width: 17px;
  border-radius: 50%;
  background: var(--goal);
  color: var(--panel);
  font-size: 11px;
  line-height: 17px;
}

.mark.at_par { background: var(--steel); color: #27313d }

.loss { display: flex; align-items: center; justify-content: space-between; margin-bottom: 10px }

.workspace {
  display: grid;
  grid-template:
    "stage brief" auto
    "stage panel" 1fr
    "heap  panel" auto / minmax(0, 1fr) clamp(360px, 30vw, 400px);
  gap: 10px 20px;
}

.stage { grid-area: stage; align-self: start; overflow: hidden; border-radius: 12px }
#scene { display: block; width: 100%; height: auto; user-select: none }

.panel { grid-area: panel; display: grid; align-content: start; gap: 12px; min-width: 0 }
.sheet { display: grid; gap: 12px; padding: 14px; border: 1px solid var(--border); border-radius: 12px; background: var(--panel) }

.tools { display: flex; flex-wrap: wrap; gap: 6px }
.tools button { flex: auto; padding-inline: 8px }

.brief { grid-area: brief }
.brief header { display: flex; align-items: center; justify-content: space-between; gap: 8px }
.brief h2 { margin: 0; font-size: 1.5rem; font-weight: 800; letter-spacing: -0.02em }
.brief p { margin: 2px 0 10px; color: var(--muted-foreground) }

.facts { display: flex; gap: 26px; margin: 0 }
.facts dt { color: var(--muted-foreground); font-size: 0.75rem }
.facts dd { margin: 0; font-weight: 700 }

dialog { width: min(40rem, 100vw - 24px); max-width: none }

@media (max-width: 900px) {
  .page { max-width: 720px; padding-inline: 10px }
  .workspace { display: flex; flex-direction: column; gap: 10px }
  .stage { align-self: stretch }
}

/* On a phone, the picture stays in view while the heap and the panel scroll under it. */
@media (max-width: 560px) and (orientation: portrait) {
  .masthead { gap: 6px }
  .masthead h1 { font-size: 1.15rem }
  .jobs { flex: 100% }
  .jobs button { flex: auto; min-width: 0; padding-inline: 4px }
  .brief h2 { font-size: 1.2rem }
  .stage { position: sticky; top: 0; z-index: 5; margin-inline: -10px; border-radius: 0 }
  html { scroll-padding-top: 70vw }
}

/* On a sideways phone, the picture fits the screen and stays in view while the rest scrolls beside it. */
@media (max-width: 1000px) and (max-height: 500px) and (orientation: landscape) {
  .page { max-width: none; padding: 0 8px 8px }
  .masthead { gap: 6px; padding: 8px 0 }
  .masthead h1 { font-size: 1.15rem }
  .brief h2 { font-size: 1.2rem }
  .facts { gap: 14px }

  .workspace {
    display: grid;
    grid-template:
      "stage brief" auto
      "stage heap" auto
      "stage panel" 1fr / minmax(0, calc((100dvh - 16px) * 1000 / 660)) minmax(304px, 1fr);
    gap: 10px 8px;
  }

  .stage { position: sticky; top: 8px; align-self: start }

  /* With this in the screen's top half, the masthead has gone, and left room for the whole picture. */
  #headline { scroll-margin-block: 24px 50dvh }
}
