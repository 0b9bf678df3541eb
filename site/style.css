@import "stet/look";

@palette { color: #f2c522; gray: warm }

:root {
  --font-heading: "Iowan Old Style", "Palatino Linotype", Palatino, Georgia, "Liberation Serif", serif;
  --radius: 10px;
  --yellow: #f5cd34;
  --ivory: #f1e7d0;
  --faded: #b3a994;
  --rule: rgb(241 231 208 / 0.13);
}

.app {
  min-height: 100dvh;
  padding: 0 clamp(0.75rem, 3vw, 2.5rem) 1rem;
  overflow: clip;
  color: var(--ivory);
  background: radial-gradient(90rem 55rem at 32% 22rem, #2a231a, #13100c 70%);
}

.app > header, main { max-width: 96rem; margin-inline: auto }
.app > header { display: flex; align-items: center; gap: 0.5rem; min-height: 4rem }

h1, h2 { margin: 0; font-family: var(--font-heading); font-weight: 400; letter-spacing: 0 }
h1 { font-size: clamp(1.15rem, 4vw, 1.75rem); white-space: nowrap }
h1 em { color: var(--yellow) }
.tagline { margin: 0.45rem 0 0 0.75rem; font: italic 1rem var(--font-heading); color: var(--faded) }
h2 { font-size: 1.9rem; line-height: 1.15 }

h3, .eyebrow {
  font: 600 0.72rem var(--font-sans);
  letter-spacing: 0.1em;
  text-transform: uppercase;
  color: var(--faded);
}

[role="tablist"] { flex: none; margin: 0 0 0 auto; border: 0; box-shadow: none }
[role="tabpanel"] { margin: 0; padding: 0 }
dialog > h2 { margin-bottom: 1rem; outline: none }
.app button.primary { color: #231a02; background: var(--yellow) }

/* The dish */

.workbench { display: grid; grid-template-columns: minmax(0, 1fr) 23.5rem; gap: 1rem 2.5rem; align-items: start }

.dish { position: sticky; top: 0.5rem; width: min(100%, max(17rem, 100dvh - 5.25rem)); aspect-ratio: 1; margin-inline: auto }
.dish > * { position: absolute; inset: 0; width: 100%; height: 100% }
.dish > canvas { pointer-events: none }

#agar { border-radius: 50%; box-shadow: 0 1.5rem 3.5rem rgb(0 0 0 / 0.55) }
#silk { opacity: 0.8 }
#mold { filter: drop-shadow(0 0 5px rgb(250 200 30 / 0.45)) }
#paper { filter: drop-shadow(1px 3px 3px rgb(0 0 0 / 0.6)) }
#paper.lifted { visibility: hidden; opacity: 0; transform: translate(-10%, -14%) rotate(-14deg) scale(1.15) }

@media (prefers-reduced-motion: no-preference) {
  #paper { transition: transform 0.7s, opacity 0.7s, visibility 0.7s }
}

#surface { border-radius: 50%; cursor: crosshair; touch-action: none; user-select: none }
#surface:focus:not(:focus-visible) { outline: none }
#surface * { pointer-events: none }
.reach { fill: rgb(255 255 255 / 0.1); stroke: #b9a77c; stroke-width: 0.15 }
.mold-marks { fill: none; stroke: #ff8a5c; stroke-width: 0.3 }
.mold-marks .halo { stroke-dasharray: 0.9 0.83 }

/* The panel beside it */

.panel { display: grid; grid-template-columns: minmax(0, 1fr); gap: 1rem; padding-top: 0.75rem; outline: none }
.panel hgroup, .panel section, .panel footer { display: grid; gap: 0.5rem; align-content: start }
.panel section, .panel footer { padding-top: 0.9rem; border-top: 1px solid var(--rule) }
.panel hgroup p, .hint { margin: 0; color: var(--faded) }
.panel > button, .panel button.primary { min-height: 2.6rem }

.clock { display: grid; grid-template-columns: 1fr auto; gap: 1rem; align-items: center }
.clock p { margin: 0 0 0.45rem; font-variant-numeric: tabular-nums }
.condition p, .tiles + .hint { min-height: 2lh }

.bar { height: 4px; overflow: hidden; border-radius: 2px; background: var(--rule) }
.bar > div { height: 100%; background: var(--yellow) }

.tally { margin: 0; color: var(--faded) }
.tally strong, .figures dd { font: 1.6rem/1.1 var(--font-heading); font-variant-numeric: lining-nums tabular-nums; color: var(--ivory) }

.figures { display: grid; grid-template-columns: repeat(3, 1fr); margin: 0 0 0.2rem }
.figures div { display: flex; flex-direction: column-reverse }
.figures dt { font-size: 0.8rem; font-weight: 400; color: var(--faded) }
.figures dd { margin: 0 }
#eaten { color: var(--yellow) }

#pieces { display: grid; gap: 0.25rem; margin: 0; padding: 0; list-style: none }
.line { display: flex; justify-content: space-between; align-items: baseline; gap: 1rem; margin: 0; font-variant-numeric: tabular-nums }
#your-lace { outline: none }
#lace { flex-wrap: wrap; row-gap: 0 }
.line small { color: var(--faded) }

.tiles { display: grid; grid-auto-flow: column; grid-auto-columns: minmax(0, 1fr); gap: 0.35rem }

.tile {
  display: grid;
  justify-items: center;
  justify-content: center;
  gap: 0.3rem;
  padding: 0.5rem 0;
  border: 1px solid var(--rule);
  border-radius: var(--radius);
  font-size: 0.8rem;
}

.tile:hover { background: rgb(255 255 255 / 0.05) }
.tile[aria-pressed="true"] { border-color: var(--yellow); color: var(--yellow); background: rgb(245 205 52 / 0.08) }
.tile svg { width: 1.35rem; height: 1.35rem }
.tile canvas, .unpictured { width: 3.25rem; aspect-ratio: 1; border-radius: 50%; background: var(--ivory) }

/* Part of a second row shows, as a sign that there's more. */
.drawer {
  display: grid;
  grid-template-columns: repeat(auto-fill, minmax(4rem, 1fr));
  gap: 0.35rem;
  max-height: 9.5rem;
  margin: -4px;
  padding: 4px;
  overflow-y: auto;
  list-style: none;
  outline: none;
}

.drawer li { display: grid; margin: 0 }
.drawer .icon { justify-self: center; color: var(--faded) }

.tin { display: grid; grid-template-columns: repeat(6, minmax(0, 1fr)); gap: 0.6rem }
.tin > * { aspect-ratio: 1; padding: 0; border-radius: 50% }
.tin > span { border: 1px dashed rgb(241 231 208 / 0.2) }
.tin > [aria-pressed="true"] { box-shadow: 0 0 0 2px #13100c, 0 0 0 4px var(--yellow) }
.tin canvas { display: block; width: 100%; border-radius: 50% }

/* The gallery, and the mounts of the album's pages */

.gallery {
  display: grid;
  grid-template-columns: repeat(auto-fill, minmax(min(16rem, 42vw), 1fr));
  gap: clamp(0.75rem, 2.5vw, 2rem);
  margin: 1.25rem 0;
  padding: 0;
  list-style: none;
  outline: none;
}

.mount {
  --faded: #6a5c42;
  display: grid;
  grid-template-columns: minmax(0, 1fr);
  gap: 0.1rem;
  width: 100%;
  padding: 6% 6% 5%;
  border-radius: 2px;
  text-align: start;
  color: #33291a;
  background: linear-gradient(150deg, #f7eedb, #e6d7b6);
  box-shadow: 0 0.6rem 1.5rem rgb(0 0 0 / 0.5);
  transition: translate 0.2s;
}

.mount:hover, .frame:hover { translate: 0 -4px }
.gallery li:nth-child(3n + 1) .mount { rotate: -0.7deg }
.gallery li:nth-child(3n) .mount { rotate: 0.6deg }
.mount canvas { width: 100%; margin-bottom: 0.5rem }
.mount .line { flex-wrap: wrap; gap: 0 0.5rem }
.mount strong { font: italic 1.3rem var(--font-heading) }
.caption { font-size: 0.85rem; white-space: normal }

.blank-gallery { display: grid; gap: 0.75rem; max-width: 22rem; margin: 25dvh auto 0; text-align: center }
.pager { display: flex; justify-content: center; align-items: center; gap: clamp(0.4rem, 2vw, 1.5rem); text-align: center }
.pager button { flex: none }

.close-up { width: min(100vw - 1rem, max(22rem, 100dvh - 11rem)); max-width: none; max-height: 100dvh }
.close-up header { display: flex; flex-wrap: nowrap; justify-content: space-between; align-items: start }
.close-up hgroup { min-width: 0; overflow-wrap: anywhere }
.close-up .row { justify-content: end }
.close-up canvas { display: block; width: 100% }

/* Finished lace */

.frame {
  --gilt: linear-gradient(135deg, #f6e3a1, #b98d33 22%, #e9cd7f 45%, #8a6420 70%, #dcb965);
  display: grid;
  grid-template-columns: minmax(0, 1fr);
  align-content: start;
  gap: 0.15rem;
  width: 100%;
  height: 100%;
  padding: 4% 4% 6%;
  border: clamp(5px, 1vw, 10px) solid;
  border-image: var(--gilt) 1;
  border-radius: 0;
  text-align: center;
  white-space: normal;
  color: var(--ivory);
  background: #1b060d;
  box-shadow: inset 0 0 0 2px #000, 0 0.8rem 2rem rgb(0 0 0 / 0.6), 0 0 2.5rem rgb(230 180 80 / 0.12);
  transition: translate 0.2s;
}

.frame canvas { width: 100%; margin-bottom: 0.5rem }
.frame strong { font: italic clamp(1.05rem, 2.4vw, 1.4rem)/1.2 var(--font-heading); color: #f0d78f; overflow-wrap: anywhere }
.frame small { color: var(--faded) }

.naming { width: min(100vw - 1rem, 26rem); max-width: none }
.naming canvas { display: block; width: min(100%, max(10rem, 100dvh - 24rem)); margin: 0 auto 0.75rem }
.naming form { margin-top: 0.75rem; gap: 0.35rem }
.naming form .hint { min-height: 1lh }

/* The care notes */

.care-notes { width: 42rem; max-width: calc(100vw - 1rem) }
.notes { display: grid; grid-template-columns: repeat(auto-fit, minmax(15rem, 1fr)); gap: 1rem 2rem }
.notes h3 { margin-bottom: 0.3rem; color: var(--yellow) }

@media (max-width: 54rem) {
  .tagline { display: none }
  .workbench { grid-template-columns: minmax(0, 1fr) }
  .dish { position: relative; top: 0 }
}

/* The tabs and their counts don't fit beside the title. */
@media (max-width: 34rem) {
  .app > header { flex-wrap: wrap; justify-content: space-between; row-gap: 0; padding-block: 0.4rem 0.6rem }
  [role="tablist"] { order: 1; width: 100%; margin: 0 }
}
