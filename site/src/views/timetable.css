.timetable { display: flex; flex-direction: column; padding-top: 0.5rem; }
header { display: flex; align-items: center; }
header p { flex: 1; padding-left: 0.6rem; font-size: 0.85rem; }
ul { margin: 0.3rem -0.5rem 0; padding: 0; list-style: none; }

li {
  display: grid;
  grid-template-columns: 12.2rem minmax(0, 1fr) 2.7rem 1.5rem;
  align-items: center;
  gap: 0.4rem;
  margin: 0;
  padding: 0.15rem 0.5rem;
  border-radius: 10px;
  font-size: 0.9rem;
  line-height: 1.2;
}

.chosen {
  background: color-mix(in srgb, var(--coat) 10%, var(--paper));
  box-shadow: inset 0 0 0 1.5px var(--coat);
}

.who {
  display: flex;
  align-items: center;
  justify-content: start;
  gap: 0.5rem;
  background: none;
  line-height: inherit;
  text-align: start;
}

small { display: block; color: inherit; font-size: 0.82rem; }
.times { font-variant-numeric: tabular-nums; text-align: end; white-space: nowrap; }
.times small { color: var(--muted-foreground); font-size: 0.75rem; }

.pin { width: 1.5rem; min-width: 0; height: 1.7rem; min-height: 0; padding: 0; color: var(--muted-foreground); }
.pin[aria-pressed="true"] { background: var(--coat); color: white; }

.track {
  position: relative;
  container-type: inline-size;
  border-radius: 6px;
  background: linear-gradient(to left, var(--rule) 1px, var(--inset) 1px) 0 0 / calc(100% / var(--minutes));
}

/* Coco and Viola have no bar, so their track is slimmer, and goes under where they stay. */
li:has(.stays) { row-gap: 0.1rem; }
div.who { grid-row: span 2; }
.stays { grid-column: span 3; font-size: 0.75rem; }
.at-home { height: 1.35rem; }

.now, .lesson {
  position: absolute;
  top: 50%;
  left: calc(100% * (var(--at) + 0.5) / var(--minutes));
  translate: -50% -50%;
  pointer-events: none;
}

.now { width: 2px; height: 130%; background: var(--foreground); opacity: 0.35; }
.lesson { --portrait-size: 1.35rem; display: flex; border-radius: 50%; box-shadow: 0 0 0 1.5px white, 0 1px 4px #0008; }

input {
  --bar-width: calc(100cqw * var(--outdoors) / var(--minutes));
  --bar: repeating-linear-gradient(to right, #fffc 0 2px, #0000 2px 5px) center / 12px 9px no-repeat var(--coat);
  position: relative;
  display: block;
  width: 100%;
  height: 1.7rem;
  min-height: 0;
  margin: 0;
  padding: 0;
  appearance: none;
  background: none;
  border-radius: 6px;
  pointer-events: none;
}

/* A pinned bar loses its grip. */
input:disabled { --bar: var(--coat); opacity: 1; }
.track:has(input:enabled) { cursor: ew-resize; touch-action: pan-y; user-select: none; }

input:focus-visible { outline: 2px solid var(--ring); outline-offset: 1px; }

input::-webkit-slider-runnable-track { height: auto; background: none; }
input::-moz-range-track { background: none; }

input::-webkit-slider-thumb {
  width: var(--bar-width);
  height: 1.3rem;
  margin: 0;
  appearance: none;
  border: 0;
  border-radius: 6px;
  background: var(--bar);
  box-shadow: none;
}

input::-moz-range-thumb {
  width: var(--bar-width);
  height: 1.3rem;
  border: 0;
  border-radius: 6px;
  background: var(--bar);
  box-shadow: none;
}

/* On a phone, each bar needs a row to itself for a minute to be 12 pixels wide. */
@media (width < 34rem) {
  li {
    --portrait-size: 1.9rem;
    grid-template-columns: minmax(0, 1fr) auto auto;
    row-gap: 0.2rem;
    padding-block: 0.35rem;
  }

  .pin { width: 2.2rem; height: 2.2rem; }
  .track { grid-area: 2 / span 3; }
  div.who { grid-row: auto; }
  .stays { grid-column: span 2; }
  .now { height: 100%; }
  small { font-size: 0.76rem; }
  input { height: 2.2rem; }
  .job { display: none; }
}

/* A high-contrast theme drops backgrounds and shadows, so these get edges, and the theme's colors. */
@media (forced-colors: active) {
  .chosen { outline: 2px solid Highlight; outline-offset: -2px; }
  .chosen .who, .pin[aria-pressed="true"] { forced-color-adjust: none; background: Highlight; color: HighlightText; }
  .chosen .job { color: inherit; }

  .track {
    --rule: GrayText;
    --inset: Canvas;
    forced-color-adjust: none;
    outline: 1px solid CanvasText;
  }

  .now { background: CanvasText; box-shadow: 0 0 0 1px Canvas; opacity: 1; }
  input:focus-visible { outline-color: Highlight; }
  input::-webkit-slider-thumb { box-sizing: border-box; border: 2px solid CanvasText; }
  input::-moz-range-thumb { box-sizing: border-box; border: 2px solid CanvasText; }
}
