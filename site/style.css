@import "stet/look";

@palette { color: #8c3a62; gray: warm }

/* Each view's own styles are beside it, in src/views. */
:root {
  --font-size: 15px;
  --font-heading: "Iowan Old Style", "Palatino Linotype", Palatino, Georgia, "Liberation Serif", serif;
  --panel-radius: 14px;
  --paper: light-dark(#fffdf7, #2a2532);
  --inset: light-dark(#f6eedd, #201c27);
  --rule: light-dark(#e4d7bd, #463e52);
  --highlight: #ffe14d;
  --right: light-dark(#24743f, #7ed69a);
  --wrong: light-dark(#bf3226, #ff9187);
}

body {
  min-height: 100dvh;
  background: linear-gradient(light-dark(#fbe0cb, #2b2140), light-dark(#f8f0de, #18151e) 24rem);
}

.person-bruno { --coat: #b26a1b; }
.person-pip { --coat: #2673c9; }
.person-flora { --coat: #d23f83; }
.person-otto { --coat: #566579; }
.person-wanda { --coat: #7b52cc; }
.person-sam { --coat: #0d858a; }
.person-lena { --coat: #d9482b; }
.person-zara { --coat: #7a7d0c; }
.person-coco { --coat: #218a3c; }
.person-viola { --coat: #8c3a62; }

main { max-width: 86rem; margin-inline: auto; padding: 0 clamp(0.5rem, 2vw, 1.25rem) 1.5rem; }

/* A toast is always about the map, so it goes on that side. */
.toasts { --toasts-inset: auto auto 1rem 1rem; }

.panel {
  min-width: 0;
  padding: 0.8rem 1rem;
  border-radius: var(--panel-radius);
  background: var(--paper);
  box-shadow: 0 0 0 1px var(--rule), 0 6px 18px -10px #5a3a1a66;
}

.panel h2 { margin: 0; font-family: var(--font-heading); font-size: 1.25rem; line-height: 1.2; }
.panel p { margin: 0; }

.board {
  display: grid;
  grid-template: "request" "stage" "timetable" "family" / minmax(0, 1fr);
  gap: 0.8rem;
  margin: 0;
  padding: 0;
}

.request { grid-area: request; }
.stage { grid-area: stage; align-self: start; padding: 0; }
.timetable { grid-area: timetable; }
.family { grid-area: family; }

/* The errands need 32.5rem for the longest morning's minutes to be 12 pixels wide. */
@media (width >= 62rem) {
  .board {
    grid-template:
      "stage request" auto
      "stage timetable" 1fr
      "family family" auto / minmax(0, 3fr) minmax(32.5rem, 2fr);
  }
}

/* A tune that plays when it's pressed. */
.tune-card {
  display: grid;
  grid-template-columns: minmax(0, 1fr);
  align-content: space-between;
  gap: 0;
  padding: 0.35rem 0.5rem;
  border: 1px solid color-mix(in srgb, var(--coat) 40%, var(--paper));
  border-radius: 10px;
  background: color-mix(in srgb, var(--coat) 7%, var(--paper));
  font-size: 0.85rem;
  line-height: 1.2;
  text-align: start;
}

button.tune-card:hover { background: color-mix(in srgb, var(--coat) 15%, var(--paper)); }
.tune-card .tune { width: 100%; height: 3.5rem; }
.card-title { display: flex; align-items: center; justify-content: space-between; gap: 0.35rem; }
