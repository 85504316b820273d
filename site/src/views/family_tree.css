header { display: flex; flex-wrap: wrap; align-items: baseline; gap: 0 0.8rem; }
.verdict { font-size: 0.92rem; }

.tree {
  --twig: 0.65rem;
  --joint: 3.2rem;
  --branch: 2px solid light-dark(#bda882, #7b7090);
  --portrait-size: 1.5rem;
  padding: 0.5rem 3px 0;
  container-type: inline-size;
  overflow-x: auto;
}

ul { position: relative; margin: 0; padding: 0 0 0 var(--twig); list-style: none; }
li { position: relative; display: flex; align-items: start; margin: 0; }
li li { padding-left: var(--twig); }

/* A twig leaves each parent and reaches each child, and a line joins a child to the next one. */
li ul::before, li li::before, li li:not(:last-child)::after {
  content: "";
  position: absolute;
  top: var(--joint);
  left: 0;
}

li ul::before, li li::before { width: var(--twig); border-top: var(--branch); }
li li:not(:last-child)::after { height: 100%; border-left: var(--branch); }

/* The cards are as wide as they can be, if everyone is to fit in one line. */
.tune-card {
  flex: none;
  min-height: 7.4rem;
  width: clamp(9.6rem, 100cqw / var(--people) - 2 * var(--twig), 14rem);
  margin-bottom: 0.5rem;
}

.name strong { flex: 1; }
.standing { color: var(--muted-foreground); font-size: 0.8rem; }
.standing-on_course .standing { color: var(--right); font-weight: 600; }
:is(.standing-went_astray, .standing-no_way_through) .standing { color: var(--wrong); font-weight: 700; }

:is(.standing-went_astray, .standing-no_way_through).to-window {
  border-color: var(--wrong);
  box-shadow: 0 0 0 1.5px var(--wrong);
}

.unheard .tune {
  display: grid;
  place-items: center;
  color: var(--muted-foreground);
  font: italic 1.7rem var(--font-heading);
}

h3 {
  margin: 0.3rem 0 0.4rem;
  padding-top: 0.6rem;
  border-top: 1px solid var(--rule);
  font-family: var(--font-heading);
  font-size: 1.05rem;
}

.apart { --portrait-size: 1.5rem; display: flex; flex-wrap: wrap; gap: 0.5rem; padding: 0 3px; }

.tune-card.left-out {
  display: flex;
  align-items: center;
  justify-content: space-between;
  width: 8.3rem;
  min-height: 0;
  margin: 0;
  border-style: dashed;
  background: none;
}

/* On a narrow screen, the generations go down the page. */
@media (width < 44rem) {
  li { display: block; }
  li ul::before { display: none; }
  .tune-card { width: min(100%, 16rem); }

  li li::before {
    top: -0.5rem;
    height: calc(var(--joint) + 0.5rem);
    border: var(--branch);
    border-width: 0 0 2px 2px;
  }
}
