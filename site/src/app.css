/* The house's width over its height, which have to match those in rules/floor_plan.stet. */
main { --house-shape: 900 / 688 }

/* The page is only as wide as lets the house and the graph below it fit the window's height. */
main { max-width: max(62rem, (100dvh - 13rem) * var(--house-shape) + 27.25rem); margin: 0 auto; padding: 0 0.75rem 0.75rem; outline: none }
.board { display: grid; grid-template-columns: minmax(0, 1fr) 25rem; gap: 0.75rem }
.column { display: flex; flex-direction: column; gap: 0.75rem }
.so-far { flex: 1; order: 1 }

@media (max-width: 56rem) {
  .board { grid-template-columns: minmax(0, 1fr); gap: 0.5rem }
  .column { display: contents }
}

/* On a phone that's on its side, the top bar is over the house, and the controls have the full height beside them.
   A query can't use a variable, so views/gauge.css and views/tending.css repeat this one. Change all three together. */
@media (max-height: 30rem) and (min-width: 35rem) {
  main:has(.vigil) {
    display: grid; grid-template-rows: auto 1fr; column-gap: 0.5rem;
    grid-template-columns: minmax(0, calc((100dvh - 3.5rem) * var(--house-shape))) minmax(19rem, 1fr);
  }
  .vigil { display: contents }
  .vigil .column { display: flex; grid-area: 2 / 1; gap: 0.25rem }
  .vigil .column + .column { grid-area: 1 / 2 / 3; padding-top: 0.25rem }
}
