.stage {
  display: block;
  width: 100%;
  max-height: 44dvh;
}

text { text-anchor: middle }

.rug { fill: light-dark(#f6e3b8, #66564a) }

.stitches {
  fill: none;
  stroke: light-dark(#d9b772, #9a8465);
  stroke-width: 3;
  stroke-dasharray: 9 8;
  stroke-linecap: round;
}

.shirt { fill: color-mix(in oklab, var(--child) 35%, white); stroke-width: 3 }
.hand { fill: #e4ab7b; stroke-width: 3 }
.crate { fill: var(--child); stroke-width: 3 }
.name { fill: white; font-size: 19px; font-weight: 700 }

.piece { transition: translate 0.65s cubic-bezier(0.45, -0.25, 0.3, 1.15) }

.halo {
  fill: var(--sheet);
  stroke: var(--marker);
  stroke-width: 3;
  opacity: 0;
  transition: opacity 0.3s;
}

.choice .halo { opacity: 1 }

.thought circle { fill: var(--sheet); stroke: var(--child-ink); stroke-width: 2.5 }
.thought text { fill: var(--child-ink); font: 700 29px var(--font-heading) }

.cross circle { fill: var(--wrong) }
.cross path { stroke: var(--sheet); stroke-width: 3; stroke-linecap: round }
