text {
  fill: var(--foreground);
  stroke: var(--ground);
  stroke-width: 4;
  stroke-linejoin: round;
  paint-order: stroke;
  font: italic 14px var(--font-heading);
}

.mill { text-anchor: middle; font-style: normal; font-size: 12px; font-weight: 700 }

.building { fill: light-dark(#3b4a3e, #c9cdbd) }
.windows { fill: light-dark(#f7dd94, #8a6a24) }
.smoke { fill: light-dark(#fff, #55604f); opacity: 0.8 }

.landing { fill: var(--gravel) }
.log { fill: #e9c58d; stroke: #7a5230; stroke-width: 1.5 }
.idle .log, .idle text { opacity: 0.5 }

.creek { fill: light-dark(#a9cfe0, #2b5163) }

.rails {
  fill: none;
  stroke: light-dark(#4a4238, #c9c2b0);
  stroke-width: 2.5;
  stroke-linecap: round;
  stroke-linejoin: round;
}
