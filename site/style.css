@import "stet/look";

@palette { color: #2f6244; gray: warm }

:root {
  --radius: 0.6rem;
  --font-heading: "Iowan Old Style", "Palatino Linotype", Charter, Georgia, serif;
  --paper: light-dark(#f6f3ea, #131110);
}

body { background: var(--paper) }

.shell > header { padding-inline: max(clamp(0.9rem, 3vw, 2rem), (100vw - 84rem) / 2) }

/* On a tablet the six screens only fit beside the brand without their icons. */
@media (48rem < width < 54rem) { .shell > header nav svg { display: none } }

.screen {
  display: grid;
  grid-template-columns: minmax(0, 1fr);
  align-content: start;
  gap: 1.1rem;
  width: 100%;
  max-width: 88rem;
  margin-inline: auto;
  padding: 1.25rem clamp(0.9rem, 3vw, 2rem) 3rem;
}

/* Whatever has one of these classes draws itself in --hauler. */
.hauler-0 { --hauler: light-dark(#d1542a, #f0794f) }
.hauler-1 { --hauler: light-dark(#2a6cb0, #62a4e8) }
.hauler-2 { --hauler: light-dark(#dfa312, #f0c040) }
.hauler-3 { --hauler: light-dark(#8d4a96, #c486ce) }
.hauler-4 { --hauler: light-dark(#14917f, #3fc4b0) }
.hauler-5 { --hauler: light-dark(#d6678f, #f095b6) }
.hauler-6 { --hauler: light-dark(#5b7f1c, #9fc654) }
.hauler-7 { --hauler: light-dark(#33415e, #b3c0dc) }
.owner { --hauler: light-dark(#a39c8b, #7d786b) }

.swatch {
  display: inline-block;
  flex: none;
  width: 0.7rem;
  height: 0.7rem;
  margin-inline-end: 0.45rem;
  border-radius: 50%;
  background: var(--hauler);
}

.legend {
  display: flex;
  flex-wrap: wrap;
  gap: 0.25rem 1.1rem;
  margin: 0.75rem 0 0;
  padding: 0;
  color: var(--muted-foreground);
  font-size: 0.85rem;
  list-style: none;
}

.legend li { margin: 0 }

.panel {
  --background: var(--card);
  min-width: 0;
  padding: 1rem 1.1rem;
  background: var(--card);
  border: 1px solid var(--border);
  border-radius: var(--radius);
  overflow-wrap: anywhere;
}

.panel > header {
  display: flex;
  flex-wrap: wrap;
  align-items: center;
  justify-content: space-between;
  gap: 0.5rem;
  margin-bottom: 0.4rem;
}

.panel > header h2 { margin: 0; font: 600 1.3rem/1.3 var(--font-heading) }

.figure { font-variant-numeric: tabular-nums; text-align: end; white-space: nowrap }

.hint { margin: 0.6rem 0 0; color: var(--muted-foreground); font-size: 0.85rem }
.installment { display: block; color: var(--muted-foreground) }
.tools { --gap: 0.15rem; flex-wrap: nowrap }

.form-dialog { width: min(31rem, 100%) }
.form-dialog > h2 { font: 600 1.4rem/1.3 var(--font-heading) }
.form-dialog .delete { margin-inline-end: auto; color: var(--destructive) }

.pair {
  display: grid;
  grid-template-columns: repeat(2, minmax(0, 1fr));
  align-items: start;
  gap: 0.9rem;
}

.form-dialog .hint { margin: -0.6rem 0 0 }

/* Tabs down the side, and the statement or account that's chosen among them. */
.chooser {
  display: grid;
  grid-template-columns: 18rem minmax(0, 1fr);
  align-items: start;
  gap: 1.25rem;
}

.chosen {
  display: grid;
  grid-template-columns: minmax(0, 1fr);
  gap: 1.25rem;
  margin: 0;
  padding: 0;
}

.choices { position: sticky; top: 4.5rem; display: grid; gap: 0.2rem; border: 0; box-shadow: none }

.choices [role="tab"] {
  display: flex;
  justify-content: space-between;
  gap: 0.75rem;
  height: auto;
  margin: 0;
  padding: 0.65rem 0.8rem;
  border: 1px solid transparent;
  border-radius: var(--radius);
  box-shadow: none;
  text-align: start;
  white-space: normal;
}

.choices [aria-selected="true"] {
  background: var(--card);
  border-color: var(--border);
  font-weight: 600;
}

@media screen and (max-width: 56rem) {
  .chooser { grid-template-columns: minmax(0, 1fr) }
  .choices { position: static; gap: 0 }
  .choices [role="tab"] { padding-block: 0.4rem }
}

@media print {
  .chooser, .chosen { display: block }
  .choices { display: none }
}

/* A statement or the owner's summary. */
.sheet {
  padding: clamp(1rem, 3vw, 2.25rem);
  background: var(--card);
  border: 1px solid var(--border);
  border-top: 6px solid var(--hauler);
  border-radius: var(--radius);
  overflow-wrap: break-word;
}

.sheet h3 { margin: 1.75rem 0 0.4rem; font: 600 1.1rem/1.3 var(--font-heading); break-after: avoid }
.sheet > .hint { margin: -0.3rem 0 0.3rem }
.sheet table { width: 100% }
.sheet :is(th, td) { padding: 0.4rem 0.5rem; vertical-align: baseline }
.sheet :is(th, td):first-child { padding-inline-start: 0 }
.sheet :is(th, td):last-child { padding-inline-end: 0 }
.sheet td small { display: block; color: var(--muted-foreground) }
.sheet td .narrow-only { display: none }
.sheet tfoot { display: table-row-group }
.sheet tfoot :is(th, td) { color: inherit; font-size: inherit; font-weight: 600 }

.sheet .balance {
  display: flex;
  justify-content: space-between;
  gap: 1rem;
  margin: 1.25rem 0 0;
  padding: 0.7rem 0;
  border-top: 1px solid;
  border-bottom: 3px double;
}

.letterhead {
  display: flex;
  flex-wrap: wrap;
  align-items: end;
  justify-content: space-between;
  gap: 1rem;
}

.letterhead p { margin: 0 }

.letterhead h2 {
  margin: 0.2rem 0;
  font: 600 1.8rem/1.2 var(--font-heading);
  overflow-wrap: anywhere;
}

.letterhead .kind {
  color: var(--muted-foreground);
  font-size: 0.75rem;
  letter-spacing: 0.08em;
  text-transform: uppercase;
}

.letterhead .draft {
  margin-inline-end: 0.3rem;
  padding: 0.1rem 0.45rem;
  border: 1.5px solid;
  border-radius: 0.3rem;
  color: var(--foreground);
  font-weight: 700;
}

.letterhead .due {
  display: grid;
  padding: 0.6rem 1rem;
  background: color-mix(in srgb, var(--hauler) 13%, transparent);
  border-radius: var(--radius);
  text-align: end;
}

.letterhead .due strong {
  font: 600 1.7rem/1.2 var(--font-heading);
  font-variant-numeric: lining-nums;
}

@media screen and (max-width: 40rem) {
  .sheet .optional { display: none }
  .sheet td .narrow-only { display: block }
  .sheet :is(th, td) { padding-inline: 0.25rem; font-size: 0.8rem }
}

@media print {
  body { background: none }
  .shell > header, .no-print { display: none }
  .screen { display: block; padding: 0 }
  .sheet { padding: 1rem 0 0; border-width: 4px 0 0; border-radius: 0; font-size: 10pt }
  .sheet + .sheet { break-before: page }
  .sheet .link { color: inherit; text-decoration: none }
  .swatch { print-color-adjust: exact }
  .sheet tr { break-inside: avoid }
}
