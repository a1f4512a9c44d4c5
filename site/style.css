@import "stet/look";

@palette { color: #2f6244; gray: warm }

:root {
  --radius: 0.6rem;
  --font-heading: "Iowan Old Style", "Palatino Linotype", Charter, Georgia, serif;
  --paper: light-dark(#f6f3ea, #171a16);
}

body { background: var(--paper) }

.screen { display: grid; grid-template-columns: minmax(0, 1fr); align-content: start; gap: 1.1rem; width: 100%; max-width: 88rem; margin-inline: auto; padding: 1.25rem clamp(0.9rem, 3vw, 2rem) 3rem }

/* Whatever has one of these classes draws itself in --hauler. */
.hauler-0 { --hauler: light-dark(#d1542a, #f0794f) }
.hauler-1 { --hauler: light-dark(#2a6cb0, #62a4e8) }
.hauler-2 { --hauler: light-dark(#dfa312, #f0c040) }
.hauler-3 { --hauler: light-dark(#8d4a96, #c486ce) }
.hauler-4 { --hauler: light-dark(#14917f, #3fc4b0) }
.hauler-5 { --hauler: light-dark(#d6678f, #f095b6) }
.hauler-6 { --hauler: light-dark(#5b7f1c, #9fc654) }
.hauler-7 { --hauler: light-dark(#33415e, #b3c0dc) }
.owner { --hauler: light-dark(#a39c8b, #7d786b) }

.swatch { display: inline-block; flex: none; width: 0.7rem; height: 0.7rem; margin-inline-end: 0.45rem; border-radius: 50%; background: var(--hauler) }

.panel { min-width: 0; padding: 1rem 1.1rem; background: var(--card); border: 1px solid var(--border); border-radius: var(--radius); overflow-wrap: anywhere }
.panel > header { display: flex; flex-wrap: wrap; align-items: center; justify-content: space-between; gap: 0.5rem; margin-bottom: 0.4rem }
.panel > header h2 { margin: 0; font: 600 1.3rem/1.3 var(--font-heading) }

.figure { font-variant-numeric: tabular-nums; text-align: end; white-space: nowrap }

.hint { margin: 0.6rem 0 0; color: var(--muted-foreground); font-size: 0.85rem }
.tools { --gap: 0.15rem; flex-wrap: nowrap }

.form-dialog { width: min(31rem, 100%) }
.form-dialog > h2 { font: 600 1.4rem/1.3 var(--font-heading) }
.form-dialog .delete { margin-inline-end: auto; color: var(--destructive) }
.pair { display: grid; grid-template-columns: repeat(2, minmax(0, 1fr)); align-items: start; gap: 0.9rem }
.form-dialog .hint { margin: -0.6rem 0 0 }
