.group { display: grid; gap: 0.6rem }
.group + .group { margin-top: 1rem; padding-top: 1rem; border-top: 1px solid var(--border) }
h2 { margin: 0; font: 600 1.15rem/1.3 var(--font-heading) }
.hint { margin: -0.25rem 0 0 }
.reading { display: flex; justify-content: space-between; gap: 0.5rem }
input[type="range"] { width: 100% }
