.rows { height: 10rem; field-sizing: fixed; font: 0.8rem/1.5 ui-monospace, monospace }
.findings { display: grid; gap: 0.25rem; margin: 0; padding: 0; list-style: none }
.aside { margin-inline-end: auto }
.repeats { max-height: 14rem; overflow-y: auto; font-size: 0.9rem }
.repeats p { margin: 0 }
