ol { display: grid; gap: 0.5rem; margin: 0; padding-inline-start: 1.5rem }
li::marker { color: var(--muted-foreground) }

button {
  display: inline-block;
  height: auto;
  text-align: start;
  vertical-align: top;
  white-space: normal;
}

small { display: block; color: var(--muted-foreground) }
