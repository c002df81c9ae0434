.welcome {
  position: relative;
  isolation: isolate;
  display: grid;
  gap: 0.75rem;
  overflow: hidden;
  padding: clamp(1.5rem, 5vw, 3.5rem);
  border-radius: 1rem;
  background: linear-gradient(120deg, #173826, #2f6b46);
  color: #f8f4e8;
}

.welcome > * { margin: 0 }
.welcome h1 { font-size: clamp(2rem, 5vw, 3.25rem); line-height: 1.1; color: inherit }
.welcome p { max-width: 32rem; font-size: 1.0625rem }
.welcome .greeting { font: italic 1.25rem var(--font-heading); color: #e9cf8e }

.welcome input {
  max-width: 32rem;
  height: 3rem;
  margin-top: 0.75rem;
  font-size: 1.0625rem;
  background-color: var(--card);
  color: var(--foreground);
}

.emblem {
  position: absolute;
  z-index: -1;
  inset: auto 2rem -2rem auto;
  width: 21rem;
  height: 21rem;
  stroke-width: 0.6;
  opacity: 0.16;
}

.families {
  display: grid;
  grid-template-columns: repeat(auto-fill, minmax(min(19rem, 100%), 1fr));
  gap: 1rem;
}

.families a {
  display: flex;
  flex-direction: column;
  gap: 0.375rem;
  color: inherit;
  text-decoration: none;
  overflow-wrap: anywhere;
}

.families a:hover { border-color: var(--primary-text) }
.families a > * { margin: 0 }

.families small {
  letter-spacing: 0.04em;
  text-transform: uppercase;
  color: var(--muted-foreground);
}

.families p { flex: 1; color: var(--muted-foreground) }

.families strong {
  display: flex;
  align-items: center;
  gap: 0.375rem;
  padding-top: 0.5rem;
  color: var(--primary-text);
}

h2 { font-size: 1.5rem }
h3, .hits a { font: 600 1.25rem var(--font-heading) }
