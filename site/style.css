@import "stet/look";

@palette { color: #232c47; gray: warm }

:root {
  --paper: #f6eeda;
  --paper-shade: #ece1c6;
  --ink: #2a241c;
  --faded: #675b48;
  --rule: #cdbf9f;
  --night: #232c47;
  --green: #31563c;
  --ribbon: #9e2a26;
  --ribbon-dark: #771b19;

  --font-sans: "Iowan Old Style", "Palatino Linotype", Palatino, "Book Antiqua", Charter,
    "Noto Serif", "Liberation Serif", serif;
  --font-heading: var(--font-sans);
  --font-size: 1.0625rem;
  --radius: 4px;
}

/* These color Stet's own parts. The book is always light, even on a phone that's in dark mode. */
:root:has(.light) {
  --background: var(--paper);
  --card: #fbf5e6;
  --popover: #fbf5e6;
  --muted: var(--paper-shade);
  --accent: var(--paper-shade);
  --secondary: var(--paper-shade);
  --foreground: var(--ink);
  --muted-foreground: var(--faded);
  --primary-text: var(--night);
  --selected: var(--paper-shade);
  --input: #7d7058;
  --destructive: var(--ribbon);
  --destructive-foreground: #fbf5e6;
  --destructive-soft: #f5ddcd;
  --success: var(--green);
  --success-mark: var(--green);
  --success-soft: #e3e7cc;
  --warning: #70500c;
  --warning-mark: #70500c;
  --warning-soft: #f3e2b3;
  --border: var(--rule);
}

@media (max-width: 22rem) {
  :root { font-size: 90% }
}

body { font-variant-numeric: lining-nums tabular-nums }
h1, h2, h3, p { margin: 0 }
h1, h2, h3 { font-weight: 400; letter-spacing: -0.01em }
button { min-height: 2.75rem; font-weight: 400; touch-action: manipulation }
button.danger { background: var(--ribbon) }
button.large { width: 100%; min-height: 3.25rem; font-size: 1.2rem }

/* On a phone the book is one long page. On a desk it lies open, with two. */
.book { max-width: 34rem; margin-inline: auto; padding: 0 0 4rem }

@media (width < 56rem) {
  .book:has(.undo-bar) { display: flex; flex-direction: column; min-height: 100dvh; padding: 0 }
}

.leaf {
  position: relative;
  display: flex;
  flex-direction: column;
  gap: 0.8rem;
  min-width: 0;
  padding: 0.6rem 1.1rem 1rem;
}

@media screen and (min-width: 56rem) {
  body { display: grid; min-height: 100dvh; background: radial-gradient(at 50% 30%, #303b5e, #12172a) }

  .book {
    display: grid;
    grid-template: minmax(0, 1fr) auto / 1fr 1fr;
    width: min(100% - 4rem, 64rem);
    max-width: none;
    height: min(100dvh - 2.5rem, 54rem);
    margin: auto;
    padding: 0;
    border-radius: 4px;
    background: linear-gradient(90deg, transparent 46%, #6b522426 49.8%, #4a35104d 50%, #6b52241f 50.2%, transparent 54%), var(--paper);
    box-shadow: 0 2px 0 1px var(--rule), 0 3px 0 3px var(--paper-shade), 0 3px 0 10px #4d1715, 0 20px 60px #000a;
  }

  .leaf { padding: 1.2rem 2.6rem 0; overflow-y: auto; scrollbar-width: thin }
  .leaf > * { flex-shrink: 0 }
  #second-page { grid-row: span 2 }
}

.caption { font-size: 0.72rem; letter-spacing: 0.12em; text-transform: uppercase; color: var(--faded) }
.aside { font-size: 0.95rem; font-style: italic; color: var(--faded) }
.one-line { min-width: 0; overflow: hidden; text-overflow: ellipsis; white-space: nowrap }

label.in-line { display: flex; align-items: center; justify-content: space-between; gap: 0.75rem; font-weight: 400 }
label.in-line input { width: auto }

.toasts { --toasts-inset: 0.5rem 1rem auto auto }
dialog.confirm p { margin-top: 0.4rem }
dialog[data-side="bottom"] { max-width: 34rem; margin-inline: auto }

/* Lists are set like a book's contents, with dots leading from a name to what's said of it. */
.contents { margin: 0; padding: 0; list-style: none }
.entry { display: flex; align-items: center; gap: 0.4rem; width: 100%; min-height: 2.75rem; text-align: start }
.entry > * { flex: none }
.entry > svg { width: 1rem; color: var(--faded) }
.entry .name { display: flex; flex: 1; align-items: baseline; gap: 0.4rem; font-size: 1.1rem; overflow-wrap: anywhere }
.entry .name::after { content: ""; flex: 1; border-bottom: 2px dotted var(--rule) }

.buttons { display: flex; flex-wrap: wrap; justify-content: center; gap: 0.4rem }
