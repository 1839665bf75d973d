@import "stet/look";

@palette { color: #f2b84b }

/* It's always a stormy night here, whatever the device prefers. */
:root:has(.dark), .dark {
  color-scheme: dark;
  --background: #0a141f;
  --card: #111f2e;
  --popover: #172839;
  --muted: #172839;
  --secondary: #1d3145;
  --accent: #243b52;
  --border: #263c52;
  --foreground: #edf1f4;
  --muted-foreground: #a3b5c6;
  --font-heading: "Iowan Old Style", "Palatino Linotype", Georgia, "Liberation Serif", serif;
  --lamp: #f6c45f;
  --flipped: #ff8672;
  --gain: #7fdcae;
}

/* A control that gets the focus is scrolled clear of the notice that's pinned over the editor. */
:root:has(.pinned .pending) { scroll-padding-bottom: 8rem }

/* The same goes for the warnings at the top of the window, which take two lines each on a phone. */
:root { --warnings: 0rem; scroll-padding-top: var(--warnings) }
:root:has(.save-warnings > *) { --warnings: 3.5rem }
:root:has(.save-warnings > * + *) { --warnings: 7rem }

h1, h2, h3, p { margin: 0 }
h1, h2 { font-family: var(--font-heading); font-weight: 600; letter-spacing: 0 }
h2 { font-size: 1.35rem }
h3 { font-size: .75rem; letter-spacing: .08em; text-transform: uppercase; color: var(--muted-foreground); font-family: var(--font-sans) }

.panel {
  display: flex;
  flex-direction: column;
  gap: .75rem;
  min-width: 0;
  padding: 1rem 1.1rem;
  border: 1px solid var(--border);
  border-radius: 14px;
  background: var(--card);
}

.panel > header { display: flex; flex-wrap: wrap; gap: .5rem; align-items: center; justify-content: space-between }
.ranking { display: grid; gap: .7rem; margin: 0; padding: 0; list-style: none }
.note { color: var(--muted-foreground); font-size: .85rem }

/* A name that the player wrote keeps its spaces, and may be one long word. */
.title, .story, .caution, .tape, .alert { overflow-wrap: anywhere; white-space: pre-wrap }

.gain { color: var(--gain) }
.loss { color: var(--flipped) }

@media (max-width: 30rem) {
  .panel { padding: .8rem .7rem }
}
