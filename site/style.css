@import "stet/look";

@palette { color: #d9a94e; gray: warm }

:root {
  --font-heading: "Iowan Old Style", "Palatino Linotype", Palatino, Georgia, "Liberation Serif", serif;
  --gold: #e6bb66;
  --cream: #f8ecd4;
  --panel: #2a1a1c;
  --edge: #4a3030;
}

body { background: radial-gradient(120% 80% at 35% 0, #35191d, #170e10 70%) no-repeat #170e10 }

.page { max-width: 84rem; margin: 0 auto; padding: 0.9rem 1.25rem 2.5rem; background: none }

.page > header {
  display: flex;
  flex-wrap: wrap;
  align-items: center;
  gap: 0.5rem 0.75rem;
  margin-bottom: 0.75rem;
}

hgroup { display: flex; flex-wrap: wrap; align-items: baseline; gap: 0 1rem; margin-right: auto }
h1 { font-size: 1.65rem; font-style: italic; color: var(--gold) }
.vitals { font-variant-numeric: tabular-nums }

/* The stage */

.stage { position: relative; overflow: hidden; border-radius: 12px 12px 0 0 }
.stage canvas { display: block; width: 100%; height: auto }
#scene { position: absolute; inset: 0 }
