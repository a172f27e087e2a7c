:root {
  --font-heading: "Iowan Old Style", "Palatino Linotype", Palatino, Georgia, serif;
  --radius: 12px;
  --honey: #ffc93c;
  --stop: #d9203c;
  --cream: #fff4d9;
  --faint: #cbc5a5;
  --panel: #1f3024;
  --line: #3b5040;

  /* The game can't scroll, so its words follow a font of over 16px only as far as the window has
     room. Every other size in rems comes from this one. The limit passes 16px at 800 by 720. */
  --font-limit: min(100dvh / 45, 100vw / 50);
  font-size: min(1rem, max(16px, var(--font-limit)));
}

body {
  background: #132018 radial-gradient(ellipse at 35% 0%, #29432d, #132018 75%) fixed;
  color: var(--cream);
}

/* The swarm's column is as large as the window allows, and the aside is sized to match. The swarm
   fills its column, unless that would push the coach out of the window. small-screens.css has the
   other two layouts. */
main {
  --header-height: 64px;
  --gutter: 16px;
  --height-below-header: calc(100dvh - var(--header-height) - var(--gutter));
  --coach-height: max(28px, 1.75rem);

  /* The two columns have the window's width, less their gutter and 20px at each side. */
  --both-columns: calc(100vw - var(--gutter) - 2 * 20px);
  --narrowest-aside: 280px;
  --aside-width: max(var(--stage-column) * 0.62, var(--narrowest-aside));

  /* It leaves 8px to spare below it. An aside of 0.62 of it leaves it 0.61 of the two. */
  --stage-column: min(
    var(--height-below-header) - 8px,
    var(--both-columns) * 0.61,
    var(--both-columns) - var(--narrowest-aside)
  );
  --stage-width: min(var(--stage-column), var(--height-below-header) - var(--coach-height));

  display: grid;
  grid-template-columns: var(--stage-column) var(--aside-width);
  grid-template-rows: var(--header-height) auto;
  column-gap: var(--gutter);
  place-content: center;
  min-height: 100dvh;
  padding-bottom: var(--gutter);
  background: none;
  color: var(--cream);
}

main > header {
  grid-column: 1 / -1;
  display: flex;
  align-items: center;
  gap: 12px;
}

h1 {
  margin: 0 auto 0 0;
  color: var(--honey);
  font-size: clamp(1.15rem, 2.4vw, 1.9rem);
}

/* A day's button below is 51px high at the usual font, and grows with it up to the tallest. The
   upright layout has to know that in advance, and allows the row a pixel more. */
main {
  --tallest-day: 60px;
  --days-height: clamp(52px, 3.25rem, var(--tallest-day) + 1px);
}

/* The days squeeze together to stay in one row. */
.days {
  display: grid;
  grid-auto-columns: minmax(34px, 46px);
  grid-auto-flow: column;
  gap: clamp(2px, 0.4vw, 6px);
}

.days button {
  display: grid;
  justify-items: center;
  min-width: 0;
  max-height: var(--tallest-day);
  padding: 3px 0 6px;
  border: 1px solid var(--line);
  border-radius: 10px;
  background: var(--panel);
  font-weight: 700;
  text-align: center;
}

.days button:hover { border-color: var(--faint) }
.days button[aria-current="true"] { border-color: var(--honey); color: var(--honey) }
.days .stars { font-size: 10px }

.tools { display: flex }
.tools button { width: min(var(--control-height), 44px); min-height: min(var(--control-height), 44px) }
.tools button[aria-pressed] { background: none }
.tools button:enabled { color: var(--cream) }
.tools svg { width: 20px; height: 20px }
