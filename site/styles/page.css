:root {
  --font-heading: "Iowan Old Style", "Palatino Linotype", Palatino, Georgia, serif;
  --radius: 12px;
  --honey: #ffc93c;
  --stop: #d9203c;
  --cream: #fff4d9;
  --faint: #cbc5a5;
  --panel: #1f3024;
  --line: #3b5040;

  /* The game can't scroll, so its words follow a font of over 16px only as far as the window has
     room. Every other size in rems comes from this one. */
  --room-for-words: min(100dvh / 45, 100vw / 50);
  font-size: min(1rem, max(16px, var(--room-for-words)));
}

body {
  background: #132018 radial-gradient(ellipse at 35% 0%, #29432d, #132018 75%) fixed;
  color: var(--cream);
}

/* The swarm's column is as large as the window allows, and the map's is sized to match. The swarm
   fills its own, unless that would push the coach out of the window. */
main {
  --column: min(100dvh - 88px, (100vw - 56px) * 0.61, 100vw - 336px);
  --side: max(var(--column) * 0.62, 280px);
  --coach-room: max(28px, 1.75rem);
  --stage: min(var(--column), 100dvh - 80px - var(--coach-room));
  display: grid;
  grid-template-columns: var(--column) var(--side);
  grid-template-rows: 64px auto;
  column-gap: 16px;
  place-content: center;
  min-height: 100dvh;
  padding-bottom: 16px;
  background: none;
  color: var(--cream);
}

main > header {
  grid-column: 1 / -1;
  display: flex;
  align-items: center;
  gap: 12px;
}

h1 {
  margin: 0 auto 0 0;
  color: var(--honey);
  font-size: clamp(1.15rem, 2.4vw, 1.9rem);
}

/* The days squeeze together to stay in one row. */
.days {
  display: grid;
  grid-auto-columns: minmax(34px, 46px);
  grid-auto-flow: column;
  gap: clamp(2px, 0.4vw, 6px);
}

.days button {
  display: grid;
  justify-items: center;
  min-width: 0;
  max-height: 60px;
  padding: 3px 0 6px;
  border: 1px solid var(--line);
  border-radius: 10px;
  background: var(--panel);
  font-weight: 700;
  text-align: center;
}

.days button:hover { border-color: var(--faint) }
.days button[aria-current="true"] { border-color: var(--honey); color: var(--honey) }
.days .stars { font-size: 10px }

.tools { display: flex }
.tools button { width: min(var(--control-height), 44px); min-height: min(var(--control-height), 44px) }
.tools button[aria-pressed] { background: none }
.tools button:enabled { color: var(--cream) }
.tools svg { width: 20px; height: 20px }
