@import "stet/look";

@palette { color: #ffb02e }

/* The page is always a night sky, since that's what tissue paper glows against. */
:root {
  --night: #1b1233;
  --dusk: #2a1d4a;
  --rim: #4a3a75;
  --cream: #fff3df;
  --haze: #b9aed6;
  --gold: #ffcf6b;
  --alarm: #ff7b6e;
  --radius: 10px;
  --font-heading: "Iowan Old Style", "Palatino Linotype", Palatino, Georgia, serif;
}

:root, .dark {
  --background: var(--night);
  --foreground: var(--cream);
  --card: var(--dusk);
  --popover: var(--dusk);
  --secondary: var(--dusk);
  --accent: var(--rim);
  --muted: var(--dusk);
  --muted-foreground: var(--haze);
  --border: var(--rim);
}

dialog::backdrop { background: #0d081ccc }
