@import "stet/look";

@palette { color: #8a63e8 }

:root {
  --night: #171233;
  --cream: #fff1d6;
  --font-heading: "Iowan Old Style", "Palatino Linotype", Palatino, Georgia, serif;
}

body { margin: 0; background: var(--night) }

main {
  position: relative;
  display: grid;
  grid-template: minmax(0, 1fr) auto / minmax(0, 1fr);
  height: 100dvh;
  color: var(--cream);
}
