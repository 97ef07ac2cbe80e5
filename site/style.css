@import "stet/look";

@palette { color: #8a63e8 }

:root {
  --night: #171233;
  --panel: #261f4b;
  --panel-lit: #372d66;
  --glass: rgb(38 31 75 / 0.72);
  --cream: #fff1d6;
  --sharp: #ffb35c;
  --flat: #7cc4ff;
  --dim: #b9addb;
  --font-heading: "Iowan Old Style", "Palatino Linotype", Palatino, Georgia, serif;
}

body { margin: 0; background: var(--night) }

main {
  position: relative;
  display: grid;
  grid-template: minmax(0, 1fr) auto / minmax(0, 1fr);
  height: 100dvh;
  color: var(--cream);
  background: var(--night);
}

.dock {
  display: grid;
  grid-template-columns: minmax(0, 3fr) minmax(0, 4.4fr) minmax(0, 2.4fr);
  gap: 8px 28px;
  align-items: start;
  box-sizing: border-box;
  width: 100%;
  max-width: 1280px;
  margin: 0 auto;
  padding: 10px 24px 16px;
}

.coach {
  grid-column: 1 / -1;
  margin: 0 0 4px;
  font: 1.2rem / 1.3 var(--font-heading);
  text-align: center;
}
.coach.ready { color: #b6ff9e }
