@import "stet/look";

@palette { color: #f4b860 }

:root {
  --night: #10202e;
  --panel: #182d3e;
  --edge: #2c4558;
  --cream: #f6ecd9;
  --mist: #a9bcc8;
  --lamp: #f4b860;
  --ink: #33291f;
  --font-heading: "Iowan Old Style", Palatino, Georgia, "Liberation Serif", serif;
}

body { background: var(--night); color: var(--cream) }

main { display: grid; grid-template-rows: 1fr auto; height: 100dvh }

.stage { position: relative; min-height: 0; overflow: hidden }

/* camera.water_under depends on this fit. */
.cove { position: absolute; width: 100%; height: 100%; object-fit: cover }
