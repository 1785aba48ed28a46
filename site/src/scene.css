.stage { --limb: #33263a; position: relative; container-type: size; min-width: 0 }
.night { --limb: #b9aed6 }

/* The frame has the view's own shape, and the streets spill out of it on both sides. */
.frame {
  position: absolute;
  bottom: 0;
  left: 50%;
  height: min(100cqh, 100cqw * 700 / 620);
  aspect-ratio: 620 / 700;
  translate: -50%;
}

svg { display: block; width: 100%; height: 100%; overflow: visible }
.camera { transition: scale 0.9s ease-in-out }
