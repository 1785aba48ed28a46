.stage {
  --limb: #33263a;
  --headroom: 0.75rem;
  position: relative;
  container-type: size;
  min-width: 0;
  margin-top: var(--headroom);
}

.night { --limb: #b9aed6 }

/* The frame has the view's own shape, and the streets spill out of it on both sides. */
.frame {
  position: absolute;
  bottom: 0;
  left: 50%;
  height: min(100cqh, 100cqw * 700 / 620);
  aspect-ratio: 620 / 700;
  translate: -50%;
}

svg { display: block; width: 100%; height: 100%; overflow: visible }
.camera { transition: scale 0.9s ease-in-out }

/* A bubble that's too tall for the space above the hat overlaps the hat, and stays on screen. */
.airspace {
  position: absolute;
  top: calc(0.25rem - var(--headroom));
  left: 52%;
  display: flex;
  align-items: safe flex-end;
  transition: bottom 0.6s ease-out;
}

.speech {
  position: relative;
  width: max-content;
  max-width: min(19rem, 46cqw);
  min-width: 4.5rem;
  margin-bottom: 0.5rem;
  padding: 0.55rem 0.9rem;
  border: 2px solid #33263a;
  border-radius: 1rem;
  background: #fff;
  color: #33263a;
  font: italic 600 1.05rem/1.2 var(--font-heading);
  text-align: center;
}

/* This is the bubble's tail. */
.speech::after {
  content: "";
  position: absolute;
  top: 100%;
  left: 2.2rem;
  width: 0.8rem;
  height: 0.8rem;
  border: solid #33263a;
  border-width: 0 2px 2px 0;
  background: inherit;
  translate: 0 -0.32rem;
  rotate: 45deg;
}

@media (max-width: 56rem) {
  .stage { --headroom: 2rem }
  .speech { padding: 0.3rem 0.5rem; font-size: 0.85rem }

  /* The towers never fill the view's width, so on a phone its sides are left to spill. */
  .night .frame { height: 100cqh }
}
