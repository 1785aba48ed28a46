.stage { --limb: #33263a; position: relative; container-type: size; min-width: 0 }
.night { --limb: #b9aed6 }

/* The frame has the view's own shape, and the streets spill out of it on both sides. */
.frame {
  position: absolute;
  bottom: 0;
  left: 50%;
  height: min(100cqh, 100cqw * 700 / 620);
  aspect-ratio: 620 / 700;
  translate: -50%;
}

svg { display: block; width: 100%; height: 100%; overflow: visible }
.camera { transition: scale 0.9s ease-in-out }

.speech {
  position: absolute;
  left: 52%;
  width: max-content;
  max-width: min(19rem, 46cqw);
  min-width: 4.5rem;
  margin-bottom: 0.5rem;
  padding: 0.55rem 0.9rem;
  border: 2px solid #33263a;
  border-radius: 1rem;
  background: #fff;
  color: #33263a;
  font: italic 600 1.05rem/1.2 var(--font-heading);
  text-align: center;
  transition: bottom 0.6s ease-out;
}

/* This is the bubble's tail. */
.speech::after {
  content: "";
  position: absolute;
  top: 100%;
  left: 2.2rem;
  width: 0.8rem;
  height: 0.8rem;
  border: solid #33263a;
  border-width: 0 2px 2px 0;
  background: inherit;
  translate: 0 -0.32rem;
  rotate: 45deg;
}
