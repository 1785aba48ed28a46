.stage {
  --limb: #33263a;
  --headroom: 0.75rem;
  position: relative;
  container-type: size;
  min-width: 0;
  margin-top: var(--headroom);
}

.night { --limb: #b9aed6 }

/* The frame has the view's own shape, and the streets spill out of it on both sides. */
.frame {
  position: absolute;
  bottom: 0;
  left: 50%;
  height: min(100cqh, 100cqw * 700 / 620);
  aspect-ratio: 620 / 700;
  translate: -50%;
}

svg { display: block; width: 100%; height: 100%; overflow: visible }
.camera { transition: scale 0.9s ease-in-out }

/* A bubble that's too tall for the space above the hat overlaps the hat, and stays on screen. */
.airspace {
  position: absolute;
  top: calc(0.25rem - var(--headroom));
  bottom: var(--altitude);
  left: 52%;
  display: flex;
  align-items: safe flex-end;
  transition: bottom 0.6s ease-out;
}

.speech {
  position: relative;
  width: max-content;
  max-width: min(19rem, 46cqw);
  min-width: 4.5rem;
  margin-bottom: 0.5rem;
  padding: 0.55rem 0.9rem;
  border: 2px solid #33263a;
  border-radius: 1rem;
  background: #fff;
  color: #33263a;
  font: italic 600 1.05rem/1.2 var(--font-heading);
  text-align: center;
}

/* This is the bubble's tail. */
.speech::after {
  content: "";
  position: absolute;
  top: 100%;
  left: 2.2rem;
  width: 0.8rem;
  height: 0.8rem;
  border: solid #33263a;
  border-width: 0 2px 2px 0;
  background: inherit;
  translate: 0 -0.32rem;
  rotate: 45deg;
}

/* These have types so that they can ease along with the camera. */
@property --zoom { syntax: "<number>"; inherits: false; initial-value: 1 }
@property --summit { syntax: "<number>"; inherits: false; initial-value: 0 }
@property --depth { syntax: "<length>"; inherits: false; initial-value: 0px }

@variant phone {
  .stage { --headroom: 2rem }
  .speech { padding: 0.3rem 0.5rem; font-size: 0.85rem }

  /* The towers never fill the view's width, so on a phone its sides are left to spill. */
  .night .frame { height: 100cqh }

  /* Until the game ends, the view draws back no further than this scale, at which a letter is 11.5
     pixels. The frame grows to make up for the zoom, and slides down to keep the hats in view. */
  .stage:not(.night) {
    .frame {
      --least-scale: 0.55;
      --height: max(min(100cqh, 100cqw * 700 / 620), 700px * var(--least-scale) / var(--zoom));
      --drop: max(0px, var(--summit) * var(--height) - 90cqh);
      bottom: calc(-1 * var(--drop));
      height: var(--height);
      transition: --zoom 0.9s ease-in-out, --summit 0.9s ease-in-out;
    }

    /* A tower that's far behind is hoisted, so that its top floors don't slide out of view. */
    .hoist, .airspace { --hoist: max(0px, var(--depth) + 4px - 90cqh / var(--least-scale)) }
    .hoist { translate: 0 calc(-1 * var(--hoist)); transition: --depth 0.9s ease-in-out }

    .airspace {
      top: calc(0.25rem - var(--headroom) + max(0px, 100% - var(--drop) - 100cqh));
      bottom: calc(var(--altitude) + var(--hoist) * var(--least-scale));
      left: calc(50% + 2cqw);
    }
  }
}

/* On a short phone that's held upright, the bubble has to overlap the hat. */
@variant short-town {
  .stage:not(.night) { --headroom: 0.5rem }
}
