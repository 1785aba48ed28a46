/* The town fills the window, and the panel floats over its right side. */
.outdoors { position: fixed; inset: 0; display: grid; padding-right: calc(var(--panel-width) + 2rem); overflow: hidden }

main {
  --panel-width: 26rem;
  display: grid;
  place-items: center end;
  min-height: 100dvh;
  padding: 1rem 2rem;
  outline: none;
}

.panel {
  position: relative;
  display: flex;
  flex-direction: column;
  gap: 1.1rem;
  width: var(--panel-width);
  padding: 1.5rem;
  border-radius: 20px;
  background: var(--paper);
  box-shadow: 0 1rem 3rem #2a1e4040;
  color: var(--ink);
}

/* This is above the town, and stays there when the page scrolls. */
.shortfall {
  position: fixed;
  inset: 0.75rem calc(var(--panel-width) + 2rem) auto 0;
  z-index: 1;
  width: fit-content;
  margin-inline: auto;
  padding: 0.4rem 1rem;
  border-radius: var(--radius);
  background: var(--paper);
  color: var(--costly);
  font-weight: 600;
  text-align: center;
}

.shortfall + .outdoors { padding-top: 3rem }

h1 { font: italic 700 2rem/1.15 var(--font-heading) }
.title { display: flex; flex-wrap: wrap; align-items: center; gap: 0 0.5rem }
header p { margin-top: 0.4rem; color: var(--faint-ink) }
nav { display: flex; gap: 0.15rem; margin: 0.5rem -0.5rem -0.4rem }

/* On a phone, the town is above the controls, and takes whatever height they leave. Its least
   height is part of --other-rows in builder.css. */
@variant phone {
  main { display: flex; flex-direction: column; align-items: stretch; padding: 0; background: var(--paper) }
  .outdoors { position: relative; flex: 1; min-height: 12rem; padding: 0 }
  .finished .outdoors { min-height: 36rem }
  .shortfall { position: sticky; inset: 0 0 auto; width: auto; margin: 0; padding: 0.25rem; border-radius: 0; font-size: 0.75rem; line-height: 1.15 }
  .shortfall + .outdoors { padding-top: 0 }

  .panel {
    align-self: center;
    gap: 0.5rem;
    width: min(100%, 30rem);
    padding: 0.4rem 0.75rem 0.45rem;
    box-shadow: none;
  }

  .masthead { display: flex; align-items: center; justify-content: space-between }
  h1 { font-size: 1.35rem }
  header p { display: none }
  nav { gap: 0; margin: 0 -0.3rem 0 0 }

  /* With its label beneath its icon, each button still fits on the title's line. */
  nav button { flex-direction: column; gap: 0.1rem; padding: 0 0.3rem; font-size: 0.7rem; line-height: 1; white-space: nowrap }
}

/* With no width left beside the title, the badge goes beneath it, and adds no height. */
@variant narrow-title {
  .title { flex-direction: column; align-items: start; margin-block: -0.25rem }
  h1 { font-size: 1.2rem; line-height: 1.1 }
  .practice { padding-block: 0; font-size: 0.7rem; line-height: 1.2 }
}

/* A short phone can't spare the look's 44 pixels for each button. */
@variant short-phone {
  .panel { gap: 0.3rem; padding-block: 0.15rem 0.35rem }
  nav button { min-height: 2rem }
}

/* A phone that's held sideways has no height to spare, so there the town is beside the controls. */
@variant sideways-phone {
  main { --panel-width: min(28rem, 64vw); justify-content: center }
  .outdoors, .finished .outdoors { position: fixed; right: var(--panel-width); min-height: 0 }
  .shortfall { position: fixed; right: var(--panel-width) }
  .shortfall + .outdoors { padding-top: 2.25rem }
  .panel { align-self: end; width: var(--panel-width); padding-inline: 0.6rem }
}
