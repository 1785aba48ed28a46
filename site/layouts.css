/* Every size at which the page changes is named here. A view's own sheet uses a name as in
   `@variant phone { … }`, which the build turns into the plain media query. That's a feature of
   Tailwind's. These two lines turn it on, with none of Tailwind's classes, resets or variables. */
@import "tailwindcss/theme.css" layer(theme);
@theme { --*: initial }

/* There are four layouts. Each of the last three adds its rules to those of the one before.

     Layout           The towers are        The advice is      For example
     (none)           beside the controls   below the draft    1280 by 800
     phone            above them            below the draft    390 by 700
     short-phone      above them            beside the draft   360 by 553
     sideways-phone   beside them           beside the draft   568 by 300

   A media query can't use a variable, so change each of these in every line that has it.

     56rem     896px   A wider window has over 28rem for the town, beside the panel and its margin.
     30rem     480px   A window this low is taken for a sideways phone, however wide it is.
     43.7rem   699px   This is just under 700, so that 390 by 700 keeps the full controls.
     34.5rem   552px   This is just under 553, the height of the shortest upright phone.
     35.5rem   568px   This is the width of the narrowest sideways phone.

   src/phone.tests tries a size on each side of each of them. */
@custom-variant phone {
  @media (max-width: 56rem), (max-height: 30rem) { @slot; }
}

@custom-variant short-phone {
  @media (max-width: 56rem) and (max-height: 43.7rem), (max-height: 30rem) { @slot; }
}

@custom-variant sideways-phone {
  @media (min-width: 35.5rem) and (max-height: 30rem), (35.5rem <= width <= 56rem) and (max-height: 34.5rem) { @slot; }
}

/* The rest aren't layouts. Each fits one or two parts, and so has bounds of its own. */

/* These are the two halves of `phone`. A narrow window has no moon and smaller advice, and a low
   one has a wider logbook. */
@custom-variant narrow {
  @media (max-width: 56rem) { @slot; }
}

@custom-variant low {
  @media (max-height: 30rem) { @slot; }
}

/* This covers every phone, and a laptop's window too if it's no higher than 46rem. With full-size
   tiles the panel is about 43.5rem high, and it has a margin of 1rem above and below. */
@custom-variant small-tiles {
  @media (max-width: 56rem), (max-height: 46rem) { @slot; }
}

/* The town is above the controls, with little height. It starts where `sideways-phone` stops, and
   goes on past `short-phone`, since the full controls leave a phone that's 700 high only 230 pixels
   for the town. Its 46rem needn't match the one above. */
@custom-variant short-town {
  @media (max-width: 56rem) and (34.5rem < height <= 46rem) { @slot; }
}

/* The title's line has no width left for the badge. A sideways phone's panel takes 64% of the
   window, up to 28rem, so it's under its full width below about 44rem. */
@custom-variant narrow-title {
  @media (max-width: 44rem) { @slot; }
}

/* The panel is at its narrowest, which is up to 24rem upright, or 64% of 40rem sideways. */
@custom-variant narrow-scores {
  @media (max-width: 24rem), (max-width: 40rem) and (max-height: 34.5rem) { @slot; }
}

/* The logbook is 34rem wide in src/logbook_sheet.css, so here it fills the window. */
@custom-variant narrow-logbook {
  @media (max-width: 34rem) { @slot; }
}
