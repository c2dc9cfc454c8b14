/* Which layout a window gets. Every rule that asks about the window's size is in this file.

     large      over 52rem wide and over 40rem high         the panel is beside the slab, and only it scrolls
     sideways   any other that's wider than it's high,      the slab fills the left, and the controls scroll on the right
                and at least 480px wide
     upright    all the rest                                the slab sticks to the top, and the controls scroll under it

   The two outer queries below are opposites, and so are the two inside the second, so change each
   pair together. src/layout.stet reads the large layout's width from its query, and test/in_sight.py
   tries both sides of every size that a query names. README.md gives the sizes in pixels, and
   src/layout.tests checks where the layouts meet. */

/* What all three start from. */

.kitchen {
  display: grid;
  grid-template: auto minmax(0, 1fr) / minmax(0, 1fr);
  gap: 1rem;
  max-width: 80rem;
  min-height: 100dvh;
  margin-inline: auto;
  padding: 1rem 1.5rem;
}

.masthead h1 { font-size: clamp(1.05rem, 2.4vw, 1.7rem) }
.servings a { padding: 0.4rem 1rem }
main { display: grid; grid-template-columns: minmax(0, 1fr) 21.5rem; gap: 1.5rem }
.counter { display: grid; grid-template: auto minmax(0, 1fr) auto / minmax(0, 1fr); gap: 0.4rem }
.stage { display: contents }
.tray { border-width: 10px; border-radius: 28px }
.panel { padding: 1rem 1.15rem }

/* Large. */
@media (width > 52rem) and (height > 40rem) {
  .kitchen { height: 100dvh }
  .panel { overflow-y: auto }

  /* A wider one would reach across to the slab. */
  [role="tooltip"] { max-width: 13rem }
}

/* Sideways or upright. */
@media (width <= 52rem) or (height <= 40rem) {
  .kitchen { gap: 0.5rem; padding: 0.5rem }
  .servings { order: 1; width: 100% }
  .servings a { padding-inline: 0 }
  main, .counter { display: contents }
  .stage { display: grid; grid-template: minmax(0, 1fr) auto / minmax(0, 1fr); gap: 0.5rem }
  .tray { border-width: 5px; border-radius: 22px }
  .counter .tools { margin-left: auto }
  .panel { padding-inline: 0.6rem }

  /* Sideways. The least width is in pixels, since a larger font leaves even less height for the upright layout. */
  @media (orientation: landscape) and (width >= 480px) {
    .kitchen { grid-template: auto auto 1fr / minmax(0, 1fr) min(24rem, 53%) }
    .stage { position: sticky; top: 0.5rem; grid-area: 1 / 1 / -1; height: calc(100dvh - 1rem) }
    .masthead h1 { font-size: 1.05rem }
    .spare-words { display: none }

    /* A wider one would reach across to the slab. */
    [role="tooltip"] { max-width: 8.5rem }
  }

  /* Upright. */
  @media (orientation: portrait) or (width < 480px) {
    .kitchen { display: flex; flex-direction: column }
    .counter > header, .panel { order: 1 }

    /* The stage leaves 21rem for the controls, but not at the cost of a Giant's 24-pixel squares.
       It always leaves room for the masthead. */
    main { --stage-height: min(var(--slab-shape) * 96vw + 6rem, max(100svh - 21rem, 26.25rem), 100svh - var(--masthead-room, 7rem)) }

    /* With a large font, the masthead wraps. */
    @media (width < 20rem) { main { --masthead-room: 10.5rem } }

    /* Only a tablet has room for them. */
    @media (width <= 48rem) { .spare-words { display: none } }

    .stage {
      position: sticky;
      top: 0;
      z-index: 3;
      height: var(--stage-height);
      margin: -0.5rem;
      padding: 0.5rem;
      background: var(--tablecloth);
    }

    /* A control that gets the focus comes out from under the stage. */
    :is(.counter > header, .panel) * { scroll-margin-top: calc(var(--stage-height) + 0.5rem) }
  }
}

/* The message line has three sizes of its own, which go by how much room its words have and not by
   the layout. Its height is fixed so that the slab doesn't move under the pointer when they change. */

.status-line { gap: 1rem; height: 3.75rem; padding-inline: 1rem }
.status-line p { font-size: 0.98rem }

/* In a smaller window, a message has smaller letters and more lines. */
@media (width <= 64rem) or (height <= 32rem) {
  .status-line { container-type: inline-size; gap: 0.5rem; height: 4.5rem; padding-inline: 0.75rem }
  .status-line p { font-size: clamp(0.75rem, 4.5cqi, 0.85rem) }
  .tally { width: 3.4rem; font-size: 0.8rem }
}

/* In the narrowest sideways windows it needs more still, if there's the height to spare. */
@media (orientation: landscape) and (480px <= width < 568px) and (height >= 320px) {
  .status-line { height: 7rem }
}
