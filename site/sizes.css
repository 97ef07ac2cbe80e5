/* The sizes of window. Any style sheet asks for one by its name, as in `@variant tiny { … }`, and
   the build writes in the query. A window can be of several sizes, so each sheet lists them with
   the smaller ones later. test/room.mjs tries both sides of every limit here.

   Upright means `orientation: portrait`, which includes square. Such a window also has the tall
   picture if it's high enough. A style sheet can't choose that, so src/layout.stet does. */

/* Only Tailwind can name a query. This turns it on without its styles or classes, and the look
   overrides the few variables that it brings. */
@import "tailwindcss/theme" layer(theme);

/* Less than a large screen, so the middle of the sky may be taken by the steps or the chord. */
@custom-variant modest { @media (max-width: 1160px), (max-height: 700px) { @slot } }

/* Too narrow for the chord's name between the title and the goal, but not short. */
@custom-variant narrow { @media (max-width: 1160px) and (min-height: 481px) { @slot } }

/* A tablet or less, where the dock has no room for a third column. */
@custom-variant tablet { @media (max-width: 1000px), (max-height: 480px) { @slot } }

/* A phone either way up, or less, where words and buttons are smaller. */
@custom-variant phone { @media (max-width: 760px), (max-height: 480px) { @slot } }

/* An upright phone, where the dock is one column. */
@custom-variant upright-phone { @media (max-width: 760px) and (orientation: portrait) { @slot } }

/* Upright, and so low that the friends stand just under the top buttons. */
@custom-variant low-upright { @media (max-height: 619px) and (orientation: portrait) { @slot } }

/* So slim that the buttons at the two top corners nearly meet. */
@custom-variant slim { @media (max-width: 359px) { @slot } }

/* No higher than a phone on its side, so that the picture needs all the height that it can get. */
@custom-variant short { @media (max-height: 480px) { @slot } }

/* Smaller than a phone's, as zoom may leave it. That's under 320 high, or under 568 wide unless
   it's upright and at least 540 high. */
@custom-variant tiny {
  @media (max-height: 319px), (max-width: 567px) and (max-height: 539px), (max-width: 567px) and (orientation: landscape) { @slot }
}
