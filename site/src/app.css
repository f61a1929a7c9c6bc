/*
 * The ride on a small phone. Each view's own sheet has its sizes for a narrow screen (700px) and a
 * short one (520px), and these three layouts tighten them further. They're all here because a media
 * query can't be given a name. This sheet comes after the views', and so overrides them.
 */

/* What the three layouts below have in common. */
@media
  (max-width: 700px) and (max-height: 520px) and (orientation: landscape),
  (max-width: 700px) and (max-height: 639px) and (orientation: portrait), (max-width: 359px),
  (max-height: 359px) and (orientation: landscape) {
  :global(.before) { font-size: 0.88rem }
  :global(.current) { font-size: 1.15rem }

  /* Every verdict is as small as one with advice is elsewhere. */
  :global(.mind > .verdict) { padding-block: 3px; font-size: 0.92rem; line-height: 1.2 }
}

/* On its side, a small phone has an upright one's sizes, in the rows of a wide screen. */
@media (max-width: 700px) and (max-height: 520px) and (orientation: landscape) {
  .top { flex-wrap: nowrap; min-height: 42px; padding: 0 }
  .top h1 { font-size: 1rem }
  :global(.route) { order: 0; flex-basis: 0; margin: 0 16px 0 36px }
  .riding main > :global(.compartment) { max-height: none }

  :global(.tags) { grid-template-columns: repeat(6, 1fr); gap: 3px; margin: -40px 3px 0 }
  :global(.tag) { padding-inline: 2px }
  :global(.tag b) { font-size: min(0.88rem, 2.1vw) }
  :global(.tag small) { font-size: min(0.66rem, 1.6vw) }

  :global(.captions) { padding-top: 4px }
  :global(.before), :global(.current) { display: grid; grid-template-columns: 6.2rem 1fr; gap: 0 8px }
  :global(.before) { min-height: 1.3em }
  :global(.before .who) { margin-right: 0 }
  :global(.current) { min-height: 2.2rem; padding-top: 2px }
  :global(.who) { font-size: 0.62rem; text-align: right }

  :global(.pitch-line) { height: 28px }
  :global(.mind) { min-height: 74px }
}

/* Upright, it has less room if the browser's bars are showing, or if it's very narrow. */
@media (max-width: 700px) and (max-height: 639px) and (orientation: portrait), (max-width: 359px) {
  .top { padding: 0 }
  .riding main > :global(.compartment) { min-height: 0 }

  :global(.tags) { gap: 3px; margin-top: 4px }
  :global(.tag) { gap: 2px; padding: 2px }
  :global(.tag b) { font-size: min(0.88rem, 4vw) }

  :global(.captions) { padding-top: 4px }
  :global(.before) { min-height: 2.6em }
  :global(.before .who) { line-height: 1 }
  :global(.current) { min-height: 4.4rem; padding-top: 0 }

  :global(.pitch-line) { height: 24px }
  :global(.mind) { min-height: 104px }
  :global(.thought), :global(.mind > .verdict) { padding-inline: 8px }
  :global(.speak) { width: 5rem; font-size: 1.15rem }
}

/* The narrowest have no room to spare beside the route. */
@media (max-width: 359px) {
  :global(.route) { margin: 0 14px 0 28px }
}

/* On its side with the bars showing, any phone has the least room of all. */
@media (max-height: 359px) and (orientation: landscape) {
  .riding { padding-bottom: 4px }
  .top { min-height: 44px }

  /* The tags lie over this much of it. */
  .riding main > :global(.compartment) { min-height: 44px }

  :global(.captions) { padding-top: 2px }
  :global(.before) { min-height: 1.3em; line-height: 1.3 }
  :global(.current) { min-height: 1.7rem; padding-top: 0 }

  :global(.pitch-line) { height: 20px }
  :global(.mind) { min-height: 57px }
  :global(.thought) { padding-block: 2px 7px }
  :global(.thought q) { font-size: 1.15rem }
  :global(.mind > .verdict) { padding-inline: 12px }
  :global(.mind > .verdict:has(.advice)) { font-size: 0.84rem }
  :global(.speak) { width: 6rem }
}
