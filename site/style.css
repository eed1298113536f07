@import "stet/look";

/* Blueprint blue. Red, amber and violet are kept for gaps, overlaps and guesswork. */
@palette { color: #1d4e89; gray: cool }

:root {
  --radius: 6px;
  --blueprint: #17406f;
  --gap-row: light-dark(#fff6f5, #2a1716);
  --overlap-row: light-dark(#fffaec, #272010);
}

/* Each kind of coverage has one color throughout. */
.gap { --tone: light-dark(#b42318, #ff9a8f); --tint: light-dark(#fdecea, #421d1a) }
.overlap { --tone: light-dark(#935500, #f7bd5a); --tint: light-dark(#fff3d6, #3d2d0e) }
.guessed { --tone: light-dark(#6338b8, #c3abff); --tint: light-dark(#f1ebfd, #2d2347) }
.acknowledged { --tone: light-dark(#6b5d45, #cfc0a3); --tint: light-dark(#f1ede4, #302b22) }
.covered { --tone: light-dark(#13704a, #72d6a5); --tint: light-dark(#e6f5ed, #143325) }

.gap, .acknowledged, .covered { --fill: var(--tone); --on-fill: var(--card) }
.overlap { --fill: #f7b731; --on-fill: #3d2500 }

.badge:is(.gap, .overlap, .acknowledged, .guessed, .covered) { color: var(--tone); background: var(--tint) }
.badges { display: inline-flex; flex-wrap: wrap; gap: 0.25rem }

/* A name, with its details in small type under it. */
.titled { display: grid; min-width: 0; overflow-wrap: anywhere }
.titled > strong, .titled > a { font-weight: 600 }
.titled > small { color: var(--muted-foreground) }

/* Notes, a basis or a reason, as typed. Stet's dialogs, tooltips and messages may quote one too. */
.remark, dialog p, [role=tooltip], .field-error { white-space: pre-wrap; overflow-wrap: anywhere }

.columns.top { align-items: start }
.labeled { display: grid; gap: 0.375rem }
.search { max-width: 20rem }
.short-form { max-width: 28rem }
.bid-header { flex-wrap: nowrap; align-items: start }
.bid-header > hgroup { overflow-wrap: anywhere }
.bid-header p { --gap: 0.25rem 1rem }
.form-buttons > .end { margin-inline-start: auto }
textarea.tall { min-height: 8rem }

/* A tab that had scrolled out of sight would be missed, so on a phone a bid's tabs share the width. */
@media (max-width: 30rem) {
  [role=tablist] { gap: 0 }
  [role=tab] { flex: 1 0 auto; justify-content: center; height: auto; padding: 0.4rem 0.125rem; font-size: min(0.875rem, 3.9vw) }
  [role=tab] > .two-words { width: min-content; line-height: 1.15; white-space: normal }
}

/* A line across the page, with an icon, a sentence and perhaps a button. */
.notice { display: flex; align-items: center; gap: 0.75rem }
.notice > svg { flex: none }
.notice > p { flex: 1; max-width: none; overflow-wrap: anywhere }

/* What has the focus mustn't be hidden behind a bid's figures, which stay at the top. */
:root:has(.figures) { scroll-padding-top: 13.5rem }

@media screen {
  .paper-only { display: none !important }
}

@media print {
  .screen-only { display: none !important }
}

/* Signing in, on drafting paper */
.welcome {
  --line: color-mix(in oklab, var(--primary) 9%, transparent);
  display: grid;
  place-items: center;
  min-height: 100dvh;
  padding: 1rem;
  background:
    linear-gradient(var(--line) 1px, transparent 0) 0 0 / 1.5rem 1.5rem,
    linear-gradient(90deg, var(--line) 1px, transparent 0) 0 0 / 1.5rem 1.5rem;
}

.sign-in { width: 100%; max-width: 24rem; margin-inline: auto }
.sign-in h1 { display: flex; align-items: center; gap: 0.6rem }
.sign-in h1 > svg { box-sizing: content-box; padding: 0.4rem; border-radius: var(--radius); color: white; background: var(--blueprint) }
.signed-out { visibility: hidden }
.sign-in-again { width: 26rem; border: 0; background: none; box-shadow: none }
.sign-in-again[open] { display: grid; gap: 1rem }
.sign-in-again > .row { order: -1 }
.sign-in-again::backdrop { background: var(--background) }
