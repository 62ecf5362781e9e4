@import "stet/look";

@palette { color: #808080; gray: neutral; buttons: ink }

:root {
  --font-sans: Georgia, "Liberation Serif", "Times New Roman", serif;
  --font-heading: var(--font-sans);
  --radius: 2px;
  --paper: #f2f2f2;
  --ink: #0d0d0d;
  --tomato: #e22b16;
}

.cinema {
  position: fixed;
  inset: 0;
  overflow: hidden;
  background: var(--ink);
  color: var(--paper);
}

.deck {
  display: block;
  width: 100%;
  height: 100%;
  touch-action: none;
  user-select: none;
}

.vignette {
  position: absolute;
  inset: 0;
  background: radial-gradient(ellipse at 50% 55%, transparent 58%, #0009 105%);
  pointer-events: none;
}

.cinema:focus-visible { outline: none }
.soup { color: var(--tomato) }

/* Every panel is framed like a title card. */

.ornate {
  padding: 2.2rem 2.4rem;
  background:
    radial-gradient(circle at 14px 14px, var(--paper) 4px, transparent 5px),
    radial-gradient(circle at calc(100% - 14px) 14px, var(--paper) 4px, transparent 5px),
    radial-gradient(circle at 14px calc(100% - 14px), var(--paper) 4px, transparent 5px),
    radial-gradient(circle at calc(100% - 14px) calc(100% - 14px), var(--paper) 4px, transparent 5px),
    var(--ink);
  border: 4px double #cfcfcf;
  box-shadow: 0 0 0 8px var(--ink), 0 10px 40px 8px #0008;
  color: var(--paper);
  text-align: center;
}

hgroup p, .programme small, .tally dt {
  color: #b5b5b5;
  font-size: 0.72rem;
  letter-spacing: 0.14em;
  text-transform: uppercase;
}

h1, h2 { font-weight: normal; font-style: italic }
h2 { font-size: 2rem; line-height: 1.15 }

.choices { display: grid; grid-template-columns: 1fr 1fr; gap: 0.5rem }
.choices button { white-space: normal }

/* The opening titles. */

.titles {
  position: absolute;
  top: 50%;
  left: 1.5rem;
  translate: 0 -50%;
  display: grid;
  grid-auto-rows: minmax(max-content, auto);
  gap: 1.1rem;
  width: 27rem;
  max-height: calc(100% - 2rem);
  overflow-y: auto;
}

.cinema:has(.titles) .deck { width: calc(100% - 30rem); margin-left: auto }

.titles h1 { font-size: 2.6rem; line-height: 1.05 }
.titles h1 .soup { display: block; font-size: 2.3em; font-weight: bold }
.titles h1 small { display: block; margin-top: 0.4rem; color: inherit; font-size: 0.5em }
.titles > p { font-size: 1rem }
.extras { display: flex; flex-wrap: wrap; align-items: center; justify-content: space-evenly; gap: 0.4rem }
.extras .link { color: var(--paper); text-decoration: underline }

.programme { display: grid; gap: 0.4rem; margin: 0; padding: 0; list-style: none }

.programme button {
  display: grid;
  grid-template-columns: 1fr auto auto;
  align-items: center;
  gap: 0;
  width: 100%;
  padding: 0.5rem 0.8rem;
  border: 1px solid #555;
  text-align: left;
}

.programme button:is(:hover, :focus) { border-color: var(--paper); background: #2b2b2b }
.programme small { grid-column: 1 / -1; letter-spacing: 0.06em }
.programme strong { font-size: 1.2rem; font-style: italic; font-weight: normal }
.programme .best-time { margin-inline: 0.3rem; font-size: 0.85rem; font-variant-numeric: lining-nums }

/* The charters share the titles' frame. */

.chooser { align-content: safe center; font-variant-numeric: lining-nums }
.stepper { display: grid; grid-template-columns: 3.5rem 6rem 3.5rem; justify-content: center; gap: 0.5rem }
.stepper > * { width: 100%; height: 44px; touch-action: manipulation }
.stepper input { font-size: max(1.5rem, 16px); text-align: center }

/* This keeps its height, so that the buttons stay under a finger that's stepping. */
.particulars { display: grid; align-content: center; gap: 0.5rem; min-height: 8rem }
.particulars h2 { font-size: 1.5rem }
.particulars p { margin: 0; font-size: 1rem }

/* Under way. */

.tally {
  position: absolute;
  top: 1rem;
  left: 1rem;
  display: flex;
  gap: 1.1rem;
  margin: 0;
  padding: 0.5rem 0.9rem;
  background: var(--ink);
  text-align: center;
  pointer-events: none;
}

.tally div { display: block }
.tally dt { letter-spacing: 0.04em }
.tally dd { margin: 0; font-size: 1.5rem; font-weight: bold; font-variant-numeric: lining-nums tabular-nums }

.toolbar { position: absolute; top: 1rem; right: 1rem; display: flex; gap: 0.4rem }
.toolbar button { background: var(--ink) }
.take-over { position: absolute; right: 1rem; bottom: 1rem }

.joystick {
  position: absolute;
  padding: 30px;
  border: 2px solid var(--paper);
  border-radius: 50%;
  background: #0004;
  translate: -50% -50%;
  pointer-events: none;
}

.joystick div { width: 40px; height: 40px; border-radius: 50%; background: var(--paper) }

/* If the interval runs out of room, it's the advice that scrolls, and never the buttons. */
.interval[open] { display: flex; flex-direction: column }
.interval hgroup { margin-bottom: 0 }
.interval .advice { overflow-y: auto }

.advice { display: grid; grid-template-columns: auto 1fr; gap: 0.5rem 0.8rem; margin: 1.2rem 0; font-size: 1rem; text-align: left }
.advice dt { color: inherit; font-style: italic; font-weight: bold }
.advice dd { margin: 0 }

/* Title cards hang in the sky, where they hide nothing that matters. */

.title-card, .prompter { position: absolute; left: 50%; translate: -50% 0; pointer-events: none }
.title-card { top: 1.5rem; width: min(30rem, 100% - 3rem) }

.title-card p {
  padding: 1.2rem 2rem;
  font-size: 1.45rem;
  font-style: italic;
  line-height: 1.25;
  text-wrap: balance;
}

.prompter { bottom: 16%; max-width: calc(100% - 2rem) }
.reminder { max-width: 100%; margin: 0.9rem auto 0 }

.prompter, .reminder {
  width: max-content;
  padding: 0.4rem 1rem;
  border: 2px solid var(--ink);
  background: var(--paper);
  color: var(--ink);
  font-size: 1.15rem;
  text-align: center;
}

.prompter kbd { padding: 0.1em 0.4em; background: var(--ink); color: var(--paper); font-size: 1em }

@media (orientation: landscape) {
  .prompter { left: 1rem; bottom: 1.5vh; max-width: calc(50% - 12vh - 2rem); translate: none }
}

/* The photograph. */

.closing {
  display: grid;
  grid-template-columns: minmax(0, 125vh) 23rem;
  align-items: center;
  justify-content: center;
  gap: 2.2rem;
  height: 100%;
  padding: 1.5rem 2rem;
  overflow-y: auto;
  background: radial-gradient(#3a3a3a, #111);
}

/* It sticks, so that a card that is taller than the window leaves it in sight. */
#photograph { position: sticky; bottom: 0; justify-self: center; width: min(100%, 125vh); box-shadow: 0 12px 40px #000 }

.verdict { display: grid; gap: 1.1rem; padding-inline: 1.7rem }
.verdict h2 { margin-top: 0.3rem; font-size: 1.8rem }
.stars { margin: 0; padding: 0; color: #949494; font-size: 1.1rem; list-style: none; text-align: left }
.stars .earned { color: var(--paper) }
.hungry, .faster { font-style: italic }
.faster { font-size: 1.2rem }

.dues { display: grid; gap: 0.5rem; padding-block: 0.6rem; border-block: 1px solid #777 }
.dues p { margin: 0; font-style: italic; line-height: 1.25; text-wrap: balance }

.race { display: flex; justify-content: space-around; gap: 0.6rem; margin: 0 }
.race div { display: block }
.race dd { margin: 0; font-size: 1.3rem; font-variant-numeric: lining-nums tabular-nums }

.account { display: grid; grid-template-columns: 1fr auto; gap: 0.2rem 0; margin: 0; font-size: 1rem; text-align: left }
.account dt, .advice dt { font-size: inherit }
.account dd { margin: 0; font-variant-numeric: lining-nums tabular-nums; text-align: right }
.account > :nth-last-child(-n + 2) { padding-top: 0.2rem; border-top: 1px solid #777; color: var(--paper) }
.choices > :last-child:nth-child(odd) { grid-column: 1 / -1 }

/* A photograph that the player has asked for doesn't keep them waiting. */
@media (prefers-reduced-motion: no-preference) {
  #photograph.fades-in { animation: develop 1.4s ease-out }
}

@keyframes develop {
  from { filter: contrast(0) brightness(2) }
}

/* Smaller screens. */

@media (max-width: 1100px) {
  .title-card { top: 6.2rem }
  .title-card p { padding: 0.9rem 1.7rem; font-size: 1.1rem }
}

@media (max-width: 900px) {
  .closing { grid-template-columns: minmax(0, 36rem); align-content: safe center; gap: 1.5rem; padding: 1rem }
}

@media (orientation: portrait) {
  .cinema:has(.titles) .deck { width: 100%; height: max(26%, 100% - 36.5rem) }
  .titles { inset: auto 8px 8px; width: auto; height: min(74% - 1rem, 35.5rem); translate: none }
  .tally { top: 0.6rem; left: 0.6rem; gap: 0.7rem; padding-inline: 0.6rem }
  .toolbar { top: 0.6rem; right: 0.6rem }

  /* This fits beside the gauge, which is 23vh wide. */
  .take-over { right: 0.6rem; bottom: 0.6rem; max-width: calc(50% - 12vh - 0.8rem); padding: 0.4rem; white-space: normal }
}

/* The lesson has to leave the cook and the signs in sight. */
@media (max-width: 900px) {
  .prompter { margin: 0 }
  .prompter, .reminder { padding: 0.2rem 0.5rem; font-size: 0.9rem; line-height: 1.2 }
  .prompter kbd { padding-block: 0; line-height: 1.1 }
}

@media (max-width: 420px), (max-height: 500px) {
  .interval { padding: 22px }
  .interval .advice { gap: 0.3rem 0.6rem; margin-block: 0.7rem; line-height: 1.25 }
}

@media (max-width: 350px) {
  .toolbar { flex-direction: column }
}

@media (orientation: portrait), (max-height: 760px) {
  .titles { gap: 0.6rem; padding: 1.3rem 1.6rem }
  .titles h1 { font-size: 2rem }
  .titles h1 .soup { font-size: 1.8em }
  .titles > p { font-size: 0.92rem }
  .programme button { padding-block: 0.25rem }
}

@media (orientation: landscape) and (max-height: 500px) {
  :root { font-size: 75% }
  .title-card { top: 1rem; right: 8.5rem; left: auto; width: min(30rem, 100% - 29rem); translate: none }
  #photograph { align-self: start }
  .interval { width: 44rem }
  .interval .choices { display: flex; flex-wrap: wrap }
  .interval .choices button { flex: 1 0 30% }
  .titles { gap: 0.3rem; padding-block: 0.8rem }
  .titles h1 :is(.soup, small) { display: inline; font-size: 1em }
}
