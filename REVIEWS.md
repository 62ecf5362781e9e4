# Reviews

## 2027-01-08, at 592a35e

Two small bugs, and no lost record, wrong account or panic. Keys are written as in the head waiter's tapes, and `UL` holds Up and Left together. Each bug was seen in the built page, in Chromium.

### Bugs, worst first

**1. There's no sign and no ring for a good swerve while earlier soup is in the air.**

- Input: reel one, `U100 W20 L30 R56`, which is a wind-up that spills to port and then a run at the vicar. Then swerve, with `L28 W150`.
- Right: README.md says that "Swerve!" shows while a swerve would feed a guest, and that a ring shows where a swerve would land. This swerve feeds him, and so does one at any tick from `R51` to `R70`.
- Seen: neither "Ready…" nor "Swerve!" shows during the run, and there's no ring at its end. The swerve then gives "1 of 4" fed. `U100 W20 R18 L34 R40` has no sign either. A player who waits for the sign, as the lesson says to, misses the throw.

**2. Soup falls through the pan.**

- Input: reel one, `U100 W20 R36 L12 R48 W200`, in which the cook throws and then runs under his own soup.
- Right: README.md says that soup that falls back onto the pan stains the cook. Of the 25 drops, 18 come down within 0.5 m of the middle of the pan, whose radius is 0.6 m.
- Seen: the tongue is drawn through the pan and into the vicar's bowl. He's fed, and the cook is clean: 1.25 in bowls and 0.00 on the party. With `R24 L18 R54 W200`, at least eight drops go through the pan and stain the deck.

### For the owner to decide

README.md names each of these gaps, and a player could meet them.

- **Walking on during a swerve wastes the serving.** In reel one, `U100 W20 R34 L28` feeds the vicar. `U100 W20 R34 L4 UL24` begins on the same "Swerve!", and puts all 1.25 servings on the deck. A player who is racing will try this.
- **Following the lit arrow for too long spills soup.** In reel one, the right arrow is lit after `R24 W20`. Doing nothing spills nothing, and `R20` calms the pan, but `R60` spills 12 drops. Nothing on the page says to keep the step short.
- **Stains at sea hide one another in the photograph,** which SPEC.md says shows every stain. In reel four, `L42 R42 U8` 26 times and then `W600` loses 8.40 servings at sea. They make one thin streak, with under twice the red of the 2.00 that `L42 R42` 22 times loses.

### What I tried, and found right

In the built page:

- The ticket's cases 1 to 5 and 7, and all 400 charters by their recorded keys, one after another. Each gave three stars and the head waiter's own time, and charter 1 was then on offer.
- 24 crossings of random steering, about half of them ended by "Photograph now". The pan never rose, each account came to 18, and no best stars fell. Also waiting for the ferry to dock, watching the head waiter, and saving the photograph.
- Double-clicking "Photograph now" in twelve sizes of window, holding Enter and Escape, letting go of a drag outside the canvas, steering by touch, and the screens of a small phone either way up.
- Fourteen entries for a charter's number, most of them odd. Records from two tabs, from before there were times, cut short, and with the storage full.

In the rules alone:

- About 30,000 moments of "Swerve!" in the 400 charters, along the recordings and under random steering, each held for ten lengths of time. Every one fed its guest.
- A whole film of random steering in each charter, also cut short every few seconds. Thanks came once to each guest who was fed, the accounts added up, and every blot's middle was inside the photograph.

I didn't listen to the sound, or try a real phone or another browser.
