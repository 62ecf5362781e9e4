# Reviews

## 2027-01-08, at 592a35e

Two small bugs, and no lost record, wrong account or panic. Keys are written as in the head waiter's tapes, and `UL` holds Up and Left together. Each bug was seen in the built page, in Chromium.

### Bugs, worst first

**1. There's no sign and no ring for a good swerve while earlier soup is in the air.**

- Input: reel one, `U100 W20 L30 R56`, which is a wind-up that spills to port and then a run at the vicar. Then swerve, with `L28 W150`.
- Right: README.md says that "Swerve!" shows while a swerve would feed a guest, and that a ring shows where a swerve would land. This swerve feeds him, and so does one at any tick from `R51` to `R70`.
- Seen: neither "Ready…" nor "Swerve!" shows during the run, and there's no ring at its end. The swerve then gives "1 of 4" fed. `U100 W20 R18 L34 R40` has no sign either. A player who waits for the sign, as the lesson says to, misses the throw.

**2. Soup falls through the pan.**

- Input: reel one, `U100 W20 R36 L12 R48 W200`, in which the cook throws and then runs under his own soup.
- Right: README.md says that soup that falls back onto the pan stains the cook. Of the 25 drops, 18 come down within 0.5 m of the middle of the pan, whose radius is 0.6 m.
- Seen: the tongue is drawn through the pan and into the vicar's bowl. He's fed, and the cook is clean: 1.25 in bowls and 0.00 on the party. With `R24 L18 R54 W200`, at least eight drops go through the pan and stain the deck.

### For the owner to decide

README.md names each of these gaps, and a player could meet them.

- **Walking on during a swerve wastes the serving.** In reel one, `U100 W20 R34 L28` feeds the vicar. `U100 W20 R34 L4 UL24` begins on the same "Swerve!", and puts all 1.25 servings on the deck. A player who is racing will try this.
- **Following the lit arrow for too long spills soup.** In reel one, the right arrow is lit after `R24 W20`. Doing nothing spills nothing, and `R20` calms the pan, but `R60` spills 12 drops. Nothing on the page says to keep the step short.
- **Stains at sea hide one another in the photograph,** which SPEC.md says shows every stain. In reel four, `L42 R42 U8` 26 times and then `W600` loses 8.40 servings at sea. They make one thin streak, with under twice the red of the 2.00 that `L42 R42` 22 times loses.

### What I tried, and found right

In the built page:

- The ticket's cases 1 to 5 and 7, and all 400 charters by their recorded keys, one after another. Each gave three stars and the head waiter's own time, and charter 1 was then on offer.
- 24 crossings of random steering, about half of them ended by "Photograph now". The pan never rose, each account came to 18, and no best stars fell. Also waiting for the ferry to dock, watching the head waiter, and saving the photograph.
- Double-clicking "Photograph now" in twelve sizes of window, holding Enter and Escape, letting go of a drag outside the canvas, steering by touch, and the screens of a small phone either way up.
- Fourteen entries for a charter's number, most of them odd. Records from two tabs, from before there were times, cut short, and with the storage full.

In the rules alone:

- About 30,000 moments of "Swerve!" in the 400 charters, along the recordings and under random steering, each held for ten lengths of time. Every one fed its guest.
- A whole film of random steering in each charter, also cut short every few seconds. Thanks came once to each guest who was fed, the accounts added up, and every blot's middle was inside the photograph.

I didn't listen to the sound, or try a real phone or another browser.

## 2027-01-08, at dfbdc90

A second review, of what the first didn't try. It found one small bug, and no lost record, wrong account or panic. The code hasn't changed, so the first review's bugs and gaps still stand.

### The bug

**A cook who walks along the rail near the bow can't steer away from it.**

- Input: reel one, `W120 U640 W20 R160 W100 U50`, which leaves him at the starboard rail, 2.5 m short of the couple. Then `UL50`.
- Right: README.md says that the arrow keys steer, and nothing is in his way. Begun 20 ticks earlier, `UL50` takes him 1.4 m clear of the rail.
- Seen: Left does nothing, to him or to the soup. Endings of `UL50`, `U50` and `UR50` give the same picture in Chromium, pixel for pixel. It happens in about the last 3 m, and letting go of Up frees him. I found no way for it to cost a star.

### For the owner to decide

README.md mentions neither of these. Both may be meant, since tests ask that a second finger doesn't disturb the first, and that the interval forgets held keys.

- **A swerve with two thumbs is lost if they overlap.** In reel one, after `U100 W20`, drag right for 34 ticks, and then drag left with the other thumb. If the first lifts before the second lands, the vicar is fed. If it lifts just after, the second thumb doesn't steer at all, and he gets 0.45 of a serving. Keys may overlap in a swerve.
- **A key that's already down doesn't steer when a crossing starts.** Hold Up, and press Enter on "Cross again" or "Start again". The cook stands still while the race's clock runs, until Up is pressed afresh.

### What I tried, and found right

In the built page:

- The ticket's case 6. Pausing with Caps Lock, on a Dvorak keyboard and by a double click, and steering after "Try it yourself". Two mouse buttons at once, and letting go of a drag over Pause or in the interval.
- Storage that's blocked, and storage that fails and then recovers. Leaving a crossing and coming back by the Back button, after another tab had saved a record.
- The sound's level while a whole pan was spilled, in real time. It never clipped, and fell silent in the interval and when muted.
- 95 sizes of window from 320 to 1920 wide, with and without a touch screen. The interval's buttons and the photograph were always in view. On a touch screen under 360 wide, the buttons overlap the edge of the figures or the title card.
- Forced colors, 61 crossings in a row with no page elements left behind, and starting again while the photograph was being saved.

In the rules alone:

- Swerves with a gap between the two keys, at each "Swerve!" in the recordings of reels one and four. With gaps of up to 0.15 seconds, every one fed its guest.
- The lesson's run from mid-deck, at the vicar and at Grandmother, from 60 places and moments each. "Swerve!" always came, for at least 14 ticks.
- Walking into a guest along the rail, and random steering in 60 charters. The cook was never shoved far, or deep into anyone.
- 100 whole films of random steering, and 300 with wild steering at the bow. The 100 all showed their last card, and the 300 ended with the soup just as it was reckoned for the records. No card wrongly said that the couple must live on love.

I didn't listen to the sound, or try a real phone or another browser.
