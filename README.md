# Soup for the Wedding Ferry

This is a silent comedy that you play in a browser. There's a wedding on the ferry, the ladle has gone overboard, and you steer a cook who carries a brimming pan from stern to bow. You win by spilling a serving into every guest's bowl, and bringing two more to the couple before the ferry docks. There are four reels to play, and then 400 private charters.

## Running it

The game is written in Stet, whose pages are experimental, and it has only been tried in Chromium. You need Node 22.15 or later. Run this command, and open http://127.0.0.1:8080.

    stet run --watch

## Feeding the first guest

1. Press Enter to start reel one. The vicar is holding out his bowl on the right.
2. Hold ↑ for about 1.7 seconds, and let go when the cook's feet are on the vicar's chalk line.
3. Hold → to run at the bowl for half a second, until "Ready…" has turned into "Swerve!".
4. Let go of → and at once hold ← for half a second. Then let go of that too.

The soup flies into the bowl, and the vicar gives thanks. "Guests fed" now reads "1 of 4", and "Servings" has gone from 18.0 to 16.7. To see a whole crossing, press P and choose "Watch the head waiter".

## The rules

### Winning

A crossing earns one star for feeding every guest, one for feeding the couple, and a third for doing both with under three servings spilled. You steer until you reach the couple, the ferry docks or you choose "Photograph now". A cook who reaches the couple pours them what they still need. However the steering ends, soup that's in the air still lands, and counts wherever it does.

A crossing with three stars also has a time, which runs until the cook reaches the couple. It leaves out pauses, and is rounded down to tenths of a second. If you throw the couple their soup and never reach them, you can have three stars and no time. The closing card shows your time beside your best and the head waiter's, and calls you faster only if the figure shown is less than his.

The browser remembers your best stars and time for each reel and charter, from the moment that the steering ends. Best stars never fall, and a best time never rises. Watching the head waiter earns nothing, and his closing card has no time but his own.

### Steering

Steer with the arrow keys or WASD, or drag anywhere. A drag takes over from the keys. Thumbs can overlap as keys do: of the fingers that are dragging, the last to land steers. When it lifts or returns to the middle of its stick, one that's still dragging takes over. A finger that only taps or rests disturbs neither the other fingers nor the keys.

P pauses the film for an interval. M mutes it, so that no note or effect starts, though one that's already sounding dies away.

### The soup

The pan starts with 360 drops, 20 make a serving, and a bowl holds two servings. Every drop is in the pan, in the air, in a bowl or a stain.

A swerve makes a wave, and only a wave serves anyone. Soup flies farther downhill. An emptier pan needs a higher wave, so wind up by stepping away from the bowl first. The slosh swings once to each bar of the waltz, and a step the way that the lit arrow points calms it.

Nobody catches the drops that a collision knocks out, and each becomes a stain. Soup that comes down on the pan, or against its side, stains the cook. What runs over a bowl stains whoever holds it.

### The ring and the signs

A black ring shows where a swerve's own throw would land. "Swerve!" shows while that throw would feed a guest. "Ready…" counts down to it, whenever keeping your steering would bring it up within 0.3 seconds.

All three show with or without soup in the air. That soup counts toward a guest's serving, but neither sign calls for a swerve at a guest whom it's about to feed by itself. It includes the rest of a throw that's still leaving the pan, and soup that the cook is running under, until that comes down on him.

The signs are drawn astern of the cook, where they hide nothing that's ahead. They're under his feet on an upright screen, and otherwise beside the gauge.

### Thanks and apologies

Each guest who is fed is thanked once, in the order of serving. Every miss that leaves a stain gets an apology, and one apology may speak for several. A bump or a short serving that stains nothing gets one too, unless another card is in its way. Any of those, or a stain on a person, comes before a spill on the deck or at sea.

Title cards say these things one at a time. Thanks stay up for at least a second and a half, and an apology comes within ten seconds. Thanks wait for a warning about the pan that's already up, and such a warning or the crossing's last card waits for thanks to be read. A film that ends by itself waits until it owes nothing.

After "Photograph now", the closing card says whatever hasn't had its second and a half, in the same words. It gives the thanks first, and then one apology for all the misses. Those include a bump or a short serving whose card was cut off, or that comes with the last drops.

The reminder to go back for a hungry guest isn't a title card. It shows at once, under any card, for two and a half seconds or until the steering ends.

### Photograph now

The interval of your own crossing always offers "Photograph now", and the head waiter's never does. It ends the crossing where the cook stands, and goes straight to the photograph and the closing card, with no question, title card, closing seconds or fading in. Stars go by the usual rules.

A cook who hasn't reached the couple pours them nothing and has no time, and no more soup leaves his pan, just as when the ferry docks. One who has reached them finishes pouring, and his time stands.

### What you see

Only the soup is tinted. The cook and his pan turn see-through while anyone or anything is behind them, but the soup stays red. Asking your device for reduced motion turns off the flicker. All of the interval's buttons are in view without scrolling on a phone as small as 320 by 568, either way up.

The closing photograph shows every stain, and you can save it. Nothing in it covers the couple's faces or headwear, and no neighbor covers a guest's face. Stains on a person are spread over their clothes and some of the hats, and keep off the face. Spills on the deck run together into rounded puddles, which grow with their soup. Soup at sea spreads into one slick on each side that it went over. A slick grows in step with its soup, and stays on the open water, clear of the deckhouse and everyone aboard.

### The charters

The titles and reel four's closing card lead to charters 1 to 400, which are all open from the start. The lowest without three stars is offered first, or 1 if none is left. You can type a number, or step with the buttons or the arrow keys, which go round from 400 to 1.

Each charter takes its weather, swell, time limit and length of deck from a reel, in rotation. It follows the reels' rules, without the lessons.

| Charters | Like reel | Guests | Of whom moving, at least |
|-|-|-|-|
| 1, 5, 9… | one | 4–5 | 1 |
| 2, 6, 10… | two | 5–6 | 2 |
| 3, 7, 11… | three | 7–8 | 3 |
| 4, 8, 12… | four | 8–9 | 4 |

A number always gives the same charter. Each has its own title and line-up of guests, with at least one waltzing pair, one sliding bench and one guest behind a musician. Waltzers and pacing guests each have their own rhythm, and whatever slides follows the swell. Nobody is aboard twice, and nothing passes through anything else or the rail, or touches a cook who stays at the start. Every charter can be won with three stars, and you can watch the head waiter do it.

### Known limits

- In about the last 3 m, a cook who walks along the rail can't steer away from it until he stops walking forward.
- A key that's already down when a crossing starts has to be pressed afresh.
- Walking forward during a swerve carries the soup forward too.
- A long calming step can stir the pan.
- On a touch screen under 360 wide, the buttons can overlap the edge of the figures or the title card.

## What's proved

`stet prove` shows that these hold for any steering. They're about the code in site/src/rules, and not about the page that calls it.

**The soup**

- Every drop is accounted for, and the film doesn't end while any is in the air. The closing card's five counts are right, and add up to 360.
- No soup returns to the pan, no bowl loses any or holds over two servings, and no stain is changed or removed. What runs over stains the bowl's holder.
- While you steer, soup only starts to leave the pan after a collision, or when a wave reaches the rim on that side. An emptier pan needs a higher wave.
- Only a guest or a newlywed catches a drop, and it goes into no other bowl. Nobody catches one that a collision knocked out, and none falls on from inside the pan.
- The photograph's layout has as many blots as there are stains. Each is at least 10 by 4 pixels in a picture 1200 wide, though blots can overlap.

**The ending and the records**

- The steering ends just when the rules say. At the bow, soup leaves the pan only for the couple. The crossing is then over just when nothing is in the air, and either both have a serving or the pan is empty.
- Each star, and the time, is given just when the rules say. The time is the moment that the cook reached the couple, rounded down.
- "Photograph now" leaves nothing in the air, and the cook where he stood. If he hadn't reached the couple, no more soup leaves the pan and there's no time. If he had, that moment stands.
- Recording a result keeps the better stars and the better time for that reel or charter. It changes no other record, and not the muting.
- The right charter is on offer, and charters take their reels in rotation.

**The cards and the signs**

- Some title card is up whenever a drop splashes. If an apology has been owed for eight and a half seconds, one is on the screen until it has had its time.
- However the film ends, a splash gets an apology that's up for a second and a half, or one is due on the closing card. It may be one that was already showing for another miss.
- Each fed guest likewise gets their own thanks for a second and a half, which no card cuts short, or is due them on the closing card. A film that ends by itself has shown all of these.
- The reminder goes up as soon as it's called for, and stays for at least a second and a half unless the steering ends.
- There's one sign at a time. While you keep your steering, "Ready…" counts down for at most 0.3 seconds, and becomes "Swerve!". That only shows when the game predicts that a swerve would feed a guest.

One rule is checked as the game runs: the photograph panics if a stain is on someone who isn't in it. A test shows that everyone aboard is.

## What's only tested

`stet test` checks the rest, and needs Chromium. That includes how the page reads your steering, calls the rules and shows their answers, and that the drops come down and the film ends at all.

- **Every reel and charter can be won.** A recording of keys feeds everyone without a stain, with four servings and half of the time to spare. It holds one key at a time, for at least a sixth of a second, and gets both signs and thanks at every guest. Two charters' recordings are also played on the page.
- **All 400 charters keep their rules.** The test compares all of the deck that each passenger could cover, so it holds at every tick. A checksum fails if a number ever gives another charter.
- **The soup answers consistently.** The rules use no clock or random numbers, and the same steering puts every drop in the same place from 4 to 144 frames a second. A short step, within a third of a second of the arrow lighting, calms the pan in each reel's swell.
- **The soup goes where it should.** Tests show that a swerve makes a wave, how near a bowl it has to come, that it's still caught after a bump, and that soup on the pan stains the cook. They also check where the last drops land, and that he pours just what the couple need.
- **A miss lands in the ring,** if the swerve is held and nobody is in its way. Its stains can then skid outside, or splash onto someone near, but soup that goes overboard stays there. A serving is caught over the ring, and a throw that's partly caught is centered on it, with no drop over 25 cm outside.
- **A swerve feeds the guest whenever "Swerve!" shows,** whether it's let go as the soup starts to leave or held for up to a second more. That's tried in the reels, along the recordings and under random steering. Other keys pressed meanwhile can still spoil it.
- **The signs come when they should.** They match a plain search of the next 0.3 seconds, and are checked against real swerves at each reel's first guest while soup is in the air. "Swerve!" doesn't show for every swerve that would work, and may be missing while soup is about to come down on or beside the pan.
- **The cards say the right things.** Tests cover their words and order, that nothing is repeated, the apology for a bump or a short serving, the warnings, the lessons, and when the reminder is called for.
- **The photograph is laid out as the rules say,** in every reel and charter. Faces and costumes are measured from the wardrobe's paths, and arms and props by hand. A waltzing pair is one sitter, and poses cheek to cheek. Each two servings at sea add at least as much red as 40 of the smallest blots would.
- **The canvas shows what the rules say,** in a few scenes. Tests read back the drops, stains, puddles, slicks, bowls, guides and dancers, the see-through cook, and which side of the deck and the sea is low.
- **The page works.** Tests cover the keys, the mouse and up to three fingers, and the layout in several sizes of window and phone. They also check who the guests are, collisions, the figures shown, that pauses don't count, who's called faster, choosing a charter, and which records the browser keeps.
- **The band plays the right notes,** and starts none while it's muted. Nobody has listened to how they sound.

## The code

In site/src, rules/ is the game itself, with no vars or views. Start reading at soup.stet and crossing.stet. A wedding is a reel or a charter, and charters.stet draws up the charters. picture/ draws the game, and the files beside those folders hold the page's state, views and sound. Each file's tests are beside it, and shared steps are in helpers.tests.

The head waiter's tapes, and many tests, write keys as words such as `U100 W20 R34 L28`. Each word is Up, Down, Left, Right or Wait, and a number of ticks, of which there are 60 in a second.

After changing the physics or a reel, record the head waiter again, and paste the result into rules/tapes.stet:

    stet eval site/src/rules/rehearsal.tests 'record(:reel(each(:one, :two, :three, :four)))'

The charters' tapes have a file of their own, which this writes. It must come to 400 lines:

    stet eval site/src/rules/rehearsal.tests -v --for 5m 'n = each(1..=400); (n, record(:charter(n)))' |
      sed -n 's/.*some("\(.*\)").*/\1/p' > tmp/tapes && mv tmp/tapes site/src/rules/charter_tapes.txt

The tests' own keys may then need choosing again too.

The page uses Stet's look, icons, dialog, shortcuts and tooltips. It leaves out toasts, because title cards replace one another and follow the film's clock. It leaves out extra/gestures, which pans and zooms, where this needs a stick that's held. The charter's number is a plain field and not a combobox, since there's no list to search, and a wrong entry has to stay and be answered.
