# Soup for the Wedding Ferry

A silent comedy in four reels and 400 private charters, drawn on a canvas. Steer a cook from stern to bow, feed every guest by spilling soup at them, and bring two servings to the couple before the ferry docks.

It's written in Stet, whose pages are experimental, and has only been tried in Chromium.

    stet run --watch    # serves it at http://127.0.0.1:8080, and needs Node 22.15 or later
    stet test           # needs Chromium
    stet prove

## How to play

- **Steer** with the arrow keys or WASD, or drag anywhere. P pauses, and M mutes.
- **Serve** by stopping on a guest's chalk line, running at the bowl and swerving back. A black ring shows where a swerve would land.
- **Wind up** as the pan empties: step away from the bowl first. Soup flies farther downhill.
- **Calm** the slosh by stepping the way that the lit arrow points. It swings once to each bar of the waltz.

Thumbs overlap as keys do. Of the fingers that are dragging, the one that landed last steers, and when it lifts or comes back to the middle of its stick, one that's still dragging takes over. A finger that only taps or rests disturbs neither the other fingers nor the keys.

"Swerve!" shows while a swerve would feed a guest. "Ready…" counts down to it, whenever keeping your steering would bring it up within 0.3 seconds. Both are drawn astern of the cook, where they hide nothing that's ahead: under his feet on an upright screen, and otherwise beside the gauge.

The signs and the ring show with or without soup in the air, and the ring is for the new throw alone. Soup in the air counts toward a guest's serving, but neither sign calls for a swerve at a guest whom it's about to feed by itself. That includes the rest of a tongue that's leaving, and soup that the cook is running under, until it has come down on him. "Ready…" takes it that he'll keep running.

Only a wave serves anyone. Nobody catches the drops that a collision knocks out, and each becomes a stain. Soup that comes down anywhere on the pan, or against its side, stains the cook.

Title cards come one at a time. Each guest who is fed gets one card of thanks, for at least a second and a half, in the order of serving. One apology may speak for several misses, and comes within ten seconds. The photograph waits for both, and if you ask for it now, the closing card gives whatever is still owed. So every fed guest is thanked once, and every miss that leaves a stain gets an apology, however the crossing ends. A bump or a short serving that stains nothing gets one too, unless another card is in its way. Thanks wait for a warning about the pan that's already up, and such a warning or the crossing's last card waits for thanks to be read.

The reminder to go back for a hungry guest isn't a title card. It shows at once, under any card, for two and a half seconds or until the steering ends.

The cook and his pan turn see-through while anyone or anything is behind them. The soup stays red.

In the photograph, nothing covers the couple's faces or headwear, and no neighbor covers a guest's face. Stains on a person are spread over their clothes, and some of the hats, and keep off the face. Spills on the deck run together into rounded puddles, which grow with the soup in them. Soup at sea spreads into one slick on each side that it went over. A slick grows in step with its soup, and stays on the open water, clear of the deckhouse and everyone aboard.

Muting stops any note or effect from starting. One that's already sounding dies away.

A crossing gives a star for feeding the guests, one for the couple, and a third for doing both with under three servings spilled. "Watch the head waiter" shows how. You can save the photograph, and the browser remembers your best stars and time for each reel and charter, from the moment that you reach the couple, the ferry docks or you choose "Photograph now". Asking your device for reduced motion turns off the flicker.

### Photograph now

The interval of your own crossing always offers "Photograph now", and the head waiter's never does. It ends the crossing where the cook stands, and goes straight to the photograph and the closing card, with no question, title card, closing seconds or fading in. Stars go by the usual rules.

As when the ferry docks, soup that's in the air still lands, and counts wherever it does, and no more leaves the pan. A cook who hasn't reached the couple pours them nothing and has no time. One who has finishes pouring, and his time stands.

The closing card then says what the title cards still owed, in their words: each guest's thanks in the order of serving, and then one apology for all the misses. Whatever has had its second and a half isn't repeated. A bump or a short serving counts as a miss if its card was cut off, or if it comes with the last drops. As on the screen, any of those or a stain on a person comes before a spill on the deck or at sea. A film that ends by itself owes nothing.

All of the interval's buttons are in view without scrolling, on a phone as small as 320 by 568, either way up.

### The race

A crossing with three stars has a time, from its start until the cook reaches the couple. It leaves out pauses, and is rounded down to tenths of a second. The closing card shows it beside your best and the head waiter's, and you're faster only if the figure shown is less than his. Watching him earns nothing, and his closing card has no time but his own. If you throw the couple their soup and never reach them, you can have three stars and no time.

### The charters

The titles and reel four's closing card lead to charters 1 to 400, which are all open from the start. The lowest without three stars is offered first, or 1 if none is left. Type a number, or step with the buttons or the arrow keys. Stepping goes round from 400 to 1.

Each takes its weather, swell, time limit and length of deck from a reel, in rotation, and follows the reels' rules, without the lessons.

| Charters | Like reel | Guests | Of whom moving, at least |
|-|-|-|-|
| 1, 5, 9… | one | 4–5 | 1 |
| 2, 6, 10… | two | 5–6 | 2 |
| 3, 7, 11… | three | 7–8 | 3 |
| 4, 8, 12… | four | 8–9 | 4 |

Each has its own title and its own line-up of guests, with at least one waltzing pair, one sliding bench, and one guest behind a musician. Waltzers and pacing guests each have their own rhythm, and whatever slides follows the swell. Nobody is aboard twice, and nothing passes through anything else or the rail, or touches a cook who stays at the start. The head waiter can be watched in every one.

## The rules that it keeps

The pan starts with 360 drops, and 20 make a serving. Every charter can be won with three stars, a number always gives the same charter, best stars never fall, and a best time never rises. A crossing that's ended before the cook reaches the couple has no time.

**Proved,** for any steering. The proofs are about the game's rules, in rules/. How the page reads your keys, calls those rules and draws their answers is only tested. So is that the drops come down, and the film ends, at all.

The soup:

- Every drop is in the pan, in the air, in a bowl or a stain. The film doesn't end while any is in the air. The closing card's five counts are right, and add up to 360.
- No soup returns to the pan, no bowl loses any or holds over two servings, and no stain is changed or removed. What runs over stains whoever holds the bowl.
- While you steer, soup only starts to leave the pan after a collision, or when a wave reaches the rim on that side. An emptier pan needs a higher wave. That a swerve makes such a wave is only tested.
- Nobody catches a drop that a collision knocked out. That a wave is still caught after a bump is only tested.
- Only a guest or a newlywed catches a drop, and it goes into no other bowl. How near it has to come is only tested.
- No falling drop flies on from inside the pan. That it becomes a stain on the cook is only tested.

The ending, the stars and the records:

- You steer until you reach the couple, the time is up or you choose "Photograph now".
- Once you reach the couple, soup leaves the pan only for their bowls. The crossing is then over just when nothing is in the air, and either both have a serving or the pan is empty.
- The first star is earned just when every guest has a serving, the second when both of the couple do, and the third when you have both stars and fewer than 60 stains. Who the guests are is only tested.
- A crossing has a time just when it has three stars and the cook has reached the couple. It's the moment that he reached them, rounded down to tenths. That pauses don't count, and who's called faster, are only tested.
- "Photograph now" leaves nothing in the air and the cook where he stood. If he hadn't reached the couple, no more soup leaves the pan and there's no time. If he had, the moment that he did stands. Where the last drops land is only tested.
- Recording a result never lowers any best stars, and never raises or loses a best time. That reel or charter keeps the better of each, and the other records and the muting don't change. Which results are recorded, and that the browser keeps them, are only tested.
- The charter on offer is the lowest without three stars, or 1 if none is left. Charters take their reels in rotation.
- The photograph's layout has a blot for each stain, at least 10 by 4 pixels in a picture 1200 wide. That each is in sight is only tested, and blots can overlap.

The cards and signs:

- Some title card is up whenever a drop splashes. Which card it is, what it says, and that a bump or a short serving brings one up are only tested.
- After a splash, the film doesn't end by itself until an apology has been up for a second and a half. That may be one that was already showing for another miss. If the wait lasts eight and a half seconds, an apology is on the screen from then until it has had its time.
- The film doesn't end by itself until every guest who has a serving has had their own thanks up for a second and a half, and no card cuts that short. That each comes just once, and in the order of serving, is only tested.
- After "Photograph now", every guest who has a serving has either had their thanks up for a second and a half, or is due them on the closing card. An apology is due there if a drop splashes afterward, or if no apology has reached its second and a half since the last splash. Here too, that may be one that was already showing. The words, their order, that nothing is repeated, and the apology for a bump or a short serving are only tested.
- The reminder to go back goes up as soon as it's called for, and stays for at least a second and a half unless the steering ends. When it's called for is only tested.
- While you keep your steering, "Ready…" counts down for at most 0.3 seconds, and then becomes "Swerve!". There's one sign at a time.
- "Swerve!" only shows when the game predicts that a swerve would feed a guest. That the prediction comes true is only tested. It doesn't show for every swerve that would work.

**Only tested:**

- Each of the four reels and 400 charters can be won. A recording of keys feeds everyone and the couple without a stain, with four servings and half of the time to spare. It holds one key at a time, for at least a sixth of a second, and gets "Ready…", "Swerve!" and thanks at every guest. Two charters' recordings are also played on the page's keyboard.
- All 400 charters keep the rules above about their parties and titles. The whole of the deck that each passenger could cover is clear of the others', so that holds at every tick. A checksum of all 400 fails if a number ever gives another charter.
- The cook and the pan turn see-through for whatever stands behind them, in any window and roll. That it can then be made out is read from the canvas for one waltzing pair, in a wide window and an upright one.
- The soup answers consistently. The rules use no clock or random numbers, and the same steering puts every drop in the same place from 4 to 144 frames a second. A short step, within a third of a second of the arrow lighting, calms it in each reel's swell. A long one can stir it up.
- The sea and the deck are drawn low on the side that the soup leans to. That's read from the canvas at four moments of one swell.
- A swerve lands where the ring said. Under random steering with the swerve held, every drop of a miss comes down inside the ring, unless someone is in its way. On deck, its stain can then skid outside, or splash onto someone near, but soup that goes overboard stays there. One serving is checked to be caught over the ring. A tongue that's only partly caught is centered on it, with no drop over 25 cm outside.
- A swerve feeds the guest whenever "Swerve!" shows, whether it's let go as the soup starts to leave or held for up to a second more. That's tried in the reels, along the recordings and under random steering, with and without soup in the air. Other keys pressed meanwhile can still spoil it.
- With soup in the air, a cook who runs to and fro at each reel's first guest gets "Swerve!" just when a swerve at them works and that soup wouldn't feed them. It may be missing while soup is about to come down on or beside the pan.
- At every tick of the reels' recordings and of random steering, the sign is the one that a plain search of the next 0.3 seconds gives. The signs lie astern of the cook in any window and roll, and the page leaves them clear in seven sizes of window.
- In each reel's and charter's photograph, everyone is inside the frame, and no sitter reaches another's face or the couple's headwear. Every place that a stain can take on a person is within their costume. Both are measured from the wardrobe's paths, with arms and props measured by hand. A waltzing couple is one sitter, and poses cheek to cheek.
- In a few scenes of the first reel, the canvas shows each drop in the air, and each stain on a person, the deck or the sea. The photograph shows every stain of two crossings, and opens in full view in five sizes of window. The bowls, the pan, the guides, the dancers and a bench are sampled, and so is the rule that only soup is tinted.
- Spills on the deck make puddles that grow with their soup and stay on the planks. That they taper, with no square corner, is measured and read from the canvas for one pan that's emptied at the stern.
- Wherever soup goes overboard, each two servings add at least as much red to the layout as 40 of the smallest blots would. In each reel's and charter's photograph, a slick of one drop or the whole pan is on open water. The red is also counted on the canvas, for 2.00 servings and for 8.40.
- A charter's interval shows all six buttons and its advice in four sizes of phone, with and without a touch screen.
- However three fingers land, drag, rest and lift, the stick is drawn under the one that should steer. That it then does is read from the soup, in three swerves with two thumbs.
- At the bow the cook pours just what the couple still need once the last throw has landed.
- Collisions, the dancers' and benches' movement, the lessons, the warnings, saving the records, choosing a charter, the controls, and the figures that the page shows.

**Checked as it runs:** the photograph panics if a stain is on someone who isn't in it. A test shows that everyone aboard is.

Tests check which notes the band plays, and that none starts while it's muted. Nobody has listened to how they sound.

## The code

In site/src, rules/ is the game, with no vars or views: start at soup.stet and crossing.stet. A wedding is a reel or a charter, and charters.stet draws up the charters. picture/ draws it. The files beside those hold the page's state, views and sound.

After changing the physics or a reel, record the head waiter again, and paste the result into rules/tapes.stet:

    stet eval site/src/rules/rehearsal.tests 'record(:reel(each(:one, :two, :three, :four)))'

The charters' tapes have a file of their own, which this writes. It must come to 400 lines:

    stet eval site/src/rules/rehearsal.tests -v --for 5m 'n = each(1..=400); (n, record(:charter(n)))' |
      sed -n 's/.*some("\(.*\)").*/\1/p' > tmp/tapes && mv tmp/tapes site/src/rules/charter_tapes.txt

Some tests play keys of their own in the same notation, and those may need choosing again too.

The page uses Stet's look, icons, dialog, shortcuts and tooltips. It leaves out toasts, because title cards replace one another and follow the film's clock, and extra/gestures, which pans and zooms, where this needs a stick that's held. The charter's number is a plain field and not a combobox, since there's no list to search, and a wrong entry has to stay and be answered.
