# Soup for the Wedding Ferry

A silent comedy in four reels, drawn on a canvas. Steer a cook from stern to bow, feed every guest by spilling soup at them, and bring two servings to the couple before the ferry docks.

It's written in Stet, whose pages are experimental, and has only been tried in Chromium.

    stet run --watch    # serves it at http://127.0.0.1:8080, and needs Node 22.15 or later
    stet test           # needs Chromium
    stet prove

## How to play

- **Steer** with the arrow keys or WASD, or drag anywhere. P pauses, and M mutes.
- **Serve** by stopping on a guest's chalk line, running at the bowl and swerving back. A black ring shows where a swerve would land.
- **Wind up** as the pan empties: step away from the bowl first. Soup flies farther downhill.
- **Calm** the slosh by stepping the way that the lit arrow points. It swings once to each bar of the waltz.

A reel gives a star for feeding the guests, one for the couple, and a third for doing both with under three servings spilled. "Watch the head waiter" shows how. You can save the photograph, and the browser remembers your best stars. Asking your device for reduced motion turns off the flicker.

## The rules that it keeps

The pan starts with 360 drops, and 20 make a serving.

**Proved,** for any steering:

- Every drop is in the pan, in the air, in a bowl or a stain. When a crossing is over none is in the air, and the five counts behind the closing card add up to 360.
- No soup returns to the pan, no bowl loses any or holds over two servings, and no stain is changed or removed.
- A wave only breaks when it's above the rim that it's given, and an emptier pan has a higher rim. That the cook's swerves make that wave, against that rim, is only tested.
- Once you reach the couple, the soup in the pan and their two bowls never gets less, and the crossing isn't over until each has a serving or the pan is empty.
- The first star is earned just when every guest has a serving, and the second when both of the couple do.
- The photograph's layout has as many blots as there are stains. Where they go, and that they're drawn, is only tested.

**Only tested:**

- Each of the four crossings can be won. A recording of keys feeds everyone and the couple without a stain, with four servings and half of the time to spare.
- The soup answers consistently. The rules use no clock or random numbers, the same steering puts every drop in the same place from 4 to 144 frames a second, and the deck's roll is the slope of the wave that's drawn.
- Along those recordings, a swerve lands where the ring said, and feeds the guest whenever "Swerve!" showed.
- Where drops land, collisions, title cards, the third star, the controls, and the figures and sampled pixels that the page shows.

The sound runs in the tests, but nothing checks it and nobody has listened to it.

## The code

In site/src, rules/ is the game, with no vars or views: start at soup.stet and crossing.stet. picture/ draws it. The files beside those hold the page's state, views and sound.

After changing the physics or a reel, record the head waiter again, and paste the result into rules/tapes.stet:

    stet eval site/src/rules/rehearsal.tests 'record(Reel.all[each(0..4)])'

The page uses Stet's look, icons, dialog, shortcuts and tooltips. It leaves out toasts, because title cards replace one another and follow the film's clock, and extra/gestures, which pans and zooms, where this needs a stick that's held.
