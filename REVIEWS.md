# Reviews

The bugs below have since been fixed, and the questions settled. README.md has the rules.

## 2027-01-08, after Undo (d8a3d4c)

I found two bugs, both small and both in the controls. I found none in pigment, grounds, parades, pairs or what Undo takes.

### What I tried
- Three random sessions of up to 200 strokes, on and off the map, with about half of them undone, at once or up to 25 seconds later. I compared the flags with a separate model of which ground retires. After each stroke I checked the sums, every bond, where marchers stand, and that Undo took no more from a patch than was put there.
- Three hours of the lake's time, with the whole lake painted twelve times and 53 million units left in it. Nothing panicked, the figures added up at every minute, and no bird was stuck feeding, marching or nesting.
- The built page in Chromium, with a mouse, keys and touch: undoing twice, U with Ctrl or with the guide open, letting go over a button or outside the window, opening the guide mid-stroke, two mouse buttons, pinches, a canceled touch and turning the phone.
- Whether each control can be pressed in 42 sizes of window, with and without touch, before Undo was added and after. At the ticket's two sizes, all can.

I didn't try a real GPU or phone, or check by hand which parade each bird chooses.

### Bugs
**1. The brush goes on painting after its button is let go, if the right button is down.**
- Input: in a window of 1280 by 800, pause. With the brush, press the left button at pixel (1072, 496). Press the right button, and let go of the left. Wait a second or two, drag to (720, 656), and let go. Someone who meant to move the view, and changes buttons, would do this.
- Right answer: the stroke ends, at the latest, when the left button is let go. README.md gives the right button for moving the view, and has Undo disabled only while the brush is down.
- What it did: with only the right button held, the painted figure rose from about 53,000 to 374,000, and Undo stayed disabled. Zoomed in, the same kind of drag painted and didn't move the view. Undo does take it all back afterward.

**2. In a small window, toolbar buttons lie under other controls and can't be pressed.**
- Input: with a mouse, in a window of 500 by 400, click "About the lake".
- Right answer: the guide opens. That button was clear at this size before Undo was added.
- What it did: nothing, since "Show all" is drawn on top of it. It's the same at 560 by 400. At 540 by 360, the zoom buttons now cover "Hurry time".
- These were covered before Undo too: "About the lake" at 540 by 360, that and "Hurry time" at 480 by 320, and all three zoom buttons at 568 by 232. A phone has no keys to use instead.

### For the owner to decide
README.md names the first four, and the program does as it says. Places are in paces, and dabs have a radius of 56.

1. **Should Undo bring back a ground that the stroke retired?** Dab 2,600 units at each of the six places in the ticket's case 5, and run for 300 seconds. Dab at (700, 130), and undo it at once. Ground 1, with its flock of 2,638 and its 707 fledged, is gone for good. So the stray stroke that Undo was asked for can still cost a ground.
2. **Should a late Undo remove a ground that birds have lived on?** Dab 2,600 units at (1340, 620), run for 300 seconds, and undo. Only 486 of its 127,764 units are taken back, but its row goes, with 3,184 mated and 1,051 fledged. There's no warning or redo, and the button is next to the hand's.
3. **Should what birds have eaten stay?** Dab 600 units at (1340, 620), and undo it after 10 seconds. 3,122 units stay, and count as painted. Birds that had set out still come, so 6 seconds later 662 are feeding where the bloom was.
4. **Should a dab from the keyboard keep its ground when the stroke around it is undone?** Hold the brush at (1340, 620), dab at (1360, 640), lift and undo. The dab's 30,784 units stay, but become Unmarked, with no flag.
5. **Should a slow pinch paint?** With the brush in hand, a second finger that landed 0.08 seconds after the first painted nothing. At 0.3 seconds, it left 43,000 units and a flag, and the stroke before could no longer be undone.

## 2027-01-08, a second look (0ff3b6b)

I looked where the review above didn't, and found two more bugs, one in the brush and one in the flags. I found none in the lake itself. The code hasn't changed, so the bugs and questions above are still open.

### What I tried
- Which parade each bird chooses, against a separate model, for 400 seconds with three blooms and again with the whole lake painted. All 223,606 choices agreed, leaving a margin of 2 paces at the edge of sight. No parade spanned more than 27 shades, and no two mates were more than 21 apart.
- The gap that README.md names, that a parade is seen only by its middle. With parades of up to 5,792, none of the 523 birds that started their own had a suitable one marching within 30 paces.
- Starting a parade from each of the 11,793 shallow patches. Each began in sight of its founder.
- One bloom in each of 88 places, for 200 seconds each. Every one of 300 units or more led to pairs, no marcher went 5 paces in a second, and every parent that had landed stood by its nest.
- An hour with nothing painted. The lake stays lively, with about 2,300 rose or coral birds and some 400 chicks fledging a minute.
- The built page in Chromium, with 20 million units painted: it kept up with the lake's clock while drawing was skipped. Memory stayed level over 10,800 frames of the unpainted lake. A held brush paints the same, to about 3%, at 4 to 360 frames a second.
- Crashing the browser's GPU process, after which the lake, its flag and its light came back. Also changing tabs, windows from 1 to 9,000 pixels wide, a phone's dense screen, Caps Lock, the order of Tab, scrolling the guide by keys, and painting with text selected.

I didn't try a real GPU, phone or mouse, or any browser but Chromium.

### Bugs
**1. If the page misses the release of the button, the brush paints on with no button down, and the click that stops it can make the streak permanent.**
- Input: in a window of 1280 by 800, pause. Press the brush at pixel (1072, 496), and go to another tab while it's down, so that the page never hears it let go. Come back, and with no button down, move the mouse through (720, 656) to (336, 640). Press U. Click "Look around" and move the mouse again. Press B, click the shallows at (720, 312), and press U.
- Right answer: the stroke ends, at the latest, when the mouse moves with no button down, and U then takes it back. README.md has you paint by dragging, and has Undo disabled only while the brush is down.
- What it did: the painted figure rose from about 68,000 to 619,000 with no button down. Undo stayed disabled, U did nothing, and it went on painting with the hand chosen. The click ended it, but was a new stroke, so U took back only that. About a million units stayed for good.
- I sent the mouse's events through Chromium's DevTools, and left out the release. I couldn't try which systems lose it when you change tabs or windows. It's akin to the first bug above, but needs no second button, and here Undo may not put it right.

**2. On a phone, one flag can hide a digit of another, which then shows the wrong number.**
- Input: in a window of 390 by 800, show all of the lake, and found eleven grounds. Tap at pixel (73, 461), and then at (89, 461). They're just over 60 paces apart, so they found grounds 12 and 13.
- Right answer: the flags read 12 and 13. The ticket for grounds (3abe5f5) says "Flags stay readable at any zoom".
- What it did: they read 1 and 13, since flag 13 covers the 2. The panel has no Ground 1.

### For the owner to decide
README.md mentions none of these.

1. **Should a click on the panel of pigment paint the lake beneath it?** At 1280 by 800, a click on its chart at pixel (240, 660) painted 27,055 units and founded a ground, whose flag can barely be seen through the panel. With six flags standing, that would retire a ground for good.
2. **Should clicks count while the page says "This page needs WebGPU"?** I had a script take the GPU away, clicked seven places on the blank page, and gave it back. They were all carried out then, adding 179,332 units and six flags, and retiring the ground that I'd had before.
3. **Should turning a phone upright keep the view?** At 800 by 390, zoom in three times, move to the west end, and turn to 390 by 800. The view jumps to the middle of the lake and zooms out, and turning back doesn't restore it. Narrowing a desktop window from 1280 by 800 to 640 by 800 does the same.
