# Reviews

## 2027-01-08, after Undo (d8a3d4c)

I found two bugs, both small and both in the controls. I found none in pigment, grounds, parades, pairs or what Undo takes.

### What I tried
- Three random sessions of up to 200 strokes, on and off the map, with about half of them undone, at once or up to 25 seconds later. I compared the flags with a separate model of which ground retires. After each stroke I checked the sums, every bond, where marchers stand, and that Undo took no more from a patch than was put there.
- Three hours of the lake's time, with the whole lake painted twelve times and 53 million units left in it. Nothing panicked, the figures added up at every minute, and no bird was stuck feeding, marching or nesting.
- The built page in Chromium, with a mouse, keys and touch: undoing twice, U with Ctrl or with the guide open, letting go over a button or outside the window, opening the guide mid-stroke, two mouse buttons, pinches, a canceled touch and turning the phone.
- Whether each control can be pressed in 42 sizes of window, with and without touch, before Undo was added and after. At the ticket's two sizes, all can.

I didn't try a real GPU or phone, or check by hand which parade each bird chooses.

### Bugs
**1. The brush goes on painting after its button is let go, if the right button is down.**
- Input: in a window of 1280 by 800, pause. With the brush, press the left button at pixel (1072, 496). Press the right button, and let go of the left. Wait a second or two, drag to (720, 656), and let go. Someone who meant to move the view, and changes buttons, would do this.
- Right answer: the stroke ends, at the latest, when the left button is let go. README.md gives the right button for moving the view, and has Undo disabled only while the brush is down.
- What it did: with only the right button held, the painted figure rose from about 53,000 to 374,000, and Undo stayed disabled. Zoomed in, the same kind of drag painted and didn't move the view. Undo does take it all back afterward.

**2. In a small window, toolbar buttons lie under other controls and can't be pressed.**
- Input: with a mouse, in a window of 500 by 400, click "About the lake".
- Right answer: the guide opens. That button was clear at this size before Undo was added.
- What it did: nothing, since "Show all" is drawn on top of it. It's the same at 560 by 400. At 540 by 360, the zoom buttons now cover "Hurry time".
- These were covered before Undo too: "About the lake" at 540 by 360, that and "Hurry time" at 480 by 320, and all three zoom buttons at 568 by 232. A phone has no keys to use instead.

### For the owner to decide
README.md names the first four, and the program does as it says. Places are in paces, and dabs have a radius of 56.

1. **Should Undo bring back a ground that the stroke retired?** Dab 2,600 units at each of the six places in the ticket's case 5, and run for 300 seconds. Dab at (700, 130), and undo it at once. Ground 1, with its flock of 2,638 and its 707 fledged, is gone for good. So the stray stroke that Undo was asked for can still cost a ground.
2. **Should a late Undo remove a ground that birds have lived on?** Dab 2,600 units at (1340, 620), run for 300 seconds, and undo. Only 486 of its 127,764 units are taken back, but its row goes, with 3,184 mated and 1,051 fledged. There's no warning or redo, and the button is next to the hand's.
3. **Should what birds have eaten stay?** Dab 600 units at (1340, 620), and undo it after 10 seconds. 3,122 units stay, and count as painted. Birds that had set out still come, so 6 seconds later 662 are feeding where the bloom was.
4. **Should a dab from the keyboard keep its ground when the stroke around it is undone?** Hold the brush at (1340, 620), dab at (1360, 640), lift and undo. The dab's 30,784 units stay, but become Unmarked, with no flag.
5. **Should a slow pinch paint?** With the brush in hand, a second finger that landed 0.08 seconds after the first painted nothing. At 0.3 seconds, it left 43,000 units and a flag, and the stroke before could no longer be undone.
