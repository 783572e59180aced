# Earning the Pink

A soda lake seen from above, with fifty thousand pale flamingos. You paint algae into the shallows, and the birds that feed there turn rose and coral. They march in parades with birds of their own shade, pair off, and fade as they feed their chicks on the islands. Then they go back to where they fed, so the lake becomes a map of who has eaten well.

It's written in Stet, and needs a browser that has WebGPU.

    stet run      # serves it at http://127.0.0.1:8080
    stet prove    # proves the rules
    stet test     # takes some minutes, since Chromium draws the lake in software

With `--scripts`, the tests include those in site/test, which need node. They try the built page with Chromium's own mouse, and in many sizes of window.

## What you can do
- **Paint** by dragging. A quick stroke turns many birds rose, and holding still makes a thick bloom that turns them coral. If the view moves while the brush is down, it goes on from whatever is under it now.
- **Undo** your latest stroke, or dab from the keyboard, with the toolbar's button or `U`. It works with either tool, paused or not, however long ago you painted.
- **See what each bloom did.** A stroke founds a feeding ground, with a numbered flag. The Feeding grounds panel gives each one's units and where they are now, its flock, how often its birds have mated, and its fledged chicks. It folds away, and starts folded on a phone.
- **Light a ground** by choosing its row, or press `G` for each in turn. Its birds and chicks keep their colors, and all others are dimmed. Shed feathers fade too, since from afar they'd pass for the flock.
- **Zoom** with the wheel or a pinch, until you can see each bird's neck and shadow. Move with the hand tool, the right button, two fingers or the arrow keys. Turning the window upright sets the view afresh.
- **Follow a bird** by clicking it with the hand, or press `F` for the one in the middle of the view. The spyglass stays on it, says what it's doing, and lists its units by ground.
- **Pause or hurry** time. Press `?` for the keys.
- **Leave it alone.** There's one bloom at the start, shed feathers rot and feed wild ones, and a fish eagle flushes the flocks.

## Its rules
The page can change the world only by stepping it, painting it or undoing a stroke, so the proofs hold whatever the viewer does. They say what can't go wrong. That birds do feed, parade, pair and raise chicks is only tested. So is where one stroke ends and the next begins, which the proofs about strokes take on trust.

**Pigment is counted in whole units, and only painting adds more.**
- Proved: the units in algae, birds, chicks and shed feathers always add up to those that were there at the start, plus those painted since and not taken back by Undo. No step of the world changes that sum. Each of the four figures that the panel is given counts just the units of its own kind.
- Checked by the compiler: nothing on the page paints, or takes paint back, but the code that carries out the brush's strokes and Undo.
- Only tested: when, where and how much the brush paints, and that the panel prints each figure beside its heading.

**The brush paints only while you hold it down, in a stroke that you began on lake that you could see.**
- A stroke ends when the left button is let go, even if another is still down, or when the tab is hidden. If the page misses the release, it ends as soon as the mouse moves, and that move paints nothing. Undo can then take it back.
- A press on a panel never starts a stroke or picks a bird, though a stroke may pass under one. The title, with the line of counts beneath it, isn't a panel. The view can be moved and zoomed from the panel of pigment, as it can from the lake.
- Whatever you paint or undo while the lake isn't shown is ignored, as it is before the first frame or while the browser has taken its GPU away. A stroke ends when the lake goes.
- A second finger within 0.15 seconds makes a pinch that paints nothing. A later one ends the stroke, which Undo can take back. That time is counted in frames, so it may run up to two frames over.
- The view never follows a mouse that has no button down.
- All of this is only tested.

**A bird joins the visible parade nearest its own shade.** It passes over any that's more than 11 shades off, since birds march with others of similar brightness, and any that has marched for 36 seconds, since a parade has to end. A parade is seen by its middle, so a bird beside the tail of a long one may not count it.
- Proved: whenever a bird joins a parade, that parade is open, its middle is now within 170 paces of the bird, and no other such parade is nearer to the bird's own shade. If every one of them is too far off in shade, and only then, the bird starts its own. Places are taken in whole paces, on a map that's 1,600 wide.
- Proved: a parade's shade is the rounded mean of the birds that are in it now, including those still flying in. None of them leaves while it's open.
- Proved: a bird that joins a parade sets off for somewhere on its own line of march.
- Only tested: that "too far off" is more than 11 shades, and that a parade is open for 36 seconds. So is the geometry: that a parade's middle is where its birds are, and that a bird flies there, lands by its place and keeps to it.

**Marchers keep to the shallows,** by the same measure that says where algae can grow. Birds in flight may cross anything, and parades may cross each other. A parade has no limit on its size: it bends around land and deep water, and narrows where it has to. One of more than about 2,000 birds also draws in its flank on a tight bend, where it would otherwise fold over itself.
- Proved: from the moment that a marcher lands until it leaves its parade, it's never on land or in deep water. That holds because the rule is checked at every landing place and every step. A step that would break it isn't taken, and a landing place that would is a panic.
- Only tested: that routes leave room for every place, so that those checks stop nobody, even in a parade of all fifty thousand. Also that the map's edge is dry, which is what keeps marchers on the map.
- Only tested: that a marcher goes no more than 10 paces a second from its third second afoot, and that none is left behind. In the runs that are tested, with parades of up to 10,000, no more than 20 of one parade stand in a square two paces wide. In open shallows, a parade of 1,500 keeps its full width and goes 3.2 paces a second.

**No bird has more than one mate at a time.**
- Proved: a bond is always mutual, no bird is its own mate, and no two birds have the same one.
- Proved: every pair has a nest of its own, and a nest's two parents are each other's mates. They stay so until their chick has grown, and once they've left their parade they do nothing but go to that nest and tend it.
- Proved: only those two feed the chick. In each step until it has grown, it gains just what they lose. A nest with no chick holds no pigment.
- Only tested: that the two really stand beside the nest, that no third bird tends it, that they come from one parade, and that they part and go home when the chick has grown.

**Every unit of pigment is of one feeding ground.** What was there at the start is Unmarked, which has no flag. Every tie goes to the older ground, and Unmarked is the oldest. Birds know nothing of grounds.
- A stroke gets its ground when it first adds algae: that of the nearest flag within 60 paces of the brush's middle, or else a new one, with a flag there. A stroke that adds nothing changes nothing.
- Grounds are numbered from 1, and no number is used twice. A seventh flag retires the ground that has gone longest without paint, and all its pigment and figures pass to Unmarked.
- Longest without paint goes by the order of the painting, and not by the lake's clock, so even in a pause, a ground that you've just painted is never the one to go.
- If a stroke's own ground retires while the brush is still down, the rest of the stroke is Unmarked, like all else that was that ground's.
- Undoing the stroke that founded a ground retires it too. A unit keeps its ground through everything else. Units that move are split in proportion to what the giver holds. Each part is rounded down, and the units left over go, one each, to the largest remainders.
- A bird or chick belongs to the ground that it holds most of now, or to Unmarked if it has no pigment. Mated counts each partner for the ground that it belonged to when they paired. Fledged counts a chick as it leaves, for the ground that it belonged to when it had just grown.
- Proved: in every bird, chick, feather and patch of the lake, the grounds' units add up to the pigment that's there. Each ground's units add up to just what it was given. So do the four figures in each row that the panel is given, and no ground with pigment lacks a row. The spyglass's figures add up to its bird's pigment.
- Proved: every move is split by the rule above, and takes no more of a ground than the giver has. No move, painting or undo changes any unit's ground, but for a retirement, which passes just that ground's units, mated and fledged to Unmarked. The compiler checks that only the code for the brush and Undo causes one.
- Proved: there are six flags at most, and each new ground takes the next number. A stroke keeps the ground that it got, unless that retires, and one that adds nothing changes nothing.
- Only tested: which flag a stroke goes to, and which ground has gone longest without paint. So are the counts of Flock, Mated and Fledged, that each unit is shown under the right heading, and all that the panel, the flags and the light show.
- Only tested: that grounds, lit or not, make no difference to what the birds do.

**Undo takes back the latest stroke that added any algae,** and never more from a patch of the lake than that stroke put there.
- The stroke's algae leave the water at once, and the painted figure and its ground's row go down to match. Algae that it was painted over stay.
- What birds have eaten of the stroke stays, and counts as painted, even once it has rotted into a wild bloom. Where a stroke lies over older algae of its own ground, the birds eat the stroke's first.
- However late it comes, undoing the stroke that founded a ground retires that ground. Its flag, row and light go, its units and figures pass to Unmarked, and its number isn't used again.
- A ground that the stroke retired stays retired, so five flags are left.
- The brush's stroke is later than a keyboard dab made during it, unless it adds no algae at all. The dab's algae stay, and are Unmarked if their ground goes with the stroke.
- An undone stroke doesn't count in deciding which ground has gone longest without paint.
- Only that one stroke can be undone, and there's no redo. Undo is disabled before the first stroke, after an undo until the next stroke adds algae, while the brush is down, and while the lake isn't shown.
- Undo moves no bird, and breaks up no parade or pair. If a stroke is undone before the lake's next step, the birds go on just as if it had never been painted.
- Proved: however long ago the stroke was painted, Undo never takes more from a patch than it put there. The painted figure and the ground's row go down by just what's taken, and painted is never below 0.
- Proved: Undo changes no bird, chick, feather, nest, parade or pair, except that a retired ground's units in them become Unmarked. With nothing to undo it changes nothing, and after it there's nothing to undo.
- Only tested: how much of the stroke the birds have eaten. So once the lake has run, it's only tested that Undo takes all that's left of the stroke, and none of its ground's older algae.
- Only tested: which stroke is the latest, whether its flag goes with it, and which ground is then longest without paint. So are the button, the key and the light, and that the birds go on as if a stroke had never been painted.

**No button is covered,** in any window at least as large as 320 by 400, 480 by 320 or 568 by 232.
- The panel of grounds scrolls where it has no room. The spyglass is left out of a window that's under 480 wide and under 470 high, and both it and the panel of pigment are left out of one that's under 320 high. The counts under the title go when it's up to 560 wide and under 360 high.
- A tooltip may show over the next button for a moment, but that can be pressed through it.
- This is only tested, in Chromium.

**No flag covers any of another's number,** at any zoom, lit or not. Each pole's foot stays at its ground's place. A crowded flag has a longer pole, and hangs down if it would rise out of the window.
- Proved: wherever the feet are, every flag is flown from its own, and no flag's cloth or pole is placed on another's number.
- Only tested: that the page draws each foot, pole and cloth where it was placed, and that a number fits its cloth. So is that six flags in a row stay within the window's height. A flag may still be under a panel, or cut off by the window's edge.

These are only tested too:
- Algae grow only in the shallows.
- A grown chick sheds its pigment as down and leaves for another lake, so the adults stay at fifty thousand.
- A bird holds up to 100 units, and needs 25 to find a mate. It needs more as the 5,000 nests fill, so the last of them go to the brightest.
- A click follows the bird that's drawn nearest to it.
- The picture matches the world. Tests look for the lake, blooms, birds that wade, fly, feed, march and nest, a wader's shadow, empty nests, eggs, chicks, fledglings, feathers afloat and washed up, and the eagle, and read the panels' figures. They don't look at ripples, reflections, or the shadows of fliers and clouds.

The page isn't proved never to panic. Where the compiler can't prove an index, a sum or a plain `require`, it's checked at run time.

It has been drawn only by a software GPU, so its frame rate on a real one hasn't been measured.

## The code
It's all in site/src.

| Folder | What's in it |
|-|-|
| rules | The ledger, the ground of each unit in it, the coat of algae that Undo would take back, the choice of a parade and the record of mates, in whole numbers |
| life | The simulation, which runs on the CPU. Start with world.stet, whose claims tie the rules to the birds, in the words of books.stet. Each bird takes one turn a second |
| picture | The shaders, starting from scene.stet. They glide each bird between its turns, and use no images |
| page | The controls, the panels, the flags and the loop that runs each frame |

The page uses Stet's look, icons, dialog, tooltips, shortcuts and gestures, extra/data_table, and extra/zoomable's rules and buttons. It leaves that package's `Zoomable` frame, which enlarges a finished picture and pans at every drag, where the lake has to be drawn again at each scale, and a drag paints. It also leaves extra/undo, which brings back a whole earlier copy and so would turn the birds back too.
