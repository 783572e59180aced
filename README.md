# Earning the Pink

Earning the Pink is a small world to watch and play with in a browser. It shows a soda lake from above, with fifty thousand pale flamingos. You paint algae into the shallows, and the birds that feed there turn rose and coral. They march in parades with birds of their own color, pair off, and fade as they feed their chicks on the islands. Then they go back to where they fed, so the lake becomes a map of who has eaten well.

## Running it
It's written in Stet, and needs a browser that has WebGPU. Run this from the project's top, and open http://127.0.0.1:8080.

    stet run

## An example
1. Hold the mouse's button down for two seconds on the shallows, which are the lighter water, at the east end of the lake. In a window of 1280 by 800, pixel (1072, 496) is a good spot. A green bloom appears, with a flag numbered 1.
2. Press `H` to hurry time. White birds fly to the bloom, turn rose and coral as they feed, and march off in parades.
3. Wait a minute, and look at Ground 1 in the Feeding grounds panel. Its Flock and its Mated are each over a thousand, and its first chicks have fledged.
4. Click that row. The birds that your bloom fed keep their colors, and all the others are dimmed.

The lake also runs without a browser, and the same painting at the same moment always gives the same figures. This paints a thick bloom in that spot, runs the lake for 300 seconds, and reports on Ground 1.

    stet eval site/src/life/census.stet <<'END'
    var world = World(1); brush.paint_bloom(edit world, helpers.east_shallows, 56, 2_600); helpers.run_for(edit world, 300); Census(world).grounds[1]
    END

Its answer is this report. The bloom had 127,764 units of pigment, most of which are now in birds, and 1,051 of its chicks have fledged.

    GroundReport { number: 1, given: 127764, pigment: Totals { algae: 5355, birds: 79817, chicks: 13247, feathers: 29345 }, flock: 3537, mated: 3184, fledged: 1051 }

## What you can do
- **Paint** by dragging. A quick stroke turns many birds rose, and holding still makes a thick bloom that turns them coral. `A` makes a dab, which is a stroke of one press, in the middle of the view.
- **Undo** your last stroke with the toolbar's button or `U`.
- **See what each bloom did** in the Feeding grounds panel. It folds away, and starts folded in a window that's up to 560 wide or up to 480 high.
- **Light a ground** by choosing its row, or press `G` for each in turn. Its birds and chicks keep their colors, and all others are dimmed. Shed feathers fade too, since from afar they'd pass for the flock.
- **Zoom** with the wheel or a pinch. Move with the hand tool, the right button, Shift and a drag, two fingers or the arrow keys. Turning the window upright sets the view afresh.
- **Follow a bird** by clicking it with the hand, or press `F` for the one in the middle of the view. The spyglass stays on the bird that's drawn nearest, says what it's doing, and lists its units by ground.
- **Pause or hurry** time. Press `?` for the keys.
- **Leave it alone.** There's one bloom at the start, shed feathers rot and feed wild ones, and a fish eagle flushes the flocks.

## Words
- A **pace** is the lake's measure of distance. The map is 1,600 paces wide, and a flamingo is about two long.
- A **patch** is a square of the lake, 8 paces on a side, that holds its own algae. The code calls it a cell.
- A **unit** is the smallest amount of pigment.
- A bird's **shade** is the number of units in its plumage, from 0 for white to 100 for the deepest coral.
- A **ground**, or feeding ground, is a flag and all the pigment that was painted under its name.

## What's proved and what's only tested
The page can change the world only by stepping it, painting it or undoing a stroke, so the proofs hold whatever the viewer does. They say what can't go wrong. That birds do feed, parade, pair and raise chicks is only tested.

| Subject | Proved | Only tested |
|-|-|-|
| Pigment | The units always add up to those at the start, plus those painted and not taken back. Each of the panel's four figures counts just its own kind. The compiler checks that only the code for the brush and Undo paints, takes paint back or retires a ground. | The tests check when, where and how much the brush paints, and where one stroke ends and the next begins, which the proofs take on trust. |
| Parades | A bird joins the open parade in sight that's nearest its shade, and starts its own only if all are too far off. It sets off for that parade's line of march, and doesn't leave while it's open. A parade's shade is its birds' rounded mean. | The tests check the limits of 11 shades and 36 seconds, that a parade's middle is where its birds are, and that a bird reaches its place and keeps to it. |
| Marching | A marcher that has landed is never on land or in deep water. That's because the rule is checked at every step, which isn't taken if it fails, and at every landing place, where a failure is a panic. | The tests check that this stops nobody, even in a parade of all fifty thousand, and that the map's edge is dry, which keeps marchers on the map. They also check speeds and crowding. |
| Mates | Bonds are mutual, and no bird is its own mate or shares one. Each pair has its own nest, and stays together until the chick has grown. Once the two have left their parade, they do nothing but go to that nest and tend it. The chick gains just what those two lose, and a nest with no chick holds no pigment. | The tests check that the two come from one parade, stand by the nest with no third bird, and part and go home afterward. |
| Grounds | The grounds' units add up to the pigment in every bird, chick, feather and patch, and each ground's to what it was given. So do the figures for the rows and the spyglass, and no ground with pigment lacks a row. Moves are split by the rule below. Only a retirement changes a unit's ground, and it passes just that ground's units and figures to Unmarked. There are six flags at most, each takes the next number, and a stroke keeps its ground until that retires. A stroke that adds nothing changes nothing. | The tests check which flag a stroke goes to, which ground has gone longest without paint, the counts of Flock, Mated and Fledged, and that grounds make no difference to the birds. |
| Undo | It never takes more from a patch than the stroke put there. The painted figure and the ground's row go down by just that, and painted is never below 0. It changes no bird, chick, feather, nest, parade or pair, except by a retirement. With nothing to undo it changes nothing, and after it there's nothing to undo. | The tests check which stroke is the last, whether its flag goes with it, and how much of it has been eaten. So once the lake has run, it's only tested that Undo takes all that's left, and none of the ground's older algae. |
| Flags | Every flag is flown from its own foot, and no cloth or pole is placed on another's number. | The tests check that the page draws them there, and that a number fits its cloth. |

Every other rule below is only tested, and so is all that the page shows and does with a pointer or a key. The tests of the picture don't look at ripples, reflections, or the shadows of fliers and clouds. The page has been tried only in Chromium, on a software GPU, so its frame rate on a real one hasn't been measured. It isn't proved never to panic: an index, a sum or a plain `require` that the compiler can't prove is checked at run time.

    stet prove             # proves the rules
    stet test --scripts    # takes about half an hour, since Chromium draws the lake in software

The scripts are in site/test, and need node. They try the built page with Chromium's own mouse, and in many sizes of window.

## The rules
### Pigment
- Pigment is counted in whole units across algae, birds, chicks and shed feathers. Only painting adds more, and only Undo takes any back.
- Algae grow only in the shallows.
- The lake doesn't make up for the time that its tab was hidden.

### The brush
- The brush paints only while you hold it down, in a stroke that you began on lake that you could see. If the view moves meanwhile, the stroke goes on from whatever is under the brush now.
- A stroke ends when the left button is let go, even if another is still down, or when the tab is hidden or the lake stops being shown. If the page misses the release, the stroke ends as soon as the mouse moves, and that move paints nothing. The view never follows a mouse that has no button down.
- A second finger within 0.15 seconds makes a pinch that paints nothing, and a touch that's canceled that soon paints nothing either. After that, each just ends the stroke. The time is counted in frames, so it may run up to two frames over.
- A press on a panel never starts a stroke or picks a bird, though a stroke may pass under one. The title, with the counts beneath it, isn't a panel. The view can be moved and zoomed from the panel of pigment.
- Whatever you paint or undo while the lake isn't shown is ignored, as it is before the first frame or while the browser has taken its GPU away.

### Parades
- A bird joins the visible parade nearest its own shade. A parade's shade is the rounded mean of its birds', including those still flying in.
- A parade is visible if its middle is within 170 whole paces, so a bird beside the tail of a long one may not count it.
- A bird passes over a parade that's more than 11 shades off, or that has marched for 36 seconds and so is no longer open. If none is left, it starts its own. Nobody leaves a parade that's open.
- Marchers keep to the shallows, by the same measure that says where algae can grow. Birds in flight may cross anything, and parades may cross each other.
- A parade has no limit on its size. It bends around land and deep water, and narrows where it has to. One of more than about 2,000 birds also draws in its flank on a tight bend.
- A marcher goes no more than 10 paces a second from its third second afoot, and none is left behind. In open shallows, a parade of 1,500 keeps its full width and goes 3.2 paces a second. In the tested parades of up to 10,000, no more than 20 of one parade stand in a square two paces wide.

### Mates and chicks
- No bird has more than one mate at a time, and mates come from one parade.
- A bird needs a shade of 25 to find a mate. It needs more as the 5,000 nests fill, so the last of them go to the brightest.
- Once a pair has left its parade, it does nothing but go to its own nest and tend it. Only those two feed the chick, and they part and go home when it has grown.
- A grown chick sheds its pigment as down and leaves for another lake, so the adults stay at fifty thousand.

### Feeding grounds
- Every unit is of one ground. What was there at the start is Unmarked, which has no flag. Every tie goes to the older ground, and Unmarked is the oldest. Birds know nothing of grounds, lit or not.
- A stroke gets its ground when it first adds algae. That's the ground of the nearest flag within 60 paces of the brush's middle, or else a new one, with a flag there. A stroke that adds nothing changes nothing. Grounds are numbered from 1, and no number is used twice.
- A ground retires when the stroke that founded it is undone, however late, or when a seventh flag is planted and it has gone longest without paint. That goes by the order of the painting, even in a pause, and an undone stroke doesn't count.
- A retirement is for good, even if the stroke that caused it is undone. The ground's flag, row and light go, and its units and figures pass to Unmarked. If its stroke is still under way, the rest of that is Unmarked too.
- A unit keeps its ground through everything else. Units that move are split in proportion to what the giver holds. Each part is rounded down, and the units left over go, one each, to the largest remainders.
- A bird or chick belongs to the ground that it holds most of now, or to Unmarked if it has no pigment. Flock counts the adults that belong to a ground. Mated counts each partner for the ground that it belonged to when they paired. Fledged counts a chick as it leaves, for the ground that it belonged to when it had just grown.

### Undo
- Undo takes back the last stroke that added any algae, with either tool, paused or not, however that stroke ended and however long ago. Only that one can be undone, and there's no redo.
- It's disabled when there's no such stroke, while the brush is down, and while the lake isn't shown.
- The stroke's algae leave the water at once, and the painted figure and its ground's row go down to match. Algae that it was painted over stay.
- What birds have eaten of the stroke stays, and counts as painted, even once it has rotted into a wild bloom. Where a stroke lies over older algae of its own ground, the birds eat the stroke's first.
- The brush's stroke is later than a dab that's made during it, unless it adds no algae at all. The dab's algae stay, and are Unmarked if their ground retires with the stroke.
- Undo moves no bird, and breaks up no parade or pair. If a stroke is undone before the lake's next step, the birds go on just as if it had never been painted.

### The window
- No button is covered in any window at least as large as 320 by 400, 480 by 320 or 568 by 232. A tooltip may show over the next button for a moment, but that can be pressed through it.
- The panel of grounds scrolls where it has no room. The spyglass is left out of a window that's under 480 wide and under 470 high, and both it and the panel of pigment are left out of one that's under 320 high. The counts under the title go when it's up to 560 wide and under 360 high.
- No flag covers any of another's number, at any zoom, lit or not. Each pole's foot stays at its ground's place. A crowded flag has a longer pole, and hangs down if it would rise out of the window, so that six in a row stay within its height. A flag may still be under a panel, or cut off by the window's edge.

## The code
It's all in site/src, with each file's tests beside it. The styles are in site/style.css.

| Folder | What's in it |
|-|-|
| rules | It has the ledger of pigment, the ground of each unit, the choice of a parade and the record of mates, all in whole numbers. |
| life | The simulation runs on the CPU, and each bird takes one turn a second. Start with world.stet, whose claims use the words of books.stet and stroke_books.stet. For Undo, read last_stroke.stet. |
| picture | The shaders start from scene.stet. They glide each bird between its turns, and use no images. |
| page | It has the controls, the panels, the flags and the loop that runs each frame. To follow a stroke from its press to its end, read painter.stet. |

The page uses Stet's look, icons, dialog, tooltips, shortcuts and gestures, extra/data_table, and extra/zoomable's rules and buttons. It leaves that package's `Zoomable` frame, which enlarges a finished picture and pans at every drag, where the lake has to be drawn again at each scale, and a drag paints. It also leaves extra/undo, which brings back a whole earlier copy and so would turn the birds back too.
