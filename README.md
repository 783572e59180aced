# Earning the Pink

A soda lake seen from above, with fifty thousand pale flamingos. You paint algae into the shallows, and the birds that feed there turn rose and coral. They march in parades with birds of their own shade, pair off, and fade as they feed their chicks on the islands. Then they go back to where they fed, so the lake becomes a map of who has eaten well.

It's written in Stet, and needs a browser that has WebGPU.

    stet run      # serves it at http://127.0.0.1:8080
    stet prove    # proves the rules
    stet test     # takes some minutes, since Chromium draws the lake in software

## What you can do
- **Paint** by dragging. A quick stroke turns many birds rose, and holding still makes a thick bloom that turns them coral.
- **Zoom** with the wheel or a pinch, until you can see each bird's neck and shadow. Move with the hand tool, the right button, two fingers or the arrow keys.
- **Follow a bird** by clicking it with the hand. The spyglass stays on it, and says what it's doing.
- **Pause or hurry** time. Press `?` for the keys.
- **Leave it alone.** There's one bloom at the start, shed feathers rot and feed wild ones, and a fish eagle flushes the flocks.

## Its rules
These are proved:
- **Pigment is counted in whole units, and only painting adds more.** The units in algae, birds, chicks and shed feathers always add up to those that were there at the start, plus those painted since. No step of the world changes that sum.
- **A bird joins the visible parade nearest its own shade.** Given the parades' places and shades, the one that's chosen is within 170 paces, on a map that's 1,600 wide, and no other within that distance is nearer in shade. If every one in sight is more than 11 shades off, and only then, the bird starts its own. Working out those places and shades, and going to the parade that's chosen, are only tested. A parade's shade is the mean of its members', and one that has begun to break up takes nobody new.
- **No bird has more than one mate at a time.** In the record of mates, a bond is always mutual, no bird is its own mate, and no two birds have the same one. That the birds at a nest are the ones on record is only tested.

These are only tested:
- Algae grow only in the shallows.
- Parents fade by just what their chick gains, and part when it has grown. It sheds its pigment as down and leaves for another lake, so the adults stay at fifty thousand.
- A bird holds up to 100 units, and needs 25 to find a mate. It needs more as the 5,000 nests fill, so the last of them go to the brightest.
- The picture matches the world. Tests look for the lake, blooms, birds that wade, fly, feed, march and nest, eggs, chicks, fledglings, feathers and the eagle, and read the panels' figures. They don't look at shadows, ripples, reflections, empty nests or washed-up feathers.

It has been drawn only by a software GPU, so its frame rate on a real one hasn't been measured.

## The code
It's all in site/src.

| Folder | What's in it |
|-|-|
| rules | The three proved rules, in whole numbers |
| life | The simulation, which runs on the CPU. Start with world.stet. Each bird takes one turn a second |
| picture | The shaders, starting from scene.stet. They glide each bird between its turns, and use no images |
| page | The controls, the panels and the loop that runs each frame |

The page uses Stet's look, icons, dialog, tooltips, shortcuts and gestures, and extra/zoomable's rules and buttons. It leaves that package's `Zoomable` frame, which enlarges a finished picture and pans at every drag, where the lake has to be drawn again at each scale, and a drag paints.
