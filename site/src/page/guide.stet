// The dialog that explains the lake.
import widgets/dialog { Dialog }

// Its children are the list of keys.
pub view Guide(children: view(), on.close) {
  <Dialog class="guide" aria-label="About the lake" on.close={on.close()}>
    <h2 tabindex="-1" autofocus>"Flamingos have to earn their pink"</h2>
    <p>
      "Drag across the shallows to paint algae. A quick stroke turns many birds rose, and holding "
      "still makes a thick bloom, which turns them coral."
    </p>
    <p>
      "A bird that has fed joins the parade in sight that's nearest its own shade. Marchers pair off "
      "and nest on the islands, where they fade as they feed their chicks. The last nests go to the "
      "brightest, and pale birds find no mate at all."
    </p>
    <p>
      "Pigment is never lost. It's shed in feathers, which rot and feed wild blooms. Only your brush "
      "adds more, and only Undo takes any back."
    </p>
    <p>
      "A stroke founds a feeding ground and plants its flag, unless it starts within 60 paces of one "
      "that's there. Its pigment stays that ground's wherever it goes, and a bird or chick belongs to "
      "the ground that it holds most of. What was here before you is Unmarked. There are six flags at "
      "most, so a seventh retires the one that has gone longest without paint into Unmarked."
    </p>
    <p>
      "Undo, or U, takes back your latest stroke, and its flag if it planted one. What birds have "
      "already eaten stays in the lake, and a ground that the stroke retired stays retired. Only that "
      "one stroke can be undone."
    </p>
    <p>
      "The Feeding grounds panel says where each ground's pigment is now, how large its flock is, how "
      "often its birds have mated, and how many of its chicks have fledged. Choose a row, or press G, "
      "to light that flock and dim the rest."
    </p>
    <p>
      "Scroll or pinch to zoom, and move with the hand, two fingers or the arrow keys. Click a bird "
      "with the hand to follow it in the spyglass."
    </p>
    children()
    <button class="primary" on.click={on.close()}>"Back to the lake"</button>
  </Dialog>
}
