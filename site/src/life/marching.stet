// Joining a parade, and keeping step with it.
import ./bird { Bird }
import ./books
import ./habitat { Habitat }
import ./nesting
import ./resting
import ./parades { Membership }

// Even a bird that arrives as the parade is breaking up displays for this long.
const least_seconds = 6

// Nobody chooses a bird that's paler than this.
pub const breeding_shade = 25

pub fn join_parade(edit bird: Bird, edit habitat: Habitat) {
  proved require bird.activity is :resting | :feeding(_), books.agree(bird, habitat)
  claim books.keeps_parades(old bird, old habitat, bird, habitat)
  claim books.keeps_pairs(old bird, old habitat, bird, habitat)
  claim books.keeps_chicks(old habitat, habitat)

  member = habitat.parades.join(bird.at(), bird.shade(habitat), habitat.shallows, edit habitat.dice)
  bird.begin(:marching(member))

  // It aims for where its place will be by the time that it lands.
  distance = (habitat.parades.place_of(member) - bird.at()).length()
  landing = habitat.parades.place_of(member, after: 3 + distance / 40)
  if not habitat.shallows.has(landing) { panic("a route has room for every place in its parade") }
  bird.destination = landing
}

pub fn march(edit bird: Bird, member: Membership, edit habitat: Habitat) {
  proved require identical(bird.activity, :marching(member)), books.agree(bird, habitat)
  claim books.keeps_parades(old bird, old habitat, bird, habitat)
  claim books.keeps_pairs(old bird, old habitat, bird, habitat)
  claim books.keeps_chicks(old habitat, habitat)

  edit now = bird.track.now
  place = habitat.parades.place_of(member)

  // Its place is in the shallows, but the way there from where it landed could cut a corner.
  step = now.at.mix(place, 0.6)
  if habitat.shallows.has(step) { now.at = step }
  now.turn_toward(habitat.parades.place_of(member, after: 1) - place, 4)
  habitat.crowd.stir(place, habitat.tick)

  if bird.seconds >= least_seconds and habitat.parades.has_finished(member) {
    court(edit bird, member, edit habitat)
  }
}

// A bird leaves the parade once it has a mate, or has no hope of one.
fn court(edit bird: Bird, member: Membership, edit habitat: Habitat) {
  if habitat.colony.home_of(bird.id) is some(nest) {
    habitat.parades.leave(bird.id, member)
    nesting.go_to_nest(edit bird, nest, habitat)
  } else if not has_hope(bird, member, habitat) {
    habitat.parades.leave(bird.id, member)
    resting.go_home(edit bird, edit habitat)
  } else if habitat.parades.find_partner(bird.id, member) is some(partner) {
    habitat.colony.pair_off(bird.id, partner, habitat.parades.all[member.parade].nesting_ground)
    if habitat.colony.mates.mate_of(bird.id) == partner {
      habitat.grounds.count_mated(habitat.ledger.origins.ground_of(:bird(bird.id)))
      habitat.grounds.count_mated(habitat.ledger.origins.ground_of(:bird(partner)))
    }
  }
}

// The birds grow choosier as the islands fill, so the last nests go to the brightest.
fn has_hope(bird: Bird, member: Membership, habitat: Habitat) -> Bool {
  has_company = habitat.parades.all[member.parade].size > 1
  standard = max(breeding_shade, habitat.colony.percent_taken() * 3 / 4)
  has_company and bird.shade(habitat) >= standard and not habitat.colony.is_full()
}
