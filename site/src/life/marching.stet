// Joining a parade, and keeping step with it.
import ./bird { Bird }
import ./habitat { Habitat }
import ./parades { Membership }

// Even a bird that arrives as the parade is breaking up displays for this long.
const least_seconds = 6

pub fn join_parade(edit bird: Bird, edit habitat: Habitat) {
  member = habitat.parades.join(bird.at(), bird.shade(habitat), habitat.shallows, edit habitat.dice)
  bird.begin(:marching(member))

  // It aims for where its place will be by the time that it lands.
  distance = (habitat.parades.place_of(member) - bird.at()).length()
  bird.destination = habitat.parades.place_of(member, after: 3 + distance / 40)
}

pub fn march(edit bird: Bird, member: Membership, edit habitat: Habitat) {
  edit now = bird.track.now
  place = habitat.parades.place_of(member)
  now.at = now.at.mix(place, 0.6)
  now.turn_toward(habitat.parades.place_of(member, after: 1) - place, 4)
  habitat.crowd.stir(place, habitat.tick)

  if bird.seconds >= least_seconds and habitat.parades.has_finished(member) {
    habitat.parades.leave(member)
    bird.begin(:resting)
  }
}
