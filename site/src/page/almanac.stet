// The panels that say who has what color, and where all the pigment is.
import ../life/census { Census, Hue, bands }
import ./holders { HolderKind }
import ./surface { PointerArea }

pub view Happenings(census: Census) {
  <ul class="happenings">
    <li>"{census.feeding.with_commas()} feeding"</li>
    <li>{census.parades.with_noun("parade", "parades")}</li>
    <li>{census.pairs.with_noun("pair", "pairs")}</li>
    <li>"{census.fledged.with_commas()} fledged"</li>
  </ul>
}

pub view Almanac(census: Census) {
  <PointerArea
    area={:quiet_panel}
    class="almanac panel"
    role="complementary"
    aria-label="Who has the pigment"
  >
    <Spectrum by_band={census.by_band}/>
    <ul class="hues">
      for hue in Hue.all {
        <li class="is-{hue.name}">"{census.by_hue[Int(hue)].with_commas()} {hue.name}"</li>
      }
    </ul>
    <Accounts census={census}/>
  </PointerArea>
}

// The palest band is cut off at the top, or it would flatten all the others.
view Spectrum(by_band: [Size]) {
  tallest = max(by_band[1..].max() else 0, 500)

  <div class="spectrum" role="img" aria-label="How many birds have each shade, from white to coral">
    for band, count in by_band key band {
      <span
        style.height="{min(count * 100 / tallest, 100)}%"
        style.background-position-x="{band * 100 / (bands - 1)}%"
      ></span>
    }
  </div>
}

view Accounts(census: Census) {
  <section class="accounts">
    <h2>"Units of pigment"</h2>
    <dl>
      for kind in HolderKind.all {
        <div><dt>{kind.heading}</dt><dd>{kind.units_in(census.pigment).with_commas()}</dd></div>
      }
    </dl>
    <p>"= {census.at_start.with_commas()} at first + {census.painted.with_commas()} painted"</p>
  </section>
}
