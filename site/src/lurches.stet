// A button for each lurch, and a list of who blocks whom in the one that's being followed.
import icons { Icon }
import ./bracing
import ./chalk
import ./journey
import ./packing
import ./ride { Lurch, Slide }
import ./words

pub view Lurches() {
  <section aria-labelledby="lurches">
    <h3 id="lurches" class="eyebrow">"Who blocks whom"</h3>
    <div class="lurches">
      for lurch in Lurch.all { <LurchButton lurch={lurch}/> }
    </div>
    if journey.followed is some(slide) and not slide.before.pieces.is_empty() {
      <ul class="fates">
        for i, fate in fates(slide) key i {
          <li class.slides={slide.distances()[i] > 0}>{words.capitalized(fate)}</li>
        }
      </ul>
    } else if packing.aboard.pieces.is_empty() {
      <p class="muted">"Load a case to see which ways it would slide."</p>
    } else if journey.is_packing {
      <p class="muted">"Choose a lurch to trace each chain to the wall."</p>
    }
  </section>
}

view LurchButton(lurch: Lurch) {
  slide: read Slide? =
    journey.slides.first_where(it => it.lurch == lurch and not it.before.pieces.is_empty())
  loose = slide.map(it => it.moved().size)

  <button
    class="plain lurch"
    class.holds={loose == 0}
    class.slides={(loose else 0) > 0}
    aria-pressed={journey.followed?.lurch == lurch}
    disabled={not journey.is_packing}
    on.click={journey.toggle(lurch)}
  >
    <span class="arrow" style.rotate="{chalk.degrees(lurch.direction)}deg">
      <Icon name={icons.arrow_right_to_line}/>
    </span>
    <b>{lurch.label}</b>
    <small>
      match loose {
        none => "–"
        some(0) => "all held"
        some(count) => "{count} loose"
      }
    </small>
  </button>
}

fn fates(slide: Slide) -> List<Text> {
  labels = slide.before.pieces.map(piece => piece.case.label)
  chains = bracing.chains(slide.before, slide.lurch.direction)
  List.filled_by(chains.size, i => if chains[i].is_empty() {
    "{labels[i]} slides {slide.distances()[i].with_noun("square", "squares")}"
  } else {
    chains[i].map(link => labels[link]).join(" → ") + " → wall"
  })
}
