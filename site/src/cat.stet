// The shop's cat, who can't abide a false ring.
import ./shop
import ./vault

type Mood = dozing | watching | pleased | startled

fn current_mood() -> Mood {
  if vault.game.track.is_open() { return :watching }
  if shop.is_ringing and shop.last_drop is some(drop) {
    return if drop.rang_false { :startled } else { :pleased }
  }

  if vault.game.in_flight is not none { return :watching }
  match shop.stage {
    :solved_day | :solved_in_run(_) => :pleased
    :in_play | :closed(_) => :dozing
  }
}

pub view Cat() {
  live mood = current_mood()

  <g class="cat {@mood.name}" transform="translate(546 672)">
    <ellipse class="shadow" rx="44" ry="7"/>
    <path class="tail" d="M 24 -8 C 52 -8 34 -44 45 -62"/>
    if @mood == :startled {
      <path
        class="fur"
        d="M -30 0 l -13 -10 8 -6 -11 -13 12 -3 -8 -16 13 1 -4 -17 16 -10 h 34 l 16 10 -4 17 13 -1 -8 16 12 3 -11 13 8 6 -13 10 z"
      />
    } else {
      <path class="fur" d="M -28 0 C -46 -14 -30 -56 -17 -76 H 17 C 30 -56 46 -14 28 0 Z"/>
    }
    <path class="bib" d="M -15 -66 Q -14 -34 0 -22 Q 14 -34 15 -66 Z"/>
    <path
      class="stripes"
      d="M -32 -24 l 9 3 M -29 -38 l 9 3 M 32 -24 l -9 3 M 29 -38 l -9 3 M 0 -16 V -4"
    />
    <ellipse class="bib" cx="-11" cy="-3" rx="10" ry="6"/>
    <ellipse class="bib" cx="11" cy="-3" rx="10" ry="6"/>
    <g transform="translate(0 -86)"><Head mood={@mood}/></g>
  </g>
}

view Head(mood: Mood) {
  <g class="head">
    <path class="fur" d="M -28 -6 L -27 -38 L -6 -21 H 6 L 27 -38 L 28 -6 Z"/>
    <path class="pink" d="M -23 -16 V -29 L -13 -21 Z M 23 -16 V -29 L 13 -21 Z"/>
    <ellipse class="fur" rx="31" ry="24"/>
    <path class="stripes" d="M 0 -22 v 8 M -8 -21 v 5 M 8 -21 v 5"/>
    <ellipse class="bib" cy="12" rx="13" ry="10"/>
    <path class="pink" d="M -4 5 h 8 l -4 5 z"/>
    <path class="whiskers" d="M -15 9 l -24 -4 M -15 13 l -23 4 M 15 9 l 24 -4 M 15 13 l 23 4"/>
    match mood {
      :dozing => <path class="line" d="M -19 -3 q 6 5 12 0 M 7 -3 q 6 5 12 0"/>
      :pleased => <path
        class="line"
        d="M -19 -1 q 6 -9 12 0 M 7 -1 q 6 -9 12 0 M -8 13 q 4 6 8 0 q 4 6 8 0"
      />
      :watching => <Eyes pupil_width={4.5}/>
      :startled => {
        <Eyes pupil_width={1.5}/>
        <ellipse class="pupil" cy="17" rx="4" ry="5"/>
      }
    }
  </g>
}

view Eyes(pupil_width: F64) {
  for x in [-13, 13] {
    <circle class="eye" cx={x} cy="-4" r="7.5"/>
    <ellipse class="pupil" cx={x - 2} cy="-4" rx={pupil_width} ry="5.5"/>
  }
}
