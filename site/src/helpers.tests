import ./evidence { Drop, Evidence }
import ./handful { Handful }

// Builds evidence from pictures of its drops. In "..xxx." three coins rang false, and in "o....o"
// the last and the first rang true.
pub fn evidence_from(fake_count: Size, pictures: [Str]) -> Evidence {
  var evidence = Evidence(pictures[0].size, fake_count)
  for picture in pictures {
    evidence.add(Drop { handful: handful_from(picture), rang_false: picture.has('x') })
  }

  evidence
}

pub fn handful_from(picture: Str) -> Handful {
  coin_count = picture.size
  size = picture.bytes.count(coin => coin != '.')
  for first in 1..coin_count {
    if picture[first] != '.' and picture[first - 1] == '.' {
      return Handful { first, size, coin_count }
    }
  }

  Handful { first: 0, size, coin_count }
}
