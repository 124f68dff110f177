// Makes up the people who come to see the robot.
import random { Rng }
import ../rules/script { Script }
import ./story { Deck }
import ./week { Day }

pub type Hair = bun | curls | bob | tufts | cap | quiff

// `skin`, `hair_color` and `coat` each pick one of `shades` colors in the style sheet.
pub data Looks { hair: Hair, skin: Int, hair_color: Int, coat: Int, has_glasses: Bool }

pub data Visitor { name: Text, looks: Looks, script: Script }

// Everyone meets the same visitors first, and this seed opens with a funeral.
pub const first_seed: u32 = 2

const shades = 5

const names: List<Text> = [
  "Maud", "Otis", "Priya", "Wendell", "Bea", "Kofi", "Ingrid", "Tomás", "Mei", "Horace", "Yusuf",
  "Dot", "Anouk", "Desmond", "Noor", "Lev", "Philippa", "Sunil", "Greta", "Barnaby",
]

// The same day and seed always bring the same people, so two designs can be compared fairly.
pub fn visitors_on(day: Day, seed: u32) -> List<Visitor> {
  var rng = random.stream(seed, Int(day))
  var deck = Deck(random.new(rng.next()))
  plots = day.plots()
  var visitors = List<Visitor>()
  for i, name in rng.sample(names, plots.size) {
    visitors.push(Visitor { name, looks: any_looks(edit rng), script: Script(deck.tell(plots[i])) })
  }

  visitors
}

fn any_looks(edit rng: Rng) -> Looks {
  Looks {
    hair: Hair.all[rng.below(Hair.all.size)],
    skin: rng.below(shades),
    hair_color: rng.below(shades),
    coat: rng.below(shades),
    has_glasses: rng.chance(0.4),
  }
}
