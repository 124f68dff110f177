// Makes up a story, by filling a plot with lines from the topics.
import random { Rng }
import ./topics { Joy, Nuisance }

// A sentence's job in a plot. `news` begins a new joy, and `complaint` a new nuisance.
pub type Part =
  | small_talk
  | news
  | more
  | joke
  | warning
  | reprieve
  | relapse
  | loss
  | blow
  | aftermath
  | silver_lining
  | brave_joke
  | pause
  | last_laugh
  | complaint
  | detail
  | luck
  | riddance

// The topics in a shuffled order, so that none comes up again until all the others have.
pub type Deck { rng: Rng, joys: Pile<Joy>, nuisances: Pile<Nuisance>, openers: Pile<Text> }

type Pile<T> { cards: List<T>, top: Size = 0 }

fn shuffled<T: Copy>(edit rng: Rng, cards: [T]) -> Pile<T> {
  Pile { cards: rng.sample(cards, cards.size) }
}

fn Pile.current(self) -> read T { @cards[@top] }

fn Pile.next_card(edit self) { @top = (@top + 1) % @cards.size }

pub fn Deck.new(take rng: Rng) -> Deck {
  joys = shuffled(edit rng, topics.joys)
  nuisances = shuffled(edit rng, topics.nuisances)
  openers = shuffled(edit rng, topics.small_talk)
  Deck { rng, joys, nuisances, openers }
}

pub fn Deck.tell(edit self, plot: [Part]) -> List<Text> {
  var sentences = List<Text>(), name = ""
  for part in plot {
    match part {
      :small_talk => @openers.next_card()
      :news => {
        @joys.next_card()
        name = pick(edit @rng, @joys.current().names)
      }
      :complaint => {
        @nuisances.next_card()
        name = pick(edit @rng, @nuisances.current().names)
      }
      else => {}
    }

    line = @line_for(part).replace("NAME", name)
    sentences.push(choose_wording(edit @rng, line))
  }

  sentences
}

fn Deck.line_for(self, part: Part) -> Text {
  joy = @joys.current()
  nuisance = @nuisances.current()
  match part {
    :small_talk => @openers.current()
    :news => joy.news
    :more => joy.more
    :joke => joy.joke
    :warning => joy.warning
    :reprieve => joy.reprieve
    :relapse => joy.relapse
    :loss => joy.loss
    :blow => joy.blow
    :aftermath => joy.aftermath
    :silver_lining => joy.silver_lining
    :brave_joke => joy.brave_joke
    :pause => "…"
    :last_laugh => joy.last_laugh
    :complaint => nuisance.complaint
    :detail => nuisance.detail
    :luck => nuisance.luck
    :riddance => nuisance.riddance
  }
}

// One of the choices in "this|that|the other".
fn pick(edit rng: Rng, choices: Str) -> Text {
  rng.choice(choices.split('|').list()) else panic("splitting gives at least one part")
}

// Settles each [this|that] in a line.
fn choose_wording(edit rng: Rng, line: Str) -> Text {
  (before, some(rest)) = line.cut('[') else return line
  (choices, some(after)) = rest.cut(']') else panic("a [ in a topic isn't closed")
  "{before}{pick(edit rng, choices)}{choose_wording(edit rng, after)}"
}
