// The things that visitors talk about. NAME stands for one of a topic's names, and [this|that] for
// one of the choices. A line has to have the cue for its part, and no other, which a test checks.

// Something that a visitor is fond of, and is about to lose.
pub data Joy {
  names: Text,
  news: Text,
  more: Text,
  joke: Text,
  warning: Text,
  reprieve: Text,
  relapse: Text,
  // This gives the cue early, which leaves the brows time to move. `blow` saves it for last.
  loss: Text,
  blow: Text,
  aftermath: Text,
  silver_lining: Text,
  brave_joke: Text,
  last_laugh: Text,
}

pub const joys: List<Joy> = [
  Joy {
    names: "Granny Ida|Aunt Mildred|Grandma Pearl|Aunt Winifred",
    news: "Wonderful news: NAME took up [skydiving|hang gliding|pole vaulting] at [ninety-four|eighty-nine|a hundred and one].",
    more: "She won a medal for it, and wore it [in the bath|to church|to the dentist].",
    joke: "Ha! She says the ground is for people with no imagination.",
    warning: "But she never would wear her glasses.",
    reprieve: "Luckily, she came down in [a mattress factory|a haystack|the vicar's trampoline].",
    relapse: "But it made her feel that nothing could touch her.",
    loss: "She died on Sunday, of something quite unrelated, in the middle of a crossword.",
    blow: "Anyway, I've just come from the funeral.",
    aftermath: "The funeral was well attended. We sang all her favorites.",
    silver_lining: "I inherited her helmet. It still smells of lavender.",
    brave_joke: "It's funny, I keep looking up whenever a bird goes over.",
    last_laugh: "You have to laugh: the will says to drop her from a great height.",
  },
  Joy {
    names: "Gerald|Mr. Biscuit|Lightning|Napoleon",
    news: "I'm so happy: NAME, my tortoise, has [turned ninety|woken up for spring|come home after six years].",
    more: "We were thrilled, and threw him a party with [a whole cucumber|three kinds of lettuce].",
    joke: "Ha! He has been running away from home since March.",
    warning: "But he has always been drawn to the [bypass|railway line|golf course].",
    reprieve: "Luckily, the postman carried him back in a hat.",
    relapse: "But somebody left the gate open again, for nine days.",
    loss: "He died on Tuesday, very peacefully, halfway through a strawberry.",
    blow: "By the time I caught up with NAME, he was dead.",
    aftermath: "The funeral procession went at his pace. It took all weekend.",
    silver_lining: "The good thing is, I can finally grow lettuce.",
    brave_joke: "It's funny, it was three days before we could be sure.",
    last_laugh: "You have to laugh: he gets about nearly as much as ever.",
  },
  Joy {
    names: "Big Brenda|the Duchess|Goliath|Clive",
    news: "I've won the county cup with my giant [pumpkin|turnip|cabbage], NAME.",
    more: "I was so proud that I had it put on my [passport|Christmas cards|front door].",
    joke: "Ha! It has had more offers of dinner than I have.",
    warning: "But the man next door has taken to keeping goats.",
    reprieve: "Luckily, they filled up on my washing and went home.",
    relapse: "But one of them has worked out the latch.",
    loss: "It was eaten in the night, every last bit, along with the rosette.",
    blow: "This morning I went down the garden, and NAME was gone.",
    aftermath: "There's just a dent in the earth now. I sit in it sometimes.",
    silver_lining: "Luckily, I saved one seed. I keep it in my wallet.",
    brave_joke: "It's funny, I still go out at night with its blanket.",
    last_laugh: "You have to laugh: the goat has taken the cup for largest goat.",
  },
  Joy {
    names: "Unsinkable II|Second Mortgage|Sea Biscuit|Doreen",
    news: "Good news: after [eleven|nineteen|thirty] years I've finished building my boat, the NAME.",
    more: "I'm thrilled to say the mayor came, with a [brass band|bottle of cider|very long speech].",
    joke: "Ha! We had to take the side off the house to get her out.",
    warning: "But I did have one bolt left over.",
    reprieve: "Luckily, it turned out to belong to the lawnmower.",
    relapse: "But then I found another, rather larger bolt.",
    loss: "She sank beside the jetty, quite slowly, while everyone was still waving.",
    blow: "We got about as far as the ducks, and she sank.",
    aftermath: "At low tide you can see the top of the little flag.",
    silver_lining: "The good news is that some eels have moved in.",
    brave_joke: "It's funny, I still put the captain's hat on every morning.",
    last_laugh: "You have to laugh: I'm the only one here who owns a submarine.",
  },
  Joy {
    names: "Wing Commander|Deirdre|Second Class|Little Ron",
    news: "My pigeon won the race from [Calais|Aberdeen|Ostend]! My own dear NAME!",
    more: "I'm so proud that I've given that bird the [spare room|best armchair|top bunk].",
    joke: "Ha! I'm fairly sure that part of it was done by train.",
    warning: "But a falcon has moved into the clock tower.",
    reprieve: "Luckily, it seems to prefer the market's sausage rolls.",
    relapse: "But the sausage stall is shut on Mondays.",
    loss: "We lost NAME on Monday, in thick fog, somewhere over the gasworks.",
    blow: "There was a small puff of feathers, and NAME was gone.",
    aftermath: "I still leave the little window open, just in case.",
    silver_lining: "The good thing is, the car has never been cleaner.",
    brave_joke: "It's funny, I said hello to a gray sock yesterday.",
    last_laugh: "You have to laugh: the falcon has taken to racing.",
  },
  Joy {
    names: "The Damp Heart|A Life in Gravel|Tuesday, Again|The Long Landing",
    news: "Wonderful news: I've finished my novel, “NAME”, all [nine hundred|two thousand] pages.",
    more: "A publisher was thrilled, and asked for it by Friday.",
    joke: "Ha! My mother is the villain, and she thinks it's about my aunt.",
    warning: "But there's only the one copy, and I write by candlelight.",
    reprieve: "Luckily, the cat knocked the candle into my soup.",
    relapse: "But I own a great many candles, and so much cat.",
    loss: "It burned last night, from the dedication right through to the epilogue.",
    blow: "I went to put the kettle on, and the whole thing burned.",
    aftermath: "All that's left is the word “meanwhile”.",
    silver_lining: "The good news is, the house was warm for once.",
    brave_joke: "It's funny, they did say that it needed cutting.",
    last_laugh: "You have to laugh: the fire chief called it a glowing debut.",
  },
  Joy {
    names: "Robin|Alex|Francis|Jo",
    news: "I'm engaged! NAME proposed [on the ferry|at the dump|halfway down a water slide].",
    more: "We're so happy that we've ordered a cake with [seven|nine|twelve] floors.",
    joke: "Ha! The ring was in a pie, and we had to wait two days for it.",
    warning: "But NAME has been spending a lot of time with the caterer.",
    reprieve: "Luckily, they were only discussing napkins.",
    relapse: "But nobody needs a weekend in Lisbon to discuss napkins.",
    loss: "NAME has gone off with the caterer, in the van with our names on the side.",
    blow: "I got home on Thursday, and NAME was gone.",
    aftermath: "I'm working through the cake by myself. I've reached the third floor.",
    silver_lining: "The good news is, I get to keep all four toasters.",
    brave_joke: "It's funny, I still lay out two napkins.",
    last_laugh: "You have to laugh: they've sent me a coupon for ten percent off.",
  },
  Joy {
    names: "Sir Reginald|Big Frank|the Admiral|Uncle Chilly",
    news: "I'm so proud: I built a snowman [twelve|fifteen|twenty] feet tall, called NAME.",
    more: "He won Citizen of the Year, by a wide margin.",
    joke: "Ha! He's the best listener in town, present company excepted.",
    warning: "But the forecast has begun to mention sunshine.",
    reprieve: "Luckily, the whole street turned out with umbrellas.",
    relapse: "But people can't be expected to stand there through April.",
    loss: "He melted over the weekend, an inch at a time, smiling all the way down.",
    blow: "I opened the curtains today, and NAME had melted.",
    aftermath: "We held the funeral around a bucket.",
    silver_lining: "The good thing is, the lawn has never looked better.",
    brave_joke: "It's funny, I can't bring myself to cook the carrot.",
    last_laugh: "You have to laugh: he's in the ice tray, and we're having him for drinks.",
  },
  Joy {
    names: "Just Spoons|Simply String|Lids, Lids, Lids|World of Left Gloves",
    news: "Good news: I've opened a little shop of my own, called NAME.",
    more: "I was thrilled when a customer came in, on only the [ninth|twelfth|twentieth] day.",
    joke: "Ha! I've been Employee of the Month two months out of three.",
    warning: "But the bank has started writing to me in red.",
    reprieve: "Luckily, it was only their printer running out of black.",
    relapse: "But then they sent two large men, also in red.",
    loss: "We closed on Saturday, and I had to unscrew the little bell myself.",
    blow: "So, as of five o'clock, NAME has closed.",
    aftermath: "I still turn the sign around every morning, at home.",
    silver_lining: "The good news is, I have presents for everyone, forever.",
    brave_joke: "It's funny, the last day was our best for sales.",
    last_laugh: "You have to laugh: I gave myself a terrible reference.",
  },
]

// Something that a visitor would be glad to see the back of.
pub data Nuisance { names: Text, complaint: Text, detail: Text, luck: Text, riddance: Text }

pub const nuisances: List<Nuisance> = [
  Nuisance {
    names: "Nigel|Mr. Crabtree|Dennis",
    complaint: "That awful NAME next door practices the [bagpipes|tuba|drums] at four in the morning.",
    detail: "He knows one tune, and he only knows the beginning.",
    luck: "Now he has won a grant to take it up full time.",
    riddance: "Well, he's gone, to a lighthouse, on a contract for twenty years.",
  },
  Nuisance {
    names: "Marjorie|Mrs. Plum|Glenda",
    complaint: "NAME stole my recipe for [chutney|lemon cake|pickled eggs], and put her own name on it.",
    detail: "She even copied the place where I'd spilled some.",
    luck: "And it won first prize, and she thanked everyone except me.",
    riddance: "Then her stall collapsed, in front of the judges, jar by jar by jar.",
  },
  Nuisance {
    names: "Mr. Pike|Sebastian|Colin",
    complaint: "My horrible boss, NAME, times our trips to the [kettle|toilet|stapler] with a stopwatch.",
    detail: "He has put a graph of it on the wall.",
    luck: "They've promoted him for it, and given him a second stopwatch.",
    riddance: "He was fired this morning, for being eleven seconds late from lunch.",
  },
  Nuisance {
    names: "Caesar|Attila|the Baron",
    complaint: "A dreadful [goose|swan|seagull] called NAME mugs me for my sandwich every single day.",
    detail: "He doesn't even want it. He just likes me not to have it.",
    luck: "He has won Best Loved Local Character, and there's to be a statue.",
    riddance: "Now he has gone south for the winter, and they say he means to stay.",
  },
]

// How a visitor may begin. The robot hears no cue in these.
pub const small_talk: List<Text> = [
  "Is this seat taken? I won't keep you long.",
  "They tell me that you're a very fine listener.",
  "What a lot of eyebrows you have.",
  "I don't usually talk to appliances.",
  "You remind me of my late toaster.",
  "I have to tell someone, and you seem to be bolted down.",
]
