// The imaginary countries whose anthems are in the band's folder.
import random { Rng }

pub type Hue = red | blue | green | violet | pink | teal
pub type Pattern = cross | saltire | stripes | pale | chevron | disc | bend | diamond

pub data Country { key name: Text, anthem: Text, hue: Hue, pattern: Pattern }

const gazetteer: List<(Text, Text, Hue, Pattern)> = [
  ("Grand Pompia", "Behold Us, at Length", :red, :diamond),
  ("Umbrage", "We Have Not Forgotten", :red, :saltire),
  ("Borschtia", "O Beet Eternal", :red, :chevron),
  ("San Fiasco", "Next Time, Victory", :red, :bend),
  ("Drizzlemark", "It May Yet Brighten", :blue, :stripes),
  ("Low Soggia", "Above the Waves, Mostly", :blue, :chevron),
  ("Nearlande", "So Close, Our Homeland", :blue, :disc),
  ("Fjordinary", "Another Lovely Inlet", :blue, :cross),
  ("Turnipstan", "Deep Are Our Roots", :green, :disc),
  ("Upper Mossia", "Slowly We Spread", :green, :cross),
  ("Gherkinia", "Preserve Us", :green, :diamond),
  ("Hedgemony", "Our Borders, Neatly Trimmed", :green, :saltire),
  ("Bureaucrazia", "Hail (in Triplicate)", :violet, :stripes),
  ("Insomnia Minor", "Still We Are Awake", :violet, :disc),
  ("Vaguaria", "Land of Something or Other", :violet, :pale),
  ("Plumbria", "Ripe for Glory", :violet, :cross),
  ("Blancmange", "We Tremble but Stand", :pink, :pale),
  ("East Pardon", "After You, O Motherland", :pink, :chevron),
  ("Flamingola", "On One Leg, United", :pink, :bend),
  ("Marzipania", "Sweet and Somewhat Dense", :pink, :cross),
  ("Isle of Ahem", "If We Might Just Say", :teal, :saltire),
  ("Tepidor", "Our Lukewarm Hearts", :teal, :stripes),
  ("Costa Plenti", "Freedom, Plus Tax", :teal, :diamond),
  ("West Dawdle", "Arise, Eventually", :teal, :pale),
]

// No two of them have the same hue, so that their ribbons can be told apart.
pub fn random_countries(count: Size, edit rng: Rng) -> List<Country> {
  rng.sample(Hue.all, count).map(hue => {
    choices = gazetteer.filter(entry => entry.2 == hue)
    (name, anthem, _, pattern) = choices[rng.below(choices.size)]
    Country { name, anthem, hue, pattern }
  })
}

test "the countries of a ceremony all have different hues" (seed: u32) {
  var rng = random.new(seed)
  expect Set.of(random_countries(6, edit rng).map(land => land.hue)).size == 6
}

// Every flag is different.
expect Set.of(gazetteer.map(entry => (entry.2, entry.3))).size == gazetteer.size
