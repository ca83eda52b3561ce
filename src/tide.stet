// One tide: a beach, and the secret of who is behind each figure.
import random
import ./actions { Action }
import ./beach { Beach }
import ./sand { Stretches }
import ./view { View }

pub const beats_per_tide = 80

const people_per_stretch = 5
pub const max_people = people_per_stretch * sand.max_stretches

pub type Headcount = Int where 1 <= it <= max_people

// All that players can see of a new beach comes from `scenery`, so working that number out would
// tell them nothing about who is who.
pub data Luck { scenery: u64, secrets: u64 }

pub unique type Tide {
  pub readonly beach: Beach,
  pub readonly beats_left: Size = beats_per_tide,
  seats: List<Size>,  // each person's figure
}

// The crowd grows a stretch at a time, so its size doesn't tell anyone that they're alone.
fn stretches_for(people: Headcount) -> Stretches { people.ceil_div(people_per_stretch) }

pub fn Tide.new(people: Headcount, previous_names: [Text], luck: Luck) -> Tide {
  beach = Beach(stretches_for(people), previous_names, luck.scenery)
  var rng = random.new(luck.secrets)
  figures: List<Size> = List.filled_by(beach.figures.size, figure => figure)
  Tide { beach, seats: rng.sample(figures, people) }
}

// What each person sees.
pub fn Tide.views(self) -> List<View> { @seats.map(figure => View(@beach, figure)) }

// Plays a beat. There's a choice for each person, which is none if they've gone home. Their figure
// stays, since only a person could vanish.
pub fn Tide.advance(edit self, choices: [Action?]) {
  require choices.size == @seats.size and @beats_left > 0

  var attempts = List.filled(@beach.figures.size, Action.rest)
  for person, figure in @seats { attempts[figure] = choices[person] else :rest }
  @beach.advance(attempts)
  @beats_left -= 1
}
