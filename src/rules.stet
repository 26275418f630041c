// What a server supplies before a battle begins.

pub type Name = Text where not it.is_empty(), "can't be empty"

// These ranges are wide enough for any game, and narrow enough that no sum overflows.
pub type Amount = Int where 0 <= it <= 1_000_000_000
pub type Speed = Int where 1 <= it <= 10_000

pub data Creature { name: Name, team: Name, health: Amount, speed: Speed }
  where health > 0, "needs some health"

pub data Setup { creatures: List<Creature> }

pub type InvalidSetup = repeated(kind: Text, name: Text) | too_few_teams

pub InvalidSetup is Shown {
  fn text(self) -> Text {
    match self {
      :repeated(kind, name) => "more than one {kind} is named {name}"
      :too_few_teams => "a battle needs at least two teams"
    }
  }
}

// A setup that has been checked, so that every name in it stands for exactly one thing.
pub type Rules { pub readonly creatures: Map<Name, Creature> }

pub fn Rules.new(setup: Setup) -> Rules fails InvalidSetup {
  if Set.of(setup.creatures.map(creature => creature.team)).size < 2 { fail :too_few_teams }
  Rules { creatures: by_name("creature", setup.creatures, creature => creature.name) }
}

fn by_name<T: Copy + Owned>(kind: Str, items: [T], name_of: fn(T) -> Name) -> Map<Name, T> {
  var named = Map<Name, T>()
  for item in items {
    name = name_of(item)
    if named.has(name) { fail InvalidSetup.repeated(kind, name) }
    named[name] = item
  }

  named
}
