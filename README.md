# turnorder

Turn order and status effects for a fantasy contest: a library written in Stet, for a Go server to call.

The server supplies creatures, abilities, charms and reactions, and then each player's action. The
library decides who acts next, applies effects such as haste, sleep and shields, and works through
every reaction before time moves on. Each turn comes back as an account in which every change is
linked to its cause.

## Running it

You need Go 1.24 or later, and a C compiler for cgo.

```sh
stet release turnorder.stet --lib c -o hosts/go/lib
cd hosts/go
go run ./demo -seed 2    # plays a whole battle, and prints each turn
go test ./...
```

To use it from your own module, add `require turnorder v0.0.0` and
`replace turnorder => PATH/hosts/go` to go.mod. If you run `go mod vendor`, do so after the release
above, since it copies the built library too. With `import to "turnorder"`:

```go
hit := []to.Step{{Effect: to.Damage(to.Dice{Count: 1, Sides: 6, Plus: 1})}}
battle, err := to.New(to.Setup{
	Seed: 7,
	Creatures: []to.Creature{
		{Name: "Ann", Team: "heroes", Health: 20, Speed: 120,
			Abilities: []string{"Slash"}, Reactions: []string{"Riposte"}},
		{Name: "Imp", Team: "monsters", Health: 15, Speed: 100, Reactions: []string{"Riposte"}},
	},
	Abilities: []to.Ability{{Name: "Slash", Steps: hit}},
	Reactions: []to.Reaction{{Name: "Riposte", Trigger: to.OnHurt, Target: to.TheInstigator, Steps: hit}},
})
if err != nil {
	log.Fatal(err)
}
defer battle.Close()

turn, err := battle.Play(to.Action{Actor: "Ann", Ability: "Slash", Target: "Imp"})
if err != nil {
	log.Fatal(err) // A *to.Refusal says why, and has spent nothing.
}
fmt.Print(turn)
```
```
 0 Ann's turn begins.
 1   Ann uses Slash on Imp. [0]
 2     Imp loses 6 health, and has 9. [1]
 3       Imp's Riposte fires. [2]
 4         Ann loses 3 health, and has 17. [3]
 5           Ann's Riposte fires. [4]
 6             Imp loses 7 health, and has 2. [5]
 7   Ann's turn ends. [0]
```

| A battle's method | What it gives |
|-|-|
| `Status()` | Who's next or who has won, and each creature's health, mana, charms and cast |
| `Play(action)` | One turn's account, or a refusal. An action with no ability passes |
| `Preview(action, luck)` | The same, without changing anything. Show players `LowLuck`, `AverageLuck` or `HighLuck`, since `RealLuck` reveals the coming rolls. But one luck sets everyone's dice, so those three aren't a player's worst and best cases |
| `Forecast(n)` | Whose the next n turns will be, if nothing happens but that charms wear off |

So don't call a move safe because a player survives all three previews. Say Ann has 5 health and deals 1d6,
and Imp has 6 and counters for 1d8. Low, average and high luck leave her with 4, 1 and 5. Yet she's defeated
whenever she rolls under 6 and Imp rolls over 4, which is five times in twelve.

[setup.go](hosts/go/setup.go) describes every field, and [the demo's content](hosts/go/demo/content.go)
shows poison, counters, dodges, slow spells, armor, rage, immunities, riders and a shield for heavy
blows. Any number of goroutines may share a battle. The same setup and actions always give the same
battle, so store those to restore or replay one.

## A turn, in order

1. Time moves on until a creature's turn is due. Twice the speed gives twice the turns. Whoever is
   due first goes first, even within one tick, and the roster settles an exact tie.
2. The actor pays for its ability. One with a windup lands that many of its turns later. A creature
   that's asleep or casting can only pass, and the server sends that pass like any other action.
3. Just before the ability lands, reactions to being targeted fire, and may interrupt it.
4. Its steps land one at a time. Each lands on all of its recipients, and then the reactions that it
   set off fire in roster order. Each of those is finished, with all that it sets off, before the next.
5. Reactions to the end of the turn fire, such as poison. Then the actor's charms that have had their
   last turn wear off.

Of one step's events, a reaction answers the first whose target still stands, or else the first. While it
waits and could still fire, later events don't set it off again. If it has steps, and all but its riders are
`ToTarget`, it doesn't fire while that target is defeated, and is saved for later. A charm reacts to the very
step that breaks it or uses up its last stack, but if a later step does that while the reaction waits, it
counts as a dispel.

Once two creatures have each had two turns since either's speed changed, they keep a steady rhythm. If
they're equally fast they alternate, and one that's twice as fast has two turns to each of the other's.
A new speed takes effect at the end of a tick, so that rounding may settle which of two nearly level
creatures is ahead, even where exact time would have tied them. That one then stays ahead.

## Kinds, modifiers, immunities and riders

**Kinds.** A setup may list `DamageKinds`, such as fire, and a damage step may name one as its
`DamageKind`. Its wounds and absorptions then name it too.

**Modifiers.** Creatures and charms may have any number of them, in `DamageDealt` and `DamageTaken`. Each
is a `Percent` from -100 to 1,000, for one `DamageKind` or else for all damage, and every stack counts.
The user's matching modifiers to damage dealt are added to 100, and kept between 0 and 1,000. So are the
recipient's to damage taken. The damage is the roll times both, rounded down once, and shields then
absorb it. Both are settled before the step lands on anyone, so a charm counts for the whole blow that
ends it. What a creature deals itself, such as its poison, is always dealt at 100%. Unless both are 100, a
`Modified` event comes first:

```
 1   Ann uses Firebolt on Imp. [0]
 2     Imp faces 13 fire damage: a roll of 11, dealt at 150% and taken at 80%. [1]
 3     Imp loses 13 health to fire, and has 87. [1]
```

**Immunities.** Creatures and charms may list `ImmuneToKinds` and `ImmuneToCharms`, and a charm may list
itself. A step that deals such a kind or applies such a charm may still miss. If it doesn't, it does
nothing and sets nothing off, and has one `Immune` event, such as "Golem is immune to fire." Stacks that
are already there run their course, and can be dispelled. Modifiers and immunities hold during sleep.

**Riders.** Any step but the first may say `IsRider`, and then rides on the nearest earlier step that
doesn't. That step *takes hold* on a recipient unless it misses, meets an immunity, leaves it unaffected
or is wholly absorbed. A rider only lands on those of its own recipients on whom that step took hold. But
one that's `ToUser` lands once if the step took hold on anyone, even by defeating them.

```go
plague := []to.Step{
	{Effect: to.Damage(to.Dice{Plus: 4}), DamageKind: "venom", To: to.ToEnemies},
	{Effect: to.Apply("Poison"), To: to.ToEnemies, IsRider: true},     // on those that were hurt
	{Effect: to.Heal(to.Dice{Plus: 3}), To: to.ToUser, IsRider: true}, // once, if any were
}
```

Where a rider doesn't land, it rolls no dice and isn't in the account. Where it does, it may still miss.
Reactions between the steps don't change what took hold, and each round of a stacked reaction is judged
apart. Reactions to being targeted fire as if nobody were immune and no step were a rider.

A percentage out of range, a kind on a step that isn't damage and a rider that comes first are each
refused as `InvalidSetup`, and the message says where. [NOTES.md](NOTES.md) has the finer rules of all
this, and of turns.

## Shields that wait for heavy blows

A charm with a `Shield` may give a `Threshold`, from 0 to 1,000,000,000, where 0 is the same as none.

```go
aegis := to.Charm{Name: "Aegis", Turns: 9, Shield: 20, Threshold: 10}
```

A *blow* is one damage step landing on one recipient, from an ability, a reaction or a preview. If it
weighs at least the threshold, that charm's stacks absorb it from its first point, oldest first among all
the shields that it meets. A lighter blow passes them by, and they aren't in the account as absorbing it.
Other shields may still absorb it, and the rest is a wound like any other. So this Aegis lets a blow of 9
through, and absorbs all of one of 10.

A blow's weight is its damage **before the recipient's modifiers to damage taken**. So an attacker's rage
can make a blow heavy enough, but the bearer's own armor or weakness only changes how much there is to
absorb. Otherwise armor could hurt its wearer, by turning an absorbed 10 into a wound of 9.

A blow is weighed once, before any shield absorbs part of it, and however little health the bearer has.
Blows are never added together, even those of one ability or one stacked reaction. The threshold stays the
same as the shield is spent, and may be larger than the shield. One that's out of range, or above 0 on a
charm with no shield, is refused as `InvalidSetup`, and the message says where.

## What's proved, and what's tested

These are proved for any setup and action, unless the call is aborted. They hold of the exported calls
that Go uses, as far as the report that's handed to the JSON encoder.

- **The battle keeps your setup.** It holds every creature, ability, charm and reaction as you gave it,
  and a stack of one of those charms has just the turns and effects that you gave the charm.
- **Turns come in order.** Everyone starts level, and runs at the pace that its speed and charms give.
  Time stops when the first standing creature is due, and the account is of that creature's turn, at
  that time. Nobody loses or gains ground in any other way, a faster pace never sends a creature back,
  and no change of pace reorders turns that are already due.
- **The defeated get no turns, and stay defeated.** There's a next turn for just as long as two
  enemies stand, and the winner is the team that's left.
- **A charm lasts exactly its turns.** A stack starts with all of them, loses one in each of its
  bearer's later turns and none in anyone else's, and goes when none are left. If it goes sooner, the
  account gives a reason, and the reason fits: a dispel of that charm, a new stack of it in the very
  next event, a shield with nothing left, a wound if the charm breaks on damage, or its bearer's defeat.
- **The account adds up.** Each creature's health, mana and stacks change by exactly what its events
  say. Health and mana never exceed what it began with.
- **Each event has a cause that could have brought it about.** Damage, say, points to an earlier
  ability or reaction that has a damage step, and a reaction points to the kind of event that it
  waits for. Where several events would fit, that it's the right one is only tested.
- **Every turn ends, and no creature's reaction fires twice in it.** Nor does an ability or a reaction
  land on a creature more often than its number of steps, times the `times` that it shows. That counts
  wounds, healing, regained mana, new stacks, misses, immunities and "unaffected", but not shields,
  dispels or interrupts.
- **Nothing gets past an immunity.** No damage is taken, from health or from a shield, by a creature
  that's immune to its kind, and no stack is gained or replaced by one that's immune to its charm.
- **The account names the ability and the target that were asked for,** right after the turn begins.
  That the steps then land on that target is only tested, and so is what a pass does.
- **A refused action changes nothing,** including the dice. An action that can be read is refused
  exactly when the battle is over, it's out of turn, the actor is asleep, casting, short of mana or
  without that ability, or the target doesn't fit. A preview is refused in just the same cases.
- **Previews, forecasts and the status change nothing,** including the dice.
- **The status is true** about who's next, who has won, everyone's health and mana, which stacks they
  have and how many turns each has left.

The next rules are each proved of one part of a turn, such as choosing a step's recipients or healing one
of them. That a turn uses each part when it should, and hands it the right creature, roll and percentage,
is only tested.

- **A renewed charm still fires at the end of the turn.** It counts as many stacks as the actor began the
  turn with, however often it's renewed, and never more. A stack that's lost in another way takes at most one
  from that count, and the charm's end while the reaction waits takes them all. Each charm's reaction to that
  turn's end then fires, unless no stack counts, its bearer is defeated, it's only for a defeated target or the
  battle is over. Its `times` is the stacks that count, and at most one more if the reaction is innate too.
- **A waiting reaction is stopped** if later steps have dispelled, broken or wholly used up all of the charms
  that gave it, and it isn't innate. So is one that's only for a defeated target, and one that answers a turn's
  end once the battle is decided. None of those is then in the account, or used up.
- **Of one step's events, a reaction picks the first whose target stands,** or else the first.
- **A reaction that's waiting and could still fire isn't set off again.** That it then fires in its own place
  is only tested, and so is that a later step does set off one that couldn't.
- **Equally fast creatures alternate,** once each has had two turns at that speed, wherever they start
  and whatever the others do.
- **A step's recipients are the standing creatures that it names.**
- **Damage, healing and regained mana are exact,** given the roll. The shields that a blow meets are spent
  before any health. Both percentages are worked out as above, from the creatures as they were before the
  step landed on anyone.
- **Lowering modifiers to damage taken never makes the same roll cost more health,** whatever the thresholds.
- **A blow takes nothing from a shield that it passes by.** That stack is left just as it was, unless the
  wound defeats its bearer or its charm breaks on damage. Which shields it passes depends only on their own
  thresholds, the roll and the percentage that it's dealt at, and so not on other shields or on health.
- **A stack is only replaced at its charm's limit,** and then it's the oldest. The new stack is given that
  one's place in the order of reactions, and any other new stack is given the last.
- **A dispel ends all of one charm's stacks,** and no others.
- **A step leaves an immune recipient just as it was,** and adds only a miss or an immunity to the account.
- **A rider's recipients are only those on whom its step took hold,** or the user if it's `ToUser` and the
  step took hold on anyone. Damage takes hold just where it costs health, and any other step just where it
  changes something. Reactions and other riders don't alter that. If the step took hold on nobody,
  the rider changes nothing, not even the dice or the account.

The rest is only tested:
- that all the steps of an ability or a reaction land, once for each of its `times`, so that a poison
  which fires does hurt
- that an ability's cost is paid, casts and interruptions, and the dice
- which other reactions fire, their order and their targets
- that reactions fire in the places that their stacks were given, so that a renewal leaves their order alone
- that a wound does end a charm that breaks on damage, as when it wakes a sleeper
- that a creature that's twice as fast has exactly two turns to each of the other's
- that shields absorb oldest first, and that the account shows no absorption by one that's passed by
- when there's a `Modified` event, its numbers and its place in the account
- that a rider lands after its step and before the next round, and that the immune are still targeted
- each event's `left` and its sentence, and that changes to shields and casts are in the account
- the rest of the status, such as what's left of a shield
- the reason that a refusal gives, and previews' and forecasts' answers
- which setups are refused, a turn's JSON, and the Go package
- that no bug aborts a call

Besides the examples, a referee in tests/ plays random battles by a plain version of the rules, with its
own dice. Every account, status, preview, forecast and refused action has to be exactly the referee's. An
auditor also rebuilds random battles from their accounts alone, and compares its state with the engine's.

Numbers are checked as they come in. If the library runs out of memory or hits a bug, that battle
returns `ErrAborted` from then on, and the others carry on.

## Speed

From Go, a duel's turn takes about 20 µs. When everyone reacts to everyone by hitting every enemy, a
turn takes 0.1 ms with 8 creatures, 16 ms with 100, and 2 s (half a million events) with 1,000.
A charm's reaction takes time with the square of its stacks: 15 ms for 1,000 stacks, and 1.5 s for 10,000.
Each blow adds up all the modifiers of all its user's and its recipient's stacks.
Nothing limits a setup's size, so take setups from your own content and not from players.
