# turnorder

Turn order and status effects for a fantasy contest: a library written in Stet, for a Go server to call.

The server supplies creatures, abilities, charms and reactions, and then each player's action. The
library decides who acts next, applies effects such as haste, sleep and shields, and works through
every reaction before time moves on. Each turn comes back as an account in which every change is
linked to its cause.

## Running it

You need Go 1.24 or later, and a C compiler for cgo.

```sh
stet release turnorder.stet --lib c -o hosts/go/lib
cd hosts/go
go run ./demo -seed 3    # plays a whole battle, and prints each turn
go test ./...
```

To use it from your own module, add `require turnorder v0.0.0` and
`replace turnorder => PATH/hosts/go` to go.mod. With `import to "turnorder"`:

```go
hit := []to.Step{{Effect: to.Damage(to.Dice{Count: 1, Sides: 6, Plus: 1})}}
battle, err := to.New(to.Setup{
	Seed: 7,
	Creatures: []to.Creature{
		{Name: "Ann", Team: "heroes", Health: 20, Speed: 120,
			Abilities: []string{"Slash"}, Reactions: []string{"Riposte"}},
		{Name: "Imp", Team: "monsters", Health: 15, Speed: 100, Reactions: []string{"Riposte"}},
	},
	Abilities: []to.Ability{{Name: "Slash", Steps: hit}},
	Reactions: []to.Reaction{{Name: "Riposte", Trigger: to.OnHurt, Target: to.TheInstigator, Steps: hit}},
})
if err != nil {
	log.Fatal(err)
}
defer battle.Close()

turn, err := battle.Play(to.Action{Actor: "Ann", Ability: "Slash", Target: "Imp"})
if err != nil {
	log.Fatal(err) // A *to.Refusal says why, and has spent nothing.
}
fmt.Print(turn)
```
```
 0 Ann's turn begins.
 1   Ann uses Slash on Imp. [0]
 2     Imp loses 6 health, and has 9. [1]
 3       Imp's Riposte fires. [2]
 4         Ann loses 3 health, and has 17. [3]
 5           Ann's Riposte fires. [4]
 6             Imp loses 7 health, and has 2. [5]
 7   Ann's turn ends. [0]
```

| A battle's method | What it gives |
|-|-|
| `Status()` | Who's next or who has won, and each creature's health, mana, charms and cast |
| `Play(action)` | One turn's account, or a refusal. An action with no ability passes |
| `Preview(action, luck)` | The same, without changing anything. Show players `LowLuck`, `AverageLuck` or `HighLuck`, since `RealLuck` reveals the coming rolls |
| `Forecast(n)` | Whose the next n turns will be, if nothing happens but that charms wear off |

[setup.go](hosts/go/setup.go) describes every field, and [the demo's content](hosts/go/demo/content.go)
shows poison, counters, dodges and slow spells. Any number of goroutines may share a battle. The same
setup and actions always give the same battle, so store those to restore or replay one.

## A turn, in order

1. Time moves on until a creature's turn is due. Twice the speed gives twice the turns, and a tie
   goes to whoever is first in the roster.
2. The actor pays for its ability. One with a windup lands that many of its turns later. A creature
   that's asleep or casting can only pass, and the server sends that pass like any other action.
3. Just before the ability lands, reactions to being targeted fire, and may interrupt it.
4. Its steps land one at a time. Each lands on all of its recipients, and then the reactions that it
   set off fire in roster order. Each of those is finished, with all that it sets off, before the next.
5. Reactions to the end of the turn fire, such as poison. Then the actor's charms that have had their
   last turn wear off.

[NOTES.md](NOTES.md) has the finer rules.

## What's proved, and what's tested

These are proved of the engine's turns, for any setup and action, unless the call is aborted:

- **A charm lasts exactly its turns.** A stack starts with all of them, loses one in each of its
  bearer's later turns and none in anyone else's, and goes when none are left. If it goes sooner,
  the account gives a reason.
- **A renewed charm stays ready to act.** When a creature's action is over, each of its charms has as
  many stacks ready to react to the end of the turn as it began the turn with, unless the account shows
  that it lost one other than by replacement. That those reactions then fire is only tested.
- **Every turn ends,** and no account shows a creature's reaction firing twice.
- **A refused action changes nothing,** including the dice. An action is refused exactly when the
  battle is over, it's out of turn, the actor is asleep, casting, short of mana or without that
  ability, or the target doesn't fit.
- **Turns go to the standing,** for as long as two enemies stand. Given each creature's pace, the
  timeline picks the one that's due first, and a faster pace never sends a creature back.
- Health and mana never exceed what a creature began with.

A preview can't alter the dice, because the compiler gives it the battle only to read. That each
event's cause is an earlier event is checked on every call.

The rest is only tested: the order of reactions and which ones fire, the amounts of damage, healing
and shielding, interruptions, working out paces and moving time on, previews' and forecasts' answers,
the JSON and the Go package. So is that an account has every change, with the right cause. For that, an auditor
rebuilds random battles from their accounts alone, and compares its state with the engine's. It also
works out which charms should react to the end of each turn, and how many times.

Numbers are checked as they come in. If the library runs out of memory or hits a bug, that battle
returns `ErrAborted` from then on, and the others carry on.

## Speed

From Go, a duel's turn takes about 20 µs. When everyone reacts to everyone by hitting every enemy, a
turn takes 0.1 ms with 8 creatures, 16 ms with 100, and 5 s (half a million events) with 1,000.
Nothing limits a setup's size, so take setups from your own content and not from players.
