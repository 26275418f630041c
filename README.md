# turnorder

This library runs the battles of a turn-based fantasy game. It's written in Stet, for a Go server to call.

Your server describes the creatures and what they can do, and then sends each player's action. The library
decides who acts next, applies effects such as haste, sleep and shields, and works through every effect that
sets off another before time moves on. Each turn comes back as an *account*, which is a list of events in
which every change is linked to its cause. Players, networking and storage are left to your server.

## What a battle is made of

- A **creature** has a team, health, mana and a speed. It *stands* until its health is gone, and then it's
  *defeated*. The list of creatures is the *roster*.
- A **step** does one thing, such as dealing damage, healing or applying a charm. It *lands* on its
  *recipients*, who are the target, the user, the user's allies or its enemies.
- An **ability** is a list of steps that a player can choose for a turn, and it may cost mana. One with a
  *windup* is a *cast*, which lands that many of its user's turns later.
- A **charm** is a status effect, such as haste, sleep, poison or a shield. Each time that it lands, its bearer
  gains a **stack** of it, which has the charm's full effect for a number of the bearer's turns. At the charm's
  limit on stacks, a new one replaces the oldest, which *renews* the charm. A *dispel* ends all of them.
- A **reaction** is a list of steps that *fires* when something happens, such as a wound or the end of a turn.
  The one that it happened to is the *subject*, and the one that did it is the *instigator*. A creature's own
  reactions are *innate*, and a charm can give it more. That's how a poison hurts at the end of each turn.

A **setup** lists all of these, with a seed for the dice. [setup.go](hosts/go/setup.go) describes every field.

## Playing a battle

You need Go 1.24 or later, and a C compiler for cgo. These commands build the library, and then play a whole
battle and print each turn. [The demo's content](hosts/go/demo/content.go) shows most of what a setup can do.

```sh
stet release turnorder.stet --lib c -o hosts/go/lib
cd hosts/go
go run ./demo -seed 2
```

To use it from your own module, add `require turnorder v0.0.0` and `replace turnorder => PATH/hosts/go` to
go.mod, where PATH is this folder. If you run `go mod vendor`, do so after the release above, since it copies
the built library too. This program plays one turn, in which Ann slashes an imp and they counter each other.

```go
package main

import (
	"fmt"
	"log"

	to "turnorder"
)

func main() {
	hit := []to.Step{{Effect: to.Damage(to.Dice{Count: 1, Sides: 6, Plus: 1})}}
	battle, err := to.New(to.Setup{
		Seed: 7,
		Creatures: []to.Creature{
			{Name: "Ann", Team: "heroes", Health: 20, Speed: 120,
				Abilities: []string{"Slash"}, Reactions: []string{"Riposte"}},
			{Name: "Imp", Team: "monsters", Health: 15, Speed: 100, Reactions: []string{"Riposte"}},
		},
		Abilities: []to.Ability{{Name: "Slash", Steps: hit}},
		Reactions: []to.Reaction{
			// Without an Instigator, a creature would counter its own poison too.
			{Name: "Riposte", Trigger: to.OnHurt, Instigator: to.Enemy, Target: to.TheInstigator, Steps: hit},
		},
	})
	if err != nil {
		log.Fatal(err)
	}
	defer battle.Close()

	turn, err := battle.Play(to.Action{Actor: "Ann", Ability: "Slash", Target: "Imp"})
	if err != nil {
		log.Fatal(err) // A *to.Refusal says why, and has spent nothing.
	}
	fmt.Print(turn)
}
```

It prints the turn's account. Each line ends with the number of the event that caused it.

```
 0 Ann's turn begins.
 1   Ann uses Slash on Imp. [0]
 2     Imp loses 6 health, and has 9. [1]
 3       Imp's Riposte fires. [2]
 4         Ann loses 3 health, and has 17. [3]
 5           Ann's Riposte fires. [4]
 6             Imp loses 7 health, and has 2. [5]
 7   Ann's turn ends. [0]
```

A server goes on asking `Status` who's next and passing that player's action to `Play`, until the battle is
over. Any number of goroutines may share a battle.

- `Status()` says who's next or who has won, and gives each creature's health, mana, charms and cast.
- `Play(action)` plays one turn and returns its account, or refuses. An action with no ability passes.
- `Preview(action, luck)` answers as `Play` would with that luck, and changes nothing. Show players `LowLuck`,
  `AverageLuck` or `HighLuck`, which give nothing away, since `RealLuck` reveals the coming rolls.
- `Forecast(n)` says whose the next n turns will be, if nothing happens but that charms wear off.

The same setup and actions always give the same battle, so store those to restore or replay one.

## What your server has to watch for

**The three previews aren't a player's worst and best cases,** since one luck sets everyone's dice. So don't
call a move safe because a player survives all three. Say Ann has 5 health and deals 1d6, and Imp has 6 and
counters for 1d8. Low, average and high luck leave her with 4, 1 and 5. Yet she's defeated whenever she rolls
under 6 and Imp rolls over 4, which is five times in twelve.

**A request that's sent twice can spend two turns.** An action doesn't say which turn it's for, and a fast
creature may be next again at once. So your server has to catch retries.

**A charm that spreads needs a modest limit on stacks.** If each stack applies the charm to all of its bearer's
allies, the stacks multiply in every turn. With the largest `MaxStacks`, turn 20 of five creatures took most
of a minute, and a call can't be canceled. With a limit of three, no turn of their first 100 has over 28 events.

**Nothing limits a setup's size,** so take setups from your own content and not from players. Its numbers are
checked as they come in, and a bad setup is refused as `InvalidSetup`, with a message that says what's wrong.

**A battle can be aborted.** If the library runs out of memory or hits a bug, that battle returns `ErrAborted`
from then on, and the others carry on.

## How a turn goes

1. Time moves on until a creature's turn is due. Twice the speed gives twice the turns. Whoever is due first
   goes first, and the roster settles an exact tie.
2. The actor pays for its ability. A creature that's asleep or casting can only pass, and the server sends
   that pass like any other action.
3. Just before the ability lands, reactions to being targeted fire, and may interrupt it.
4. Its steps land one at a time. Each lands on all of its recipients, and then the reactions that it set off
   fire in roster order. Each of those is finished, with all that it sets off, while the others *wait*.
5. Reactions to the end of the turn fire, such as poison. Then the actor's charms that have had their last
   turn wear off.

Each of a creature's reactions fires at most once in a turn. When it does, its steps land once for each stack
that gives it, and once more if it's innate. The account gives that number as its `Times`.

## How a step lands

A damage step that lands on one recipient is a *blow*. It may name a *kind* of damage, such as fire, from the
setup's `DamageKinds`. It goes through these stages, and any other step goes through the first two.

1. The step may miss.
2. A creature or its charms may be *immune* to some kinds and some charms. A step that deals such a kind or
   applies such a charm does nothing to it, and sets nothing off.
3. Creatures and charms may have *modifiers* to the damage that they deal and take, for one kind or for all.
   The user's matching ones are added to 100, and kept between 0 and 1,000, and so are the recipient's. The
   damage is the roll times both percentages, rounded down once. What a creature deals itself, such as its
   poison, is always dealt at 100%.
4. Shields absorb the damage, oldest first. A shield with a `Threshold` saves itself for heavy blows, and a
   lighter one passes it by. So with a threshold of 10, it lets a blow of 9 through, and absorbs all of a 10.
   The blow is weighed before the recipient's modifiers, so that armor never makes it hurt more.
5. What's left is a *wound*, which costs health, and ends any charm that breaks on damage.

A step *takes hold* on a recipient unless it misses, meets an immunity, changes nothing or is wholly absorbed.
A later step can be a *rider* on it, and then only lands on those of its own recipients on whom that step took
hold. A rider that's `ToUser` lands once if the step took hold on anyone, even by defeating them.

```go
venom := []to.Step{
	{Effect: to.Damage(to.Dice{Plus: 4}), To: to.ToEnemies},
	{Effect: to.Apply("Poison"), To: to.ToEnemies, IsRider: true},     // on those that were hurt
	{Effect: to.Heal(to.Dice{Plus: 3}), To: to.ToUser, IsRider: true}, // once, if any were
}
```

[NOTES.md](NOTES.md) has the finer rules of turns, steps and reactions.

## What's proved

Stet's compiler proves these for any setup and action, unless the call is aborted. They hold of the exported
calls that Go uses, as far as the report that's handed to the JSON encoder.

- **The battle keeps your setup.** It holds every creature, ability, charm and reaction as you gave it,
  and a stack of one of those charms has just the turns and effects that you gave the charm.
- **Turns come in order.** Everyone starts level, and runs at the pace that its speed and charms give.
  Time stops when the first standing creature is due, and the account is of that creature's turn, at
  that time. Nobody loses or gains ground in any other way, a faster pace never sends a creature back,
  and no change of pace reorders turns that are already due.
- **The defeated get no turns, and stay defeated.** There's a next turn for just as long as two
  enemies stand, and the winner is the team that's left.
- **A charm lasts exactly its turns.** A stack starts with all of them, loses one in each of its
  bearer's later turns and none in anyone else's, and goes when none are left. If it goes sooner, the
  account gives a reason, and the reason fits: a dispel of that charm, a new stack of it in the very
  next event, a shield with nothing left, a wound if the charm breaks on damage, or its bearer's defeat.
- **The account adds up.** Each creature's health, mana and stacks change by exactly what its events
  say. Health and mana never exceed what it began with.
- **Each event has a cause that could have brought it about.** Damage, say, points to an earlier
  ability or reaction that has a damage step, and a reaction points to the kind of event that it
  waits for. Where several events would fit, that it's the right one is only tested.
- **Every turn ends, and no creature's reaction fires twice in it.** Nor does an ability or a reaction
  land on a creature more often than its number of steps, times the `Times` that it shows. That counts
  wounds, healing, regained mana, new stacks, misses, immunities and "unaffected", but not shields,
  dispels or interrupts.
- **Nothing gets past an immunity.** No damage is taken, from health or from a shield, by a creature
  that's immune to its kind, and no stack is gained or replaced by one that's immune to its charm.
- **The account names the ability and the target that were asked for,** right after the turn begins.
  That the steps then land on that target is only tested, and so is what a pass does.
- **A refused action changes nothing,** including the dice. An action that can be read is refused
  exactly when the battle is over, it's out of turn, the actor is asleep, casting, short of mana or
  without that ability, or the target doesn't fit. A preview is refused in just the same cases.
- **Previews, forecasts and the status change nothing,** including the dice.
- **The status is true** about who's next, who has won, everyone's health and mana, which stacks they
  have and how many turns each has left.

The next rules are each proved of one part of a turn, such as choosing a step's recipients or healing one
of them. That a turn uses each part when it should, and hands it the right creature, roll and percentage,
is only tested.

- **A renewed charm still fires at the end of the turn.** It counts as many stacks as the actor began the
  turn with, however often it's renewed, and never more. A stack that's lost in another way takes at most one
  from that count, and the charm's end while the reaction waits takes them all. Each charm's reaction to that
  turn's end then fires, unless no stack counts, its bearer is defeated, it's only for a defeated target or the
  battle is over. Its `Times` is the stacks that count, and at most one more if the reaction is innate too.
- **A waiting reaction is stopped** if later steps have dispelled, broken or wholly used up all of the charms
  that gave it, and it isn't innate. So is one that's only for a defeated target, and one that answers a turn's
  end once the battle is decided. None of those is then in the account, or used up.
- **Of one step's events, a reaction picks the first whose target stands,** or else the first.
- **A reaction that's waiting and could still fire isn't set off again.** That it then fires in its own place
  is only tested, and so is that a later step does set off one that couldn't.
- **Equally fast creatures alternate,** once each has had two turns at that speed, wherever they start
  and whatever the others do.
- **A step's recipients are the standing creatures that it names.**
- **Damage, healing and regained mana are exact,** given the roll. The shields that a blow meets are spent
  before any health. Both percentages are worked out as above, from the creatures as they were before the
  step landed on anyone.
- **Lowering modifiers to damage taken never makes the same roll cost more health,** whatever the thresholds.
- **A blow takes nothing from a shield that it passes by.** That stack is left just as it was, unless the
  wound defeats its bearer or its charm breaks on damage. Which shields it passes depends only on their own
  thresholds, the roll and the percentage that it's dealt at, and so not on other shields or on health.
- **A stack is only replaced at its charm's limit,** and then it's the oldest. The new stack is given that
  one's place in the order of reactions, and any other new stack is given the last.
- **A dispel ends all of one charm's stacks,** and no others.
- **A step leaves an immune recipient just as it was,** and adds only a miss or an immunity to the account.
- **A rider's recipients are only those on whom its step took hold,** or the user if it's `ToUser` and the
  step took hold on anyone. Damage takes hold just where it costs health, and any other step just where it
  changes something. Reactions and other riders don't alter that. If the step took hold on nobody,
  the rider changes nothing, not even the dice or the account.

## What's only tested

- Tests check that all the steps of an ability or a reaction land, once for each of its `Times`, so that a
  poison which fires does hurt. They also check costs, casts, interruptions and the dice.
- They check which other reactions fire, in what order and at what targets. That includes firing in the places
  that their stacks were given, so that a renewal leaves their order alone.
- They check that a wound ends a charm that breaks on damage, as when it wakes a sleeper.
- They check that a creature that's twice as fast has exactly two turns to each of the other's.
- They check that shields absorb oldest first, and that one that's passed by isn't shown as absorbing.
- They check that a rider lands after its step and before the next round, and that the immune are still targeted.
- They check the rest of the account, which is each event's `Left` and its sentence, the changes to shields
  and casts, and when there's a `Modified` event, with its numbers and its place.
- They check the rest of the status, such as what's left of a shield, and also the reason that a refusal gives
  and the answers of previews and forecasts.
- They check which setups are refused, a turn's JSON, the Go package, and that no bug aborts a call.

Besides the examples, a referee in tests/ plays random battles by a plain version of the rules, with its own
dice. Every account, status, preview, forecast and refused action has to be exactly the referee's. An auditor
also rebuilds random battles from their accounts alone, and compares its state with the engine's.

To check all of this, run `stet prove` and then `stet test --scripts`, which also runs the Go tests and the
program above.

## Speed

From Go, a duel's turn takes about 20 µs. When everyone reacts to everyone by hitting every enemy, a turn takes
0.1 ms with 8 creatures, 16 ms with 100, and 2 s with 1,000, which is half a million events. A charm's reaction
takes time with the square of its stacks, so 1,000 stacks take 15 ms and 10,000 take 1.5 s. Each blow adds up
all the modifiers of all its user's and its recipient's stacks.
