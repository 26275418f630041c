package turnorder

import "testing"

func TestCharmsAreGainedAndLost(t *testing.T) {
	setup := duel()
	setup.Charms = []Charm{{Name: "Slow", Turns: 3, MaxStacks: 2, SpeedPercent: -25}}
	abilityIn(setup, "Zap").Steps = []Step{{Effect: Apply("Slow")}, {Effect: Dispel("Slow")}, {Effect: Apply("Slow")}}
	battle := start(t, setup)
	expectEqual(t, must(battle.Play(zap)).Events[3:5], []Event{
		{Kind: GainedCharm, Cause: 1, Creature: "Imp", Charm: "Slow", Stack: 1, Turns: 3, Text: "Imp gains Slow for 3 turns."},
		{Kind: LostCharm, Cause: 1, Creature: "Imp", Charm: "Slow", Stack: 1, Ending: Dispelled, Text: "Imp's Slow is dispelled."},
	})
	imp := statusOf(battle, "Imp")
	expectEqual(t, imp.SpeedPercent, 75)
	expectEqual(t, imp.Charms, []StackStatus{{Charm: "Slow", Stack: 2, TurnsLeft: 3}})
}

func TestAShieldedSleeperSleepsOn(t *testing.T) {
	setup := duel()
	setup.Charms = []Charm{{Name: "Cocoon", Turns: 2, Shield: 5, Sleeps: true, BreaksOnDamage: true}}
	abilityIn(setup, "Zap").Steps = []Step{{Effect: Apply("Cocoon")}, {Effect: Damage(Dice{Plus: 3})}}
	battle := start(t, setup)
	expectEqual(t, must(battle.Play(zap)).Events[4], Event{
		Kind: Absorbed, Cause: 1, Creature: "Imp", Charm: "Cocoon", Stack: 1, Amount: 3, Left: 2,
		Text: "Imp's Cocoon absorbs 3 damage.",
	})
	imp := statusOf(battle, "Imp")
	expectEqual(t, imp.IsAsleep, true)
	expectEqual(t, imp.Charms[0].Shield, 2)
	expectEqual(t, reasonOf(battle.Play(Action{Actor: "Imp", Ability: "Zap"})), Asleep)
	expectEqual(t, must(battle.Play(Action{Actor: "Imp"})).Events[1].Kind, Slept)
}

func TestAReactionIsLinkedToItsCause(t *testing.T) {
	setup := duel()
	setup.Reactions = []Reaction{{
		Name: "Spite", Trigger: OnHurt, Subject: Ally, Instigator: Enemy, Target: TheInstigator,
		Steps: []Step{{Effect: Damage(Dice{Plus: 1})}},
	}}
	creatureIn(setup, "Imp").Reactions = []string{"Spite"}
	expectEqual(t, must(start(t, setup).Play(zap)).Events[4:6], []Event{
		{Kind: Reacted, Cause: 3, Creature: "Imp", Reaction: "Spite", Times: 1, Text: "Imp's Spite fires."},
		{Kind: Hurt, Cause: 4, Creature: "Åsa", Amount: 1, Left: 8, Text: "Åsa loses 1 health, and has 8."},
	})
}

func TestACastIsInterrupted(t *testing.T) {
	setup := duel()
	abilityIn(setup, "Zap").Windup = 2
	setup.Abilities = append(setup.Abilities, Ability{Name: "Kick", Steps: []Step{{Effect: Interrupt()}}})
	creatureIn(setup, "Imp").Abilities = []string{"Kick"}
	battle := start(t, setup)
	expectEqual(t, must(battle.Play(zap)).Events[1].Kind, BeganCasting)
	expectEqual(t, statusOf(battle, "Åsa").Casting, &Cast{Ability: "Zap", Target: "Imp", Turns: 2})
	must(battle.Play(Action{Actor: "Imp"}))
	expectEqual(t, reasonOf(battle.Play(zap)), Casting)
	expectEqual(t, must(battle.Play(Action{Actor: "Åsa"})).Events[1].Kind, KeptCasting)
	expectEqual(t, must(battle.Play(Action{Actor: "Imp", Ability: "Kick", Target: "Åsa"})).Events[2].Kind, Interrupted)
	expectEqual(t, statusOf(battle, "Åsa").Casting, nil)
}
