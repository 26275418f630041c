package turnorder

import (
	"slices"
	"testing"
)

func burn(amount int) Step { return Step{Effect: Damage(Dice{Plus: amount}), DamageKind: "fire"} }

// fieryParty is a party whose setup lists fire.
func fieryParty(steps ...Step) Setup {
	setup := party(AtEnemy, steps...)
	setup.DamageKinds = []string{"fire"}
	return setup
}

func TestWoundsAndAbsorptionsNameTheirKind(t *testing.T) {
	turn := must(start(t, fieryParty(Step{Effect: Apply("Ward")}, burn(3))).Play(tryOn("Imp")))
	expectEqual(t, eventsOf(turn, Absorbed)[0].DamageKind, "fire")
	expectEqual(t, eventsOf(turn, Hurt), []Event{{
		Kind: Hurt, Cause: 1, Creature: "Imp", Amount: 2, Left: 18, DamageKind: "fire",
		Text: "Imp loses 2 health to fire, and has 18.",
	}})
	expectEqual(t, reasonOf(New(party(AtEnemy, burn(3)))), InvalidSetup)
}

func TestCreaturesAndCharmsModifyDamage(t *testing.T) {
	setup := fieryParty(Step{Effect: Apply("Mark")}, Step{Effect: Apply("Mark"), To: ToUser}, burn(11))
	creatureIn(setup, "Ann").DamageDealt = []Modifier{{Percent: 40}}
	creatureIn(setup, "Imp").DamageTaken = []Modifier{{Percent: -50, DamageKind: "fire"}}
	mark := charmIn(setup, "Mark")
	mark.DamageDealt = []Modifier{{Percent: 10}, {Percent: 0}}
	mark.DamageTaken = []Modifier{{Percent: 30, DamageKind: "fire"}}
	expectEqual(t, eventsOf(must(start(t, setup).Play(tryOn("Imp"))), Modified), []Event{{
		Kind: Modified, Cause: 1, Creature: "Imp", DamageKind: "fire", Roll: 11, DealtPercent: 150, TakenPercent: 80, Damage: 13,
		Text: "Imp faces 13 fire damage: a roll of 11, dealt at 150% and taken at 80%.",
	}})
}

func TestTheLargestBlowDoesntOverflow(t *testing.T) {
	setup := party(AtEnemy, Step{Effect: Damage(Dice{Count: 255, Sides: 65_535, Plus: 1<<32 - 1})})
	most := slices.Repeat([]Modifier{{Percent: 1000}}, 10_000)
	creatureIn(setup, "Ann").DamageDealt, creatureIn(setup, "Imp").DamageTaken = most, most
	turn := must(start(t, setup).Preview(tryOn("Imp"), HighLuck))
	expectEqual(t, eventsOf(turn, Modified)[0].Damage, (255*65_535+1<<32-1)*100)
	expectEqual(t, eventsOf(turn, Hurt)[0].Amount, 20)
}

func TestCreaturesAndCharmsGiveImmunities(t *testing.T) {
	steps := []Step{{Effect: Apply("Mark")}, burn(3), {Effect: Apply("Nap")}}
	innate, charmed := fieryParty(steps...), fieryParty(steps...)
	imp, mark := creatureIn(innate, "Imp"), charmIn(charmed, "Mark")
	imp.ImmuneToKinds, imp.ImmuneToCharms = []string{"fire"}, []string{"Nap"}
	mark.ImmuneToKinds, mark.ImmuneToCharms = []string{"fire"}, []string{"Nap"}
	for _, setup := range []Setup{innate, charmed} {
		expectEqual(t, eventsOf(must(start(t, setup).Play(tryOn("Imp"))), Immune), []Event{
			{Kind: Immune, Cause: 1, Creature: "Imp", DamageKind: "fire", Text: "Imp is immune to fire."},
			{Kind: Immune, Cause: 1, Creature: "Imp", Charm: "Nap", Text: "Imp is immune to Nap."},
		})
	}
}

func TestADaggerOnlyPoisonsIfItHits(t *testing.T) {
	stab, rider := Step{Effect: Damage(Dice{Plus: 1}), MissPercent: 50}, Step{Effect: Apply("Mark"), IsRider: true}
	battle := start(t, party(AtEnemy, stab, rider))
	for luck, want := range map[Luck]string{LowLuck: "[]", HighLuck: "[Imp]"} {
		expectEqual(t, creaturesOf(must(battle.Preview(tryOn("Imp"), luck)), GainedCharm), want)
	}
	expectEqual(t, reasonOf(New(party(AtEnemy, rider, stab))), InvalidSetup)
}

func TestAShieldWithAThresholdOnlyAbsorbsHeavyBlows(t *testing.T) {
	setup := party(AtEnemy, Step{Effect: Apply("Ward")}, hit(9), hit(10))
	ward := charmIn(setup, "Ward")
	ward.Shield, ward.Threshold = 20, 10
	battle := start(t, setup)
	must(battle.Play(tryOn("Imp")))
	imp := statusOf(battle, "Imp")
	expectEqual(t, []int{imp.Health, imp.Charms[0].Shield}, []int{11, 10})

	for _, bad := range [][2]int{{20, -1}, {20, 1_000_000_001}, {0, 5}} {
		ward.Shield, ward.Threshold = bad[0], bad[1]
		expectEqual(t, reasonOf(New(setup)), InvalidSetup)
	}
}
