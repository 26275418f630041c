package turnorder

import "testing"

func burn(amount int) Step { return Step{Effect: Damage(Dice{Plus: amount}), DamageKind: "fire"} }

// fieryParty is a party whose setup lists fire.
func fieryParty(steps ...Step) Setup {
	setup := party(AtEnemy, steps...)
	setup.DamageKinds = []string{"fire"}
	return setup
}

func TestWoundsAndAbsorptionsNameTheirKind(t *testing.T) {
	turn := must(start(t, fieryParty(Step{Effect: Apply("Ward")}, burn(3))).Play(tryOn("Imp")))
	expectEqual(t, eventsOf(turn, Absorbed)[0].DamageKind, "fire")
	expectEqual(t, eventsOf(turn, Hurt), []Event{{
		Kind: Hurt, Cause: 1, Creature: "Imp", Amount: 2, Left: 18, DamageKind: "fire",
		Text: "Imp loses 2 health to fire, and has 18.",
	}})
	expectEqual(t, reasonOf(New(party(AtEnemy, burn(3)))), InvalidSetup)
}
