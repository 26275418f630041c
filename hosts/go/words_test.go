package turnorder

// The package repeats the library's words and fields by hand. These tests check that each word means
// to the library what its Go name says.

import (
	"slices"
	"testing"
)

func TestEachAimAllowsItsTargets(t *testing.T) {
	for aim, want := range map[Aim][]string{
		AtEnemy: {"Imp"}, AtAlly: {"Ann", "Bo"}, AtAnyone: {"Ann", "Bo", "Imp"}, AtNobody: {""},
	} {
		battle := start(t, party(aim))
		allowed := slices.DeleteFunc([]string{"", "Ann", "Bo", "Imp"}, func(target string) bool {
			return reasonOf(battle.Preview(tryOn(target), LowLuck)) != ""
		})
		expectEqual(t, allowed, want)
	}
}

func TestEachRecipientIsReached(t *testing.T) {
	for to, want := range map[Recipient]string{ToTarget: "[Bo]", ToUser: "[Ann]", ToAllies: "[Ann Bo]", ToEnemies: "[Imp]"} {
		battle := start(t, party(AtAlly, Step{Effect: Damage(Dice{Plus: 1}), To: to}))
		expectEqual(t, creaturesOf(must(battle.Play(tryOn("Bo"))), Hurt), want)
	}
}

func TestEachTriggerAnswersItsEvent(t *testing.T) {
	for trigger, want := range map[Trigger]Kind{
		OnTargeted: Used, OnHurt: Hurt, OnHealed: Healed, OnCharmed: GainedCharm, OnDefeated: Defeated, OnTurnEnded: TurnEnded,
	} {
		setup := party(AtAlly, hit(2), Step{Effect: Heal(Dice{Plus: 1})}, Step{Effect: Apply("Mark")}, hit(99))
		setup.Reactions = []Reaction{{Name: "Watch", Trigger: trigger, Subject: Anyone}}
		creatureIn(setup, "Imp").Reactions = []string{"Watch"}
		turn := must(start(t, setup).Play(tryOn("Bo")))
		expectEqual(t, turn.Events[eventsOf(turn, Reacted)[0].Cause].Kind, want)
	}
}

func TestEachRelationPicksWhoReacts(t *testing.T) {
	reactors := func(reaction Reaction) string {
		setup := party(AtEnemy, hit(1))
		reaction.Name, reaction.Trigger = "Watch", OnHurt
		setup.Reactions = []Reaction{reaction}
		for place := range setup.Creatures {
			setup.Creatures[place].Reactions = []string{"Watch"}
		}
		return creaturesOf(must(start(t, setup).Play(tryOn("Imp"))), Reacted)
	}
	for relation, want := range map[Relation]string{
		Itself: "[Ann]", Ally: "[Ann Bo]", OtherAlly: "[Bo]", Enemy: "[Imp]", Anyone: "[Ann Bo Imp]",
	} {
		expectEqual(t, reactors(Reaction{Subject: Anyone, Instigator: relation}), want)
	}
	expectEqual(t, reactors(Reaction{Subject: Enemy}), "[Ann Bo]")
}

func TestEachPartyCanBeAReactionsTarget(t *testing.T) {
	for target, want := range map[Party]string{TheSubject: "[Imp]", TheInstigator: "[Ann]"} {
		setup := party(AtEnemy, hit(1))
		setup.Reactions = []Reaction{{Name: "Hex", Trigger: OnHurt, Target: target, Steps: []Step{{Effect: Apply("Mark")}}}}
		creatureIn(setup, "Imp").Reactions = []string{"Hex"}
		expectEqual(t, creaturesOf(must(start(t, setup).Play(tryOn("Imp"))), GainedCharm), want)
	}
}

func TestEachLuckGivesItsRoll(t *testing.T) {
	battle := start(t, party(AtEnemy, Step{Effect: Damage(Dice{Count: 2, Sides: 6, Plus: 1})}))
	for luck, want := range map[Luck]int{LowLuck: 3, AverageLuck: 8, HighLuck: 13} {
		expectEqual(t, eventsOf(must(battle.Preview(tryOn("Imp"), luck)), Hurt)[0].Amount, want)
	}
}

func TestEachEndingIsNamed(t *testing.T) {
	apply := func(charm string) Step { return Step{Effect: Apply(charm)} }
	battle := start(t, party(AtAlly,
		apply("Mark"), apply("Mark"), Step{Effect: Dispel("Mark")}, apply("Ward"), apply("Nap"), hit(2),
		apply("Mark"), hit(99), Step{Effect: Apply("Mark"), To: ToEnemies},
	))
	var endings []Ending
	for _, action := range []Action{tryOn("Bo"), {Actor: "Imp"}} {
		for _, loss := range eventsOf(must(battle.Play(action)), LostCharm) {
			endings = append(endings, loss.Ending)
		}
	}
	expectEqual(t, endings, []Ending{Replaced, Dispelled, UsedUp, Broken, BearerDefeated, Expired})
}

func TestManaMissesAndPassesAreNamed(t *testing.T) {
	battle := start(t, party(AtAlly,
		Step{Effect: RestoreMana(Dice{Plus: 2})}, Step{Effect: Interrupt(), MissPercent: 100}, Step{Effect: Interrupt()},
	))
	kinds := func(action Action) (all []Kind) {
		for _, event := range must(battle.Play(action)).Events {
			all = append(all, event.Kind)
		}
		return all
	}
	expectEqual(t, kinds(tryOn("Ann")), []Kind{TurnBegan, Used, SpentMana, RegainedMana, Missed, Unaffected, TurnEnded})
	expectEqual(t, kinds(Action{Actor: "Bo"}), []Kind{TurnBegan, Passed, TurnEnded})
	kinds(Action{Actor: "Imp"})
	for _, action := range []Action{tryOn("Bo"), {Actor: "Bo"}, {Actor: "Imp"}} {
		kinds(action)
	}
	expectEqual(t, reasonOf(battle.Play(tryOn("Ann"))), NotEnoughMana)
}

func TestACharmsReactionFiresAndACastFizzles(t *testing.T) {
	setup := party(AtAlly, Step{Effect: Apply("Mark")})
	abilityIn(setup, "Try").Windup = 1
	charmIn(setup, "Mark").Reactions = []string{"Doom"}
	setup.Reactions = []Reaction{{Name: "Doom", Trigger: OnTurnEnded, Subject: Anyone, Steps: []Step{{Effect: Damage(Dice{Plus: 99}), To: ToUser}}}}
	setup.Abilities = append(setup.Abilities, Ability{Name: "Curse", Steps: abilityIn(setup, "Try").Steps})
	creatureIn(setup, "Imp").Abilities = []string{"Curse"}
	battle := start(t, setup)
	must(battle.Play(tryOn("Bo")))
	must(battle.Play(Action{Actor: "Bo"}))
	expectEqual(t, creaturesOf(must(battle.Play(Action{Actor: "Imp", Ability: "Curse", Target: "Bo"})), Defeated), "[Bo]")
	expectEqual(t, creaturesOf(must(battle.Play(Action{Actor: "Ann"})), Fizzled), "[Ann]")
}
